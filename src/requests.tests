import ./helpers { above_acme }
import ./look_through
import ./model { Drawn, Model }
import ./requests/trial { with_answer }

fn figure_for(rows: [Text], follows_control: Bool = false) -> Text {
  web = above_acme(rows)
  found = assessment.assess(web, fraction.of(1, 4), follows_control)
  figure = next_figure(web, found) else return "nothing"
  holder = web.parties[web.holding(figure.stake).holder].name.text
  settled = figure.could_settle.map(owner => web.parties[owner].name.text)
  "{holder} in {web.parties[figure.stake.company].name.text}: {settled.join(" ")}"
}

test "nothing is asked once everyone has a verdict" {
  expect figure_for(["Ann,Acme,50-75%", "Bob,Acme,under 25%"]) == "nothing"
}

test "a narrow figure that settles an owner beats a wide one that doesn't matter" {
  expect figure_for(["Ann,Acme,25%", "Bob,Acme,30-70%"]) == "Ann in Acme: Ann"
}

test "the band on a path is asked for before the rounded figure" {
  expect figure_for(["A,Acme,50.0%", "Ann,A,25-75%"]) == "Ann in A: Ann"
  expect figure_for(["A,Acme,25-75%", "Ann,A,50.0%"]) == "A in Acme: Ann"
}

test "one figure that settles two owners comes first" {
  expect figure_for(["A,Acme,45-55%", "Ann,A,half", "Bob,A,half", "Cy,Acme,10-40%"])
    == "A in Acme: Ann Bob"
}

test "another holder's figure is asked for if that's what decides" {
  expect figure_for([
    "A,Acme,0-15%", "B,Acme,0-15%", "Ann,A,all", "Ann,B,all", "Bob,Acme,70-80%",
    "(others),Acme,none",
  ]) == "Bob in Acme: Ann"
}

test "a figure is still asked for if no single one can settle anyone" {
  expect figure_for(["A,Acme,over 40%", "B,A,over 90%", "Ann,B,0-100%"]) == "Ann in B: Ann"
  expect figure_for(["A,Acme,30-90%", "B,A,30-90%", "C,B,30-100%", "Ann,C,80-100%"]).ends_with(": ")
}

test "no figure is asked for if only a review can help" {
  expect figure_for(["Ann,Acme,60%", "Bob,Acme,60%"]) == "nothing"
  expect figure_for(["Ann,Acme,1/5", "Acme,Acme,1/5"]) == "nothing"
}

test "the figure that matters is found among many that don't" {
  var rows: List<Text> = ["Zoe,Acme,25.0%"]
  for number in 0..100 { rows.push("Holder {number},Acme,under 2%") }
  expect figure_for(rows) == "Zoe in Acme: Zoe"
}

type Percent = Int where 0 <= it <= 50

test "an undecided owner always gets a figure that's still open" (ends: [(Percent, Percent); 5]) {
  pairs = ["A,Acme", "Ann,Acme", "Ann,A", "B,A", "Ann,B"]
  rows = List.filled_by(5, at => {
    "{pairs[at]},{min(ends[at].0, ends[at].1)}-{max(ends[at].0, ends[at].1)}%"
  })

  web = above_acme(rows)
  found = assessment.assess(web, fraction.of(1, 4))
  figure = next_figure(web, found)
  expect (figure is not none) == (found.owners[0].verdict == :possible)
  if figure is some(chosen) {
    expect not web.holding(chosen.stake).share.width().is_zero()
    expect chosen.bears_on == [found.owners[0].party]
  }
}

test "nothing is asked about an owner that control has settled" {
  rows: List<Text> = ["A,Acme,3/10", "Ann,A,over half"]
  expect figure_for(rows) == "Ann in A: Ann"
  expect figure_for(rows, follows_control: true) == "nothing"
}

test "an answer only settles an owner if it settles both measures" {
  // Any answer about A clears Ann's holding or confirms it, but she may still control B.
  rows: List<Text> = ["A,Acme,1/10", "B,Acme,3/10", "Ann,A,0-100%", "Ann,B,50%"]
  expect figure_for(rows, follows_control: true) == "Ann in B: Ann"
}

test "the narrow figure that tips a majority is found among many wide ones" {
  var rows: List<Text> = ["Hold,Acme,3/10", "Zoe,Hold,50.00%"]
  for number in 0..50 {
    rows.append(["C{number},Acme,1/1000", "Zoe,C{number},unknown"])
  }

  expect figure_for(rows, follows_control: true) == "Zoe in Hold: Zoe"
}

test "a figure that only moves a cleared holding isn't asked for" {
  rows: List<Text> = ["A,Acme,3/10", "B,A,30-40%", "Ann,B,10-20%", "Ann,A,50%"]
  expect figure_for(rows, follows_control: true) == "Ann in A: Ann"
  expect figure_for(["Odd,Acme,3/10", "A,Odd,60%", "Bob,Odd,60%", "Ann,A,60-70%"], true)
    == "nothing"
}

test "a figure is asked for even if none of the answers tried tips a majority" {
  expect figure_for(["A,Acme,3/10", "Ann,A,45-90%", "(others),A,over 20%"], true) == "Ann in A: Ann"
  expect figure_for(["A,Acme,3/10", "B,A,49-60%", "C,B,49-60%", "Ann,C,49-60%"], true) == "B in A: "
}

// A true share in sixteenths, if that much is left, and how far below and above it the band goes.
type Sixteenths = Int where 0 <= it <= 10
type Margin = Int where 0 <= it <= 4
data Banded { share: Sixteenths, below: Margin, above: Margin }

test "truthful answers, one after another, settle every owner" (
  drawn: [[Banded; 3]; 4],
  follows_control: Bool,
) {
  holders = [["A", "B", "Ann"], ["B", "C", "Bob"], ["Ann", "C", "Bob"], ["Ann", "Bob", "Cy"]]
  var declared = Map<Text, Text>(), truth = Map<Text, Text>()
  for at, company in ["Acme", "A", "B", "C"] {
    var left = 16
    for position, band in drawn[at] {
      share = min(band.share, left)
      left -= share
      pair = "{holders[at][position]},{company}"
      truth[pair] = "{share}/16"
      declared[pair] = "{max(share - band.below, 0)}/16 to {min(share + band.above, 16)}/16"
    }
  }

  loop {
    web = above_acme(declared.map((pair, share) => "{pair},{share}"))
    found = assessment.assess(web, fraction.of(1, 4), follows_control)
    undecided = found.owners.filter(owner => owner.verdict == :possible).map(owner => owner.party)
    figure = next_figure(web, found)
    expect (figure is none) == undecided.is_empty()

    chosen = figure else break
    expect not chosen.bears_on.is_empty()
    expect (chosen.bears_on + chosen.could_settle).all(owner => undecided.has(owner))

    holder = web.parties[web.holding(chosen.stake).holder].name.text
    pair = "{holder},{web.parties[chosen.stake.company].name.text}"
    expect truth.has(pair)  // Nothing is asked twice.
    declared[pair] = truth.swap_remove(pair) else panic("it's there")
  }
}

// What three answers do to the undecided owners, when each whole web is assessed afresh.
type Effect { moved: List<PartyId>, settled: List<PartyId>, verdicts_gained: Int }

fn effect_of(web: Structure, found: Assessment, stake: Stake) -> Effect {
  share = web.holding(stake).share
  afresh = [1, 3, 5].map(sixths => {
    answer = share.high.value.minus(share.width().times(fraction.of(sixths, 6)))
    assessment.assess(
      with_answer(web, stake, answer),
      found.threshold,
      found.follows_control,
    ).owners
  })

  var effect = Effect { moved: [], settled: [], verdicts_gained: 0 }
  for owner in found.owners.filter(each => each.verdict == :possible) {
    after = afresh.filter_map(owners => owners.first_where(each => each.party == owner.party))
    is_held = not owner.holding.is_below(found.threshold)
    if is_held and after.any(each => each.holding != owner.holding) {
      effect.moved.push(owner.party)
    }

    gained = after.count(each => each.verdict != :possible)
    if gained > 0 { effect.settled.push(owner.party) }
    effect.verdicts_gained += gained
  }

  effect
}

// It bears on each owner whose holding it moves, and otherwise only on those with a path to it.
fn is_true_of(figure: Figure, web: Structure, found: Assessment) -> Bool {
  effect = effect_of(web, found, figure.stake)
  undecided = found.owners.filter(owner => owner.verdict == :possible).map(owner => owner.party)
  figure.could_settle == effect.settled
    and not figure.bears_on.is_empty()
    and (effect.moved + effect.settled).all(owner => figure.bears_on.has(owner))
    and figure.bears_on.all(owner => {
      undecided.has(owner) and look_through.holdings_of(web, owner).has(figure.stake.company)
    })
}

test "what a request says is true, and no other figure settles more" (
  drawn: Drawn,
  follows_control: Bool,
) {
  web = above_acme(Model(drawn).rows)
  found = assessment.assess(web, fraction.of(1, 4), follows_control)
  var most_gained = 0
  for company, party in web.parties {
    for position, holding in party.holdings {
      if party.conflict is not none or is_unlisted(web, holding) { continue }
      effect = effect_of(web, found, Stake { company, position })
      most_gained = max(most_gained, effect.verdicts_gained)
    }
  }

  match next_figure(web, found) {
    some(figure) => {
      expect is_true_of(figure, web, found)
      expect effect_of(web, found, figure.stake).verdicts_gained == most_gained
    }
    none => expect most_gained == 0
  }
}

// What a person has of Acme, and of a trust that has 30% or 40%. Each pair leaves it undecided.
table Member | direct: Str | in_trust: Str {
  anything   | "under 1%"  | "unknown"
  by_trust   | "none"      | "under 85%"
  outright   | "up to 25%" | "none"
  both       | "under 20%" | "under 30%"
}

test "what a request says is true of a crowd too" (
  members: [Member; 7],
  trust: Bool,
  follows_control: Bool,
) {
  set_time_limit(120s)
  var rows: List<Text> = ["Trust,Acme,{if trust { "30-40%" } else { "3/10" }}"]
  for at in 0..110 {
    member = members[at % 7]
    rows.append(["P{at},Acme,{member.direct}", "P{at},Trust,{member.in_trust}"])
  }

  web = above_acme(rows)
  found = assessment.assess(web, fraction.of(1, 4), follows_control)
  expect found.owners.count(owner => owner.verdict == :possible) == 110
  expect next_figure(web, found) is some(figure)
    and is_true_of(figure, web, found)
    and not figure.could_settle.is_empty()
}

test "the one figure that settles anyone in a crowd is found" {
  zoe = each("Ann", "P50a", "Zoe")
  var rows: List<Text> = ["{zoe},Own,all", "Own,Acme,10-40%", "Loop,Acme,3/10", "Loop,Loop,9/10"]
  for at in 0..200 { rows.push("P{at},Loop,under 0.01%") }
  expect figure_for(rows) == "Own in Acme: {zoe}"
}
