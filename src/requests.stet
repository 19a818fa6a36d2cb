// Chooses what the clerk should ask for next. Nothing here affects a verdict.
import ./assessment { Assessment, Finding }
import ./fraction { Fraction }
import ./look_through
import ./range { Range }
import ./structure { Holding, PartyId, Stake, Structure }
import ./verdict

// Trying a figure means working its owners out again, so only the most promising are tried.
const figures_to_try = 20

pub data Figure {
  stake: Stake,
  bears_on: List<PartyId>,      // These undecided owners depend on it.
  could_settle: List<PartyId>,  // Some answer would give each of these a verdict.
}

// An owner who possibly crosses the threshold, and how much it holds of each company.
type Undecided { finding: Finding, held: Map<PartyId, Range> }

// The swing is a quick estimate of how far a figure could move the undecided owners' holdings.
type Candidate { stake: Stake, swing: Fraction }

// The verdicts gained and the narrowing are totals over all the answers that were tried.
type Trial { figure: Figure, verdicts_gained: Int, narrowing: Fraction }

// The inexact figure whose answer is likeliest to settle owners, or else narrows their ranges most.
// Returns none if everyone has a verdict, or no figure could help.
pub fn next_figure(web: Structure, found: Assessment) -> Figure? {
  undecided = found.owners
    .filter(owner => owner.verdict == :possible)
    .map(owner => Undecided { finding: owner, held: look_through.holdings_of(web, owner.party) })

  var best: Trial? = none
  for candidate in candidates(web, undecided).first_items(figures_to_try) {
    trial = try_answers(web, candidate.stake, undecided, found.threshold)

    // A figure on an owner's own path may only help together with others, so it's kept regardless.
    if trial.narrowing.is_zero() and candidate.swing.is_zero() { continue }
    if best is some(so_far) and not trial.beats(so_far) { continue }
    best = trial
  }

  best?.figure
}

fn Trial.beats(self, other: Trial) -> Bool {
  if @verdicts_gained != other.verdicts_gained { return @verdicts_gained > other.verdicts_gained }
  other.narrowing.is_below(@narrowing)
}

// The inexact figures of each company that an undecided owner has a stake in, by falling swing.
// Those of other holders are included, since they limit what's left for the owner.
fn candidates(web: Structure, undecided: [Undecided]) -> List<Candidate> {
  var exposure = List.filled(web.parties.size, fraction.zero())
  for owner in undecided {
    for party, held in owner.held { exposure[party] = exposure[party].plus(held.high.value) }
  }

  weights = weights_in_target(web)
  var found = List<Candidate>()
  for company, party in reverse web.parties {
    if exposure[company].is_zero() or party.conflict is not none { continue }
    for position, holding in party.holdings {
      width = holding.share.width()
      if width.is_zero() or is_unlisted(web, holding) { continue }
      swing = width.times(weights[company]).times(exposure[holding.holder])
      found.push(Candidate { stake: Stake { company, position }, swing })
    }
  }

  found.sort_with((a, b) => b.swing.is_below(a.swing))
  found
}

// Tries the middle of each third of the figure's range, as if it were the answer.
fn try_answers(web: Structure, stake: Stake, undecided: [Undecided], threshold: Fraction) -> Trial {
  holding = web.holding(stake)
  answered = [1, 3, 5].map(sixths => {
    answer = holding.share.low.value.plus(holding.share.width().times(fraction.of(sixths, 6)))
    with_answer(web, stake, answer)
  })

  var figure = Figure { stake, bears_on: [], could_settle: [] }
  var verdicts_gained = 0, narrowing = fraction.zero()
  for owner in undecided {
    if not owner.held.has(stake.company) { continue }
    party = owner.finding.party
    outcomes = answered.map(changed => {
      look_through.in_target(changed, look_through.holdings_of(changed, party))
    })

    for outcome in outcomes {
      narrowing = narrowing.plus(owner.finding.holding.width().minus(outcome.width()))
    }

    settled = outcomes.count(outcome => verdict.classify(outcome, threshold) != :possible)
    verdicts_gained += settled
    if settled > 0 { figure.could_settle.push(party) }
    if owner.held.has(holding.holder) or outcomes.any(outcome => outcome != owner.finding.holding) {
      figure.bears_on.push(party)
    }
  }

  Trial { figure, verdicts_gained, narrowing }
}

fn with_answer(take web: Structure, stake: Stake, answer: Fraction) -> Structure {
  web.parties[stake.company].holdings[stake.position].declared = range.exactly(answer)
  web.parties[stake.company].tighten_shares()
  web
}

// The company whose unlisted holders could have the most, if unlisted holders could hide an owner.
pub fn next_list_of_holders(web: Structure, found: Assessment) -> PartyId? {
  if found.unlisted.verdict == :cleared { return none }

  weights = weights_in_target(web)
  var best: PartyId? = none, most = fraction.zero()
  for stake in reverse web.parties[found.unlisted.party].stakes {
    if web.parties[stake.company].conflict is not none { continue }
    at_stake = web.holding(stake).share.high.value.times(weights[stake.company])
    if most.is_below(at_stake) {
      best = stake.company
      most = at_stake
    }
  }

  best
}

fn is_unlisted(web: Structure, holding: Holding) -> Bool {
  web.parties[holding.holder].name.is_others()
}

// A generous estimate of how much of the target each party holds, which is only used for ranking.
fn weights_in_target(web: Structure) -> List<Fraction> {
  var weights = List.filled(web.parties.size, fraction.zero())
  weights[web.target()] = fraction.one()
  for company, party in reverse web.parties {
    if fraction.one().is_below(weights[company]) { weights[company] = fraction.one() }
    for holding in party.holdings {
      if holding.holder >= company { continue }
      through_company = holding.share.high.value.times(weights[company])
      weights[holding.holder] = weights[holding.holder].plus(through_company)
    }
  }

  weights
}
