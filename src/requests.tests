import ./helpers { above_acme }

fn figure_for(rows: [Str]) -> Text {
  web = above_acme(rows)
  figure = next_figure(web, assessment.assess(web, fraction.of(1, 4))) else return "nothing"
  holder = web.parties[web.holding(figure.stake).holder].name.text
  settled = figure.could_settle.map(owner => web.parties[owner].name.text)
  "{holder} in {web.parties[figure.stake.company].name.text}: {settled.join(" ")}"
}

fn list_for(rows: [Str]) -> Text {
  web = above_acme(rows)
  company =
    next_list_of_holders(web, assessment.assess(web, fraction.of(1, 4))) else return "nothing"
  web.parties[company].name.text
}

test "nothing is asked once everyone has a verdict" {
  expect figure_for(["Ann,Acme,50-75%", "Bob,Acme,under 25%"]) == "nothing"
}

test "a narrow figure that settles an owner beats a wide one that doesn't matter" {
  expect figure_for(["Ann,Acme,25%", "Bob,Acme,30-70%"]) == "Ann in Acme: Ann"
}

test "the band on a path is asked for before the rounded figure" {
  expect figure_for(["A,Acme,50.0%", "Ann,A,25-75%"]) == "Ann in A: Ann"
  expect figure_for(["A,Acme,25-75%", "Ann,A,50.0%"]) == "A in Acme: Ann"
}

test "one figure that settles two owners comes first" {
  expect figure_for(["A,Acme,45-55%", "Ann,A,half", "Bob,A,half", "Cy,Acme,10-40%"])
    == "A in Acme: Ann Bob"
}

test "another holder's figure is asked for if that's what decides" {
  expect figure_for([
    "A,Acme,0-15%", "B,Acme,0-15%", "Ann,A,all", "Ann,B,all", "Bob,Acme,70-80%",
    "(others),Acme,none",
  ]) == "Bob in Acme: Ann"
}

test "a figure is still asked for if no single one can settle anyone" {
  expect figure_for(["A,Acme,over 40%", "B,A,over 90%", "Ann,B,0-100%"]) == "Ann in B: Ann"
  expect figure_for(["A,Acme,30-90%", "B,A,30-90%", "C,B,30-100%", "Ann,C,80-100%"]).ends_with(": ")
}

test "no figure is asked for if only a review can help" {
  expect figure_for(["Ann,Acme,60%", "Bob,Acme,60%"]) == "nothing"
  expect figure_for(["Ann,Acme,1/5", "Acme,Acme,1/5"]) == "nothing"
}

test "the figure that matters is found among many that don't" {
  var rows: List<Text> = ["Zoe,Acme,25.0%"]
  for number in 0..100 { rows.push("Holder {number},Acme,under 2%") }
  expect figure_for([rows.join("\n")]) == "Zoe in Acme: Zoe"
}

test "missing holders are asked for where they could have the most" {
  expect list_for(["A,Acme,3/5", "B,Acme,3/10", "Ann,A,half", "Bob,B,1/10"]) == "A"
  expect list_for(["Ann,Acme,80%"]) == "nothing"
  expect list_for(["Ann,Acme,60%", "Bob,Acme,60%"]) == "nothing"
}

type Percent = Int where 0 <= it <= 50

test "an undecided owner always gets a figure that's still open" (ends: [(Percent, Percent); 5]) {
  pairs = ["A,Acme", "Ann,Acme", "Ann,A", "B,A", "Ann,B"]
  rows = List.filled_by(5, at => {
    "{pairs[at]},{min(ends[at].0, ends[at].1)}-{max(ends[at].0, ends[at].1)}%"
  })

  web = above_acme([rows.join("\n")])
  found = assessment.assess(web, fraction.of(1, 4))
  figure = next_figure(web, found)
  expect (figure is not none) == (found.owners[0].verdict == :possible)
  if figure is some(chosen) {
    expect not web.holding(chosen.stake).share.width().is_zero()
    expect chosen.bears_on == [found.owners[0].party]
  }
}
