import ./helpers { above_acme }

// The names that are still shown at a threshold of 25%, and how many owners are hidden.
fn hide_under(percent: Int, rows: [Text], follows_control: Bool = false) -> (List<Text>, Int) {
  web = above_acme(rows)
  found = assessment.assess(web, fraction.of(1, 4), follows_control)
  selection = select(found, fraction.of(percent, 100))
  (selection.shown.map(owner => web.parties[owner.party].name.text), selection.hidden_count)
}

test "an owner is small by its exact upper bound" {
  rows: List<Text> = [
    "Ann,Acme,exactly 5.00001%",
    "Bob,Acme,exactly 5%",
    "Cy,Acme,under 5%",
    "Di,Acme,exactly 4.99999%",
    "Ed,Acme,none",
  ]
  expect hide_under(5, rows) == (["Ann", "Bob"], 3)
}

test "a small owner who could hold the threshold share is shown" {
  rows: List<Text> = ["Ann,Acme,exactly 30%", "Bob,Acme,25%", "Cy,Acme,under 25%"]
  expect hide_under(each(31, 100), rows) == (["Ann", "Bob"], 1)
}

test "a small owner who could control the threshold share is shown" {
  rows: List<Text> = [
    "A,Acme,3/10",
    "B,A,51%",
    "C,B,51%",
    "Ann,C,{each("51%", "50%")}",
    "Bob,C,10%",
  ]
  expect hide_under(5, rows, follows_control: true) == (["Ann"], 1)
  expect hide_under(5, rows) == ([], 2)
}

test "a cleared owner is small by what it holds, even if it controls more" {
  expect hide_under(5, ["A,Acme,exactly 8%", "Ann,A,3/5"], follows_control: true) == ([], 1)
}

test "a small owner behind an alike name is shown" {
  expect hide_under(5, ["Jose,Acme,3%", "José,Acme,3%", "Bob,Acme,3%"]) == (["Jose", "José"], 1)
  expect hide_under(5, ["Ann,Acme,3%", "Hold,Acme,half", "Ann,Hold.,all"]) == (["Hold", "Ann"], 0)
}

test "an owner behind a conflict or a circle is small by its wider range" {
  conflict: List<Text> = ["A,Acme,exactly 4%", "Ann,A,1%", "Bob,A,all"]
  expect hide_under(5, conflict) == ([], 2)
  expect hide_under(4, conflict) == (["Ann", "Bob"], 0)

  circle: List<Text> = ["A,Acme,exactly 10%", "A,A,1/5", "Ann,A,1/10"]
  expect hide_under(5, circle) == ([], 1)
  expect hide_under(2, circle) == (["Ann"], 0)
}
