import ../helpers { above_acme }

fn list_for(rows: [Text], follows_control: Bool = false) -> Text {
  web = above_acme(rows)
  found = assessment.assess(web, fraction.of(1, 4), follows_control)
  company = next_list_of_holders(web, found) else return "nothing"
  web.parties[company].name.text
}

test "missing holders are asked for where they could have the most" {
  expect list_for(["A,Acme,3/5", "B,Acme,3/10", "Ann,A,half", "Bob,B,1/10"]) == "A"
  expect list_for(["Ann,Acme,80%"]) == "nothing"
  expect list_for(["Ann,Acme,60%", "Bob,Acme,60%"]) == "nothing"
}

test "missing holders who could only cross by control are asked for where that control starts" {
  rows: List<Text> = [
    "Hold,Acme,3/10", "Big,Acme,7/10", "Top,Hold,3/5", "Cy,Hold,2/5", "Cy,Top,2/5", "Bob,Big,4/5",
  ]
  expect list_for(rows) == "nothing"
  expect list_for(rows, follows_control: true) == "Top"
}
