import ./helpers { above_acme, closed, id_named, open, percents, span }
import ./model { Drawn, Model }

fn names_of(web: Structure, ids: [PartyId]) -> List<Text> {
  ids.map(id => web.parties[id].name.text).sorted()
}

// Ann's controlled share, the companies that she controls, and those that she may control.
fn anns_control(rows: [Text]) -> (Range, Text, Text) {
  web = above_acme(rows)
  found = control_of(web, id_named(web, "Ann"))
  (found.share, names_of(web, found.surely).join(" "), names_of(web, found.perhaps).join(" "))
}

test "a majority commands the whole of a company's share" {
  expect anns_control(["A,Acme,3/10", "Ann,A,3/5"]) == (percents(30, 30), "A", "")
  expect anns_control(["A,Acme,3/10", "Ann,Acme,1/4", "Ann,A,over half"])
    == (percents(55, 55), "A Acme", "")
}

test "exactly half isn't enough" {
  expect anns_control(["A,Acme,3/10", "Ann,A,{each("half", "at most half")}"])
    == (percents(0, 0), "", "")
  expect anns_control(["A,Acme,3/10", "Ann,A,{each("50%", "at least half")}"])
    == (percents(0, 30), "", "A")
}

test "an owner's shares vote together with those of its companies" {
  expect anns_control(["A,Acme,3/10", "Ann,A,3/10", "B,A,1/4", "Ann,B,3/5"])
    == (percents(30, 30), "A B", "")
}

test "two holdings have what the other holders leave" {
  expect anns_control([
    "A,Acme,10-20%", "B,Acme,10-20%", "Bob,Acme,over 75%", "Ann,A,all", "Ann,B,all",
  ]) == (span(closed(20), open(25)), "A B", "")
  expect anns_control([
    "Ann,Acme,unknown",
    "A,Acme,unknown",
    "(others),Acme,under half",
    "Ann,A,all",
  ]) == (span(open(50), closed(100)), "A Acme", "")
}

test "a circle can't vote itself under an owner's control" {
  expect anns_control(["A,Acme,1/5", "Ann,A,3/10", "B,A,3/10", "A,B,all"])
    == (percents(0, 0), "", "")
  expect anns_control(["Ann,Acme,half", "Acme,Acme,1/5"]) == (percents(50, 50), "", "")
}

test "control that's won outright is followed round a circle" {
  expect anns_control(["Ann,Acme,3/5", "A,Acme,1/10", "Acme,Acme,1/20", "Acme,A,all"])
    == (percents(75, 75), "A Acme", "")
  expect anns_control(["A,Acme,1/5", "B,A,1/5", "C,B,1/5", "A,B,3/5", "B,C,3/5", "Ann,A,3/5"])
    == (percents(20, 20), "A B C", "")
}

test "any holder of a company in conflict may control it" {
  expect anns_control(["A,Acme,2/5", "Ann,A,1%", "Bob,A,all"]) == (percents(0, 40), "", "A")
}

test "a controlled share and its companies are the model's, round circles too" (webs: [Drawn; 3]) {
  for drawn in webs {
    expected = Model(drawn)
    web = above_acme(expected.rows)
    for owner in expected.all_owners() {
      found = control_of(web, id_named(web, model.names[owner]))
      right = expected.control(owner)
      expect found.share == right.share
      expect names_of(web, found.surely) == right.surely
      expect names_of(web, found.perhaps) == right.perhaps
    }
  }
}
