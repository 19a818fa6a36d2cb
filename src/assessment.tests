import ./helpers { above, above_acme }
import ./model { Drawn, Model }
import ./name_model { DrawnRow, NameModel }
import ./requests
import ./requests/missing_holders
import ./requests/trial { Figure }

fn Assessment.about(self, web: Structure, party: Int) -> Finding? {
  if party == model.others { return @unlisted }
  @owners.first_where(owner => web.parties[owner.party].name.text == model.names[party])
}

// Three webs are drawn at once, since a wrong open end shows in few of them.
test "every range holds the model's, and equals it without circles" (webs: [Drawn; 3]) {
  for drawn in webs {
    expected = Model(drawn)
    web = above_acme(expected.rows)
    found = assess(web, fraction.of(1, 4))
    expect found.owners.size == expected.named_owners().size

    for owner in expected.all_owners() {
      finding = found.about(web, owner) else panic("every owner has a finding")
      holding = expected.holding(owner) else continue
      expect finding.holding.intersection(holding) == holding
      if not expected.has_circle_above() { expect finding.holding == holding }
    }
  }
}

test "an owner is under review just if a circle or a conflict is on one of its paths" {
  web = above_acme([
    "A,Acme,1/5", "B,Acme,1/5", "C,Acme,1/5", "Di,Acme,1/5",
    "Ann,A,60%", "Bob,A,60%",
    "B,B,5%", "D,B,half", "Cy,D,all", "Di,B,none",
    "Ed,C,all",
  ])
  marked = assess(web, fraction.of(1, 4)).owners.filter(owner => owner.is_under_review)
  expect marked.map(owner => web.parties[owner.party].name.text).sorted() == ["Ann", "Bob", "Cy"]
}

test "an owner who isn't marked would hold the same if alike parties were one" (
  files: [[DrawnRow; 8]; 3],
) {
  for drawn in files {
    apart = above_acme(NameModel(drawn).as_typed())
    merged = above_acme(NameModel(drawn).as_merged())
    holdings = Map.of(assess(merged, fraction.of(1, 4)).owners, owner => {
      (merged.parties[owner.party].name.text, owner.holding)
    })

    for owner in assess(apart, fraction.of(1, 4)).owners {
      if owner.is_under_review { continue }
      expect holdings.get(apart.parties[owner.party].name.text) == owner.holding
    }
  }
}

// Each owner's ranges and verdict, and what to request.
fn conclusions(web: Structure, follows_control: Bool) -> (List<Finding>, Figure?, PartyId?) {
  found = assess(web, fraction.of(1, 4), follows_control)
  findings = (found.owners + [found.unlisted]).map(each => Finding {
    ..each,
    is_under_review: false,
    is_behind_alike_name: false,
  })

  (findings, requests.next_figure(web, found), missing_holders.next_list_of_holders(web, found))
}

test "pointing out names changes no range, verdict or request" (drawn: [DrawnRow; 8]) {
  numbered = above(name_model.acme_number, NameModel(drawn).as_numbered())
  named = above_acme(NameModel(drawn).as_typed())
  for follows_control in [false, true] {
    expect conclusions(named, follows_control) == conclusions(numbered, follows_control)
  }
}
