import ./helpers { above_acme, id_named, percents }
import ./range { Range }

fn Structure.names(self, ids: [PartyId]) -> Text {
  ids.map(id => @parties[id].name.text).sorted().join(" ")
}

fn Structure.shares_of(self, company: Str) -> List<Range> {
  @parties[id_named(self, company)].holdings.map(holding => holding.share)
}

test "holders come first, and unconnected companies are set aside" {
  web = above_acme(["Hold,Acme,half", "Ann,hold,all", "Acme,Sub,all", "Bob,Hold Ltd,all"])
  expect web.parties.map(party => party.name.text) == ["Ann", "(others)", "Hold", "Acme"]
  expect web.unconnected.map(name => name.text) == ["Hold Ltd", "Sub"]
  expect not web.register.needs_review()
}

test "only a company with holders can be asked about" {
  rows = declarations.parse("owner,company,share\nAnn,Acme,5%")
  expect build(rows, Name(each("Ann", "Bob", "(others)", ""))) is none
}

test "a list of holders is complete only if a row says so" {
  expect above_acme(["Ann,Acme,25-75%", "Bob,Acme,30-40%"]).shares_of("Acme")
    == [percents(25, 70), percents(30, 40), percents(0, 45)]
  expect above_acme(["Ann,Acme,25-75%", "Bob,Acme,30-40%", "(others),Acme,none"]).shares_of("Acme")
    == [percents(60, 70), percents(30, 40), percents(0, 0)]
}

test "declarations that must exceed the whole need review, and aren't relied on" {
  web = above_acme(["Hold,Acme,half", "Ann,Hold,60-70%", "Bob,Hold,45-50%"])
  expect web.register.needs_review()
  expect web.parties[id_named(web, "Hold")].conflict is some(:exceeds_whole(_))
  expect web.shares_of("Hold").all(share => share == range.unknown())
}

test "each circle is found, however short" {
  web = above_acme(["A,Acme,5%", "B,A,5%", "Acme,B,5%", "C,B,5%", "C,C,5%", "Ann,C,5%"])
  expect web.circles.map(circle => web.names(circle)) == ["C", "A Acme B"]
  expect web.register.needs_review()
}

test "two paths to one holder aren't a circle" {
  expect above_acme(["A,Acme,5%", "B,Acme,5%", "C,A,5%", "C,B,5%", "Ann,C,5%"]).circles.is_empty()
}

test "alike parties are one group, whichever of their spellings comes first" {
  (first, second) = each(("Θρᾳκη", "ΘΡΑΙΚΗ"), ("ΘΡΑΙΚΗ", "Θρᾳκη"))
  rest = each("Θρακη,A,5%", "Θραίκη,A,5%", "Θρᾳκη.,A,5%\nΘΡΑΙΚΗ.,B,5%")
  web = above_acme(["{first},Acme,5%", "{second},A,5%", rest])
  expect web.register.alike.map(group => group.size) == [2]
}
