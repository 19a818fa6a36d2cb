import ./helpers { percents }

fn mistake_in(rows: Str) -> Text {
  _ = parse("owner,company,share\n{rows}") catch e { return "{e.line}: {e.message}" }
  "none"
}

test "columns are found by name, as a spreadsheet saves them" {
  text = "\u{feff}Share, Note, Company, Owner\r\n 25-50% ,x,Acme,\"Lee, Ann\"\r\n,,,\r\n"
  expected = Declaration {
    owner: Name("Lee, Ann"),
    company: Name("Acme"),
    wording: "25-50%",
    share: percents(25, 50),
  }

  expect parse(text) == [expected]
}

test "names match whatever their case and spacing" {
  expect Name(" ÉTOILE\u{a0} Holdings") == Name { text: "ÉTOILE Holdings", key: "étoile holdings" }
  expect Name("(Others)").is_others()
  expect Name("Ann\u{1b}[2J").text == "Ann\u{fffd}[2J"
}

test "a mistake is refused, with its line" {
  expect mistake_in("Ann,Acme,5%\n\nBob,Acme,25") == `4: the share "25" needs a percent sign`
  expect mistake_in("Ann,Acme,5%\nann,ACME,6%")
    == "3: ann's share of ACME is already declared on line 2"
  expect mistake_in(" ,Acme,5%") == "2: the owner is blank"
  expect mistake_in("Ann,Acme,") == "2: the share is blank"
  expect mistake_in("Ann,(others),5%") == "2: (others) isn't a company"
  expect mistake_in(each("Ann,Acme,33,3%", "Ann,Acme", "\"Ann,Acme,5%")).starts_with("2: ")
  expect parse(each("", "Ann,Acme,5%\n")) fails Mistake { line: 1, .. }
}
