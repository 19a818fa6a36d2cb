import ./fraction
import ./helpers { above_acme, closed, id_named, open, percents, span }

fn anns_holding(rows: [Str]) -> Range {
  web = above_acme(rows)
  in_target(web, holdings_of(web, id_named(web, "Ann")))
}

test "holdings multiply along a path" {
  expect anns_holding(["A,Acme,50-80%", "B,A,half", "Ann,B,over 40%"]) == span(open(10), closed(40))
}

test "paths are added without rounding" {
  expect anns_holding(["A,Acme,1/3", "B,Acme,1/3", "Ann,Acme,1/12", "Ann,A,1/4", "Ann,B,1/4"])
    == percents(25, 25)
}

test "two routes share what the other holders leave" {
  expect anns_holding(["A,Acme,0-30%", "Ann,Acme,0-30%", "Bob,Acme,80-90%", "Ann,A,all"])
    == percents(0, 20)
}

test "a share of zero carries nothing" {
  expect anns_holding(["A,Acme,none", "Ann,A,all"]) == range.nothing()
}

test "any part of a circular holding may be the owner's" {
  expect anns_holding(["Acme,Acme,exactly 5%", "Ann,Acme,exactly 10%"]) == percents(10, 15)
  expect anns_holding(["A,Acme,all", "Acme,A,2/5", "Ann,A,3/5"]) == percents(60, 100)
}

test "a circle that an owner has no stake in changes nothing" {
  expect anns_holding(["Ann,Acme,1/10", "A,Acme,half", "B,A,half", "A,B,half"]) == percents(10, 10)
}

test "any part of a company in conflict may be the owner's" {
  expect anns_holding(["A,Acme,2/5", "Ann,A,1%", "Bob,A,all"]) == percents(0, 40)
}

test "a million million paths are followed exactly" {
  var rows: List<Text> = ["A0,Acme,half", "B0,Acme,half", "Ann,A40,1/3", "Ann,B40,1/6"]
  for level in 0..40 {
    for pair in ["A{level + 1},A", "A{level + 1},B", "B{level + 1},A", "B{level + 1},B"] {
      rows.push("{pair}{level},half")
    }
  }

  expect anns_holding([rows.join("\n")]) == range.exactly(fraction.of(1, 4))
}
