import ./fraction
import ./helpers { Quarters, above_acme, closed, determinant, id_named, open, percents, span }

fn anns_holding(rows: [Text]) -> Range {
  web = above_acme(rows)
  in_target(web, holdings_of(web, id_named(web, "Ann")))
}

test "holdings multiply along a path" {
  expect anns_holding(["A,Acme,50-80%", "B,A,half", "Ann,B,over 40%"]) == span(open(10), closed(40))
}

test "paths are added without rounding" {
  expect anns_holding(["A,Acme,1/3", "B,Acme,1/3", "Ann,Acme,1/12", "Ann,A,1/4", "Ann,B,1/4"])
    == percents(25, 25)
}

test "two routes share what the other holders leave" {
  expect anns_holding(["A,Acme,0-30%", "Ann,Acme,0-30%", "Bob,Acme,80-90%", "Ann,A,all"])
    == percents(0, 20)
}

test "a share of zero carries nothing" {
  expect anns_holding(["A,Acme,none", "Ann,A,all"]) == range.nothing()
}

test "any part of a circular holding may be the owner's" {
  expect anns_holding(["Acme,Acme,exactly 5%", "Ann,Acme,exactly 10%"]) == percents(10, 15)
  expect anns_holding(["A,Acme,all", "Acme,A,2/5", "Ann,A,3/5"]) == percents(60, 100)
}

test "a circle that an owner has no stake in changes nothing" {
  expect anns_holding(["Ann,Acme,1/10", "A,Acme,half", "B,A,half", "A,B,half"]) == percents(10, 10)
}

test "any part of a company in conflict may be the owner's" {
  expect anns_holding(["A,Acme,2/5", "Ann,A,1%", "Bob,A,all"]) == percents(0, 40)
}

test "a million million paths are followed exactly" {
  var rows: List<Text> = ["A0,Acme,half", "B0,Acme,half", "Ann,A40,1/3", "Ann,B40,1/6"]
  for level in 0..40 {
    for pair in ["A{level + 1},A", "A{level + 1},B", "B{level + 1},A", "B{level + 1},B"] {
      rows.push("{pair}{level},half")
    }
  }

  expect anns_holding(rows) == range.exactly(fraction.of(1, 4))
}

// The model: Acme, A and B each have up to three holders. It tries every split of each company into
// quarters, and solves for Ann's holding, with any circles followed forever.
//
// The model in model.tests knows more wordings, but like the program, it takes a holding to be
// least and most at the ends of the ranges. This one is kept because it doesn't.
const names: List<Text> = ["Acme", "A", "B", "Ann", "Bob"]
const ann = 3

type Holder = Int where 0 <= it <= 4
data Row { holder: Holder, one_end: Quarters, other_end: Quarters }

fn Row.low(self) -> Int { min(@one_end, @other_end) }

fn Row.high(self) -> Int { max(@one_end, @other_end) }

// Each split gives the quarters that each party holds. Unlisted holders have the rest.
fn splits_of(rows: [Row]) -> List<[Int; 5]> {
  var splits: List<[Int; 5]> = [[0; 5]]
  for row in rows {
    var longer = List<[Int; 5]>()
    for split in splits {
      for quarters in row.low()..=min(row.high(), 4 - split.sum()) {
        longer.push(split)
        longer[longer.size - 1][row.holder] = quarters
      }
    }

    splits = longer
  }

  if splits.is_empty() {
    splits_of(rows.map(row => Row { ..row, one_end: 0, other_end: 4 }))
  } else {
    splits
  }
}

// Returns the least and the most that Ann can hold of Acme, by Cramer's rule.
fn model(companies: [List<Row>]) -> (fraction.Fraction, fraction.Fraction) {
  var least = (1, 1), most = (0, 1)
  (acme_splits, a_splits, b_splits) =
    (splits_of(companies[0]), splits_of(companies[1]), splits_of(companies[2]))
  for acme in acme_splits {
    for a in a_splits {
      for b in b_splits {
        by_a = [-acme[1], 4 - a[1], -b[1]]
        by_b = [-acme[2], -a[2], 4 - b[2]]
        top = determinant([acme[ann], a[ann], b[ann]], by_a, by_b)
        bottom = determinant([4 - acme[0], -a[0], -b[0]], by_a, by_b)
        if bottom == 0 { continue }  // Some companies own all of one another, so there's no answer.
        if top * least.1 < least.0 * bottom { least = (top, bottom) }
        if top * most.1 > most.0 * bottom { most = (top, bottom) }
      }
    }
  }

  (fraction.of(least.0, least.1), fraction.of(most.0, most.1))
}

test "bounds hold in any web, and are exact without circles" (
  drawn: [[Row; 3]; 3],
  is_layered: Bool,
) {
  var companies = List<List<Row>>(), lines = List<Text>()
  for company, candidates in drawn {
    var rows = List<Row>()
    for candidate in candidates {
      holder = if is_layered and candidate.holder <= company { ann } else { candidate.holder }
      if rows.any(row => row.holder == holder) { continue }
      rows.push(Row { ..candidate, holder })
      lines.push("{names[holder]},{names[company]},{candidate.low()}/4 to {candidate.high()}/4")
    }

    companies.push(rows)
  }

  web = above_acme(lines)
  found = match web.parties.find_where(party => party.name.text == "Ann") {
    some(id) => in_target(web, holdings_of(web, id))
    none => range.nothing()
  }

  (least, most) = model(companies)
  expect not least.is_below(found.low.value) and not found.high.value.is_below(most)
  if is_layered { expect found == range.between(least, most) }
}
