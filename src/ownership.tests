import ./helpers { above_acme }

// Only a claim can ask whether an Ownership fits. Every company here has ten shares.
fn expect_fits(web: Structure, held: [List<Int>], owned: [Int], parts: Int, expected: Bool) {
  spec splits = held.map(counts => Split { held: counts, issued: 10 })
  tested claim Ownership { splits, owner: 0, owned, parts }.fits(web) == expected
}

test "a holding that goes round a circle forever fits, and one that stops short doesn't" {
  web = above_acme(["Ann,Acme,1/10", "Acme,Acme,half"])
  expect web.parties.map(party => party.name.text) == ["Ann", "(others)", "Acme"]
  expect_fits(web, [[], [], [5, 1, 4]], [20, 0, 4], 20, true)
  expect_fits(web, [[], [], [5, 1, 4]], [20, 0, 3], 20, false)
}
