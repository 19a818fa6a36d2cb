import ./helpers { closed, open, percents, span }

test "verdicts at and around the threshold" {
  quarter = fraction.of(1, 4)
  expect classify(percents(0, 24), quarter) == :cleared
  expect classify(span(closed(0), open(25)), quarter) == :cleared
  expect classify(percents(0, 25), quarter) == :possible
  expect classify(span(open(24), open(26)), quarter) == :possible
  expect classify(percents(25, 25), quarter) == :definite
  expect classify(span(open(25), closed(50)), quarter) == :definite
}
