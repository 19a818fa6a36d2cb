import ./helpers { closed, open, percents, span }

test "an open bound stays open in a sum and in what's left" {
  band = span(open(25), closed(50))
  expect band.plus(percents(10, 20)) == span(open(35), closed(70))
  expect band.complement() == span(closed(50), open(75))
}

test "ranges that touch meet only if both include that point" {
  expect percents(0, 25).intersection(percents(25, 50)) == percents(25, 25)
  expect not percents(25, 25).is_empty()
  expect span(closed(0), open(25)).intersection(percents(25, 50)).is_empty()
  expect percents(0, 25).intersection(span(open(25), closed(50))).is_empty()
}
