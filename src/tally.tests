import ./helpers { Band }

test "what's left of a tally is the sum of the other shares" (drawn: List<(Band, Bool)>) {
  var left = Tally(drawn.map(((band, _)) => band.to_range())), sum = range.nothing()
  for (band, is_taken_out) in drawn {
    if is_taken_out {
      left = left.without(band.to_range())
    } else {
      sum = sum.plus(band.to_range())
    }
  }

  expect left.range() == sum
}
