import ./helpers { Band, closed, open, percents, span }

test "what others must hold lowers an upper bound" {
  expect tighten([percents(25, 50), percents(70, 80), range.unknown()])
    == :tightened([percents(25, 30), percents(70, 75), percents(0, 5)])
}

test "what others can't hold raises a lower bound" {
  expect tighten([percents(25, 75), span(closed(0), open(40))])
    == :tightened([span(open(60), closed(75)), span(closed(25), open(40))])
}

test "two halves fit, but not if one is more than half" {
  expect tighten([percents(50, 75), percents(50, 75)])
    == :tightened([percents(50, 50), percents(50, 50)])
  expect tighten([span(open(50), closed(75)), percents(50, 75)])
    == :conflict(:exceeds_whole(span(open(100), closed(150))))
}

test "a complete list can't fall short" {
  expect tighten([percents(10, 20), percents(30, 40)]) == :conflict(:falls_short(percents(40, 60)))
}

test "agrees with trying every split of sixteen shares" (bands: [Band; 3]) {
  splits = helpers.splits_of_sixteen(bands)
  outcome = tighten(bands.map(band => band.to_range()))
  expect (outcome is :conflict(_)) == splits.is_empty()
  :tightened(shares) = outcome else return

  // Eighths are at and between the bounds, and leave the other two holders room to move.
  for at, share in shares {
    for held in 0..=16 by 2 {
      is_ruled_out = share.intersection(range.exactly(fraction.of(held, 16))).is_empty()
      expect is_ruled_out == splits.all(split => split[at] != held)
    }
  }
}
