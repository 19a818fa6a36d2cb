import ./helpers { Band, closed, open, percents, span }

fn route(share: Range, owned: Range) -> Route { Route { share, owned } }

fn stranger(share: Range) -> Route { route(share, range.nothing()) }

test "one route multiplies" {
  expect combine([route(percents(40, 60), percents(25, 50)), stranger(percents(40, 60))])
    == percents(10, 30)
}

test "two routes can't both have their largest share" {
  either = percents(25, 75)
  expect combine([route(either, percents(40, 40)), route(either, percents(20, 20))])
    == percents(25, 35)
  expect combine([route(either, range.everything()), route(either, range.everything())])
    == range.everything()
}

test "a bound is open if no split reaches it" {
  under_half = span(closed(0), open(50))
  expect combine([route(under_half, percents(50, 50)), stranger(range.unknown())])
    == span(closed(0), open(25))
  expect combine([route(percents(0, 50), under_half), stranger(range.unknown())])
    == span(closed(0), open(25))
}

test "a bound is closed if another route makes up for an open one" {
  under_half = route(span(closed(0), open(50)), range.everything())
  expect combine([under_half, under_half, stranger(percents(40, 100))]) == percents(0, 60)
  expect combine([under_half, under_half, stranger(range.unknown())]) == span(closed(0), open(100))
}

test "agrees with trying every split of sixteen shares" (shares: [Band; 3], owned: [Band; 3]) {
  splits = helpers.splits_of_sixteen(shares)
  if splits.is_empty() { return }
  found = combine(List.filled_by(3, at => route(shares[at].to_range(), owned[at].to_range())))

  // These are in 256ths, and keep a sixteenth away from each open end.
  var least = 256, greatest = 0
  for split in splits {
    least =
      min(least, [0, 1, 2].sum(at => split[at] * (owned[at].low * 4 + Int(owned[at].is_low_open))))
    greatest = max(
      greatest,
      [0, 1, 2].sum(at => split[at] * (owned[at].high * 4 - Int(owned[at].is_high_open))),
    )
  }

  // A closed bound is reached, and an open one is only approached.
  expect fraction.of(least, 256).compare(found.low.value) == Int(found.low.is_open)
  expect found.high.value.compare(fraction.of(greatest, 256)) == Int(found.high.is_open)
}
