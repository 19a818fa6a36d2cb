import ./helpers { closed, open, percents, span }

fn route(share: Range, owned: Range) -> Route { Route { share, owned } }

fn stranger(share: Range) -> Route { route(share, range.nothing()) }

test "one route multiplies" {
  expect combine([route(percents(40, 60), percents(25, 50)), stranger(percents(40, 60))])
    == percents(10, 30)
}

test "two routes can't both have their largest share" {
  either = percents(25, 75)
  expect combine([route(either, percents(40, 40)), route(either, percents(20, 20))])
    == percents(25, 35)
  expect combine([route(either, range.everything()), route(either, range.everything())])
    == range.everything()
}

test "a bound is open if no split reaches it" {
  under_half = span(closed(0), open(50))
  expect combine([route(under_half, percents(50, 50)), stranger(range.unknown())])
    == span(closed(0), open(25))
  expect combine([route(percents(0, 50), under_half), stranger(range.unknown())])
    == span(closed(0), open(25))
}

test "a bound is closed if another route makes up for an open one" {
  under_half = route(span(closed(0), open(50)), range.everything())
  expect combine([under_half, under_half, stranger(percents(40, 100))]) == percents(0, 60)
  expect combine([under_half, under_half, stranger(range.unknown())]) == span(closed(0), open(100))
}
