import ./helpers { closed, open, percents, span }
import ./wording

test "a range is printed as it could be declared" {
  expect show_range(percents(0, 100)) == "0% to 100%"
  expect show_range(percents(25, 25)) == "exactly 25%"
  expect show_range(span(open(25), open(50))) == "over 25% to under 50%"
  expect show_range(span(closed(105), closed(120))) == "105% to 120%"
  expect show_range(range.exactly(fraction.of(1, 2000))) == "exactly 0.05%"
  expect show_range(range.exactly(fraction.of(2, 3))) == "66.6666% to 66.6667%"
}

test "a holding just below the threshold isn't printed as reaching it" {
  holding = range.between(fraction.zero(), fraction.of(249_999_991, 1_000_000_000))
  expect show_range(holding) == "0% to 25%"
  expect show_holding(holding, fraction.of(1, 4)) == "0% to 24.9999991%"
}

test "a printed holding includes the exact one, and has its verdict" (
  parts: [u32; 3],
  is_open: [Bool; 2],
  millionths: u16,
) {
  whole = Int(parts[0]) + parts[1] + parts[2] + 1
  exact = Range {
    low: Bound { value: fraction.of(parts[0], whole), is_open: is_open[0] },
    high: Bound { value: fraction.of(Int(parts[0]) + parts[1] + 1, whole), is_open: is_open[1] },
  }

  threshold = fraction.of(Int(millionths) + 1, each(100, 100_000_000))
  printed = wording.read_share(show_holding(exact, threshold))
  expect printed.intersection(exact) == exact
  expect verdict.classify(printed, threshold) == verdict.classify(exact, threshold)
}

test "a total that barely misses the whole isn't printed as the whole" {
  expect show_miss(range.exactly(fraction.of(300_000_001, 300_000_000))) == "at least 100.0000003%"
  expect show_miss(span(open(100), closed(150))) == "over 100%"
  expect show_miss(percents(40, 60)) == "at most 60%"
  expect show_miss(span(closed(40), open(100))) == "under 100%"
}
