// Prints shares as percentages. This is the only place where anything is rounded.
import big { Integer }
import ./fraction { Fraction }
import ./range { Bound, Range }
import ./verdict

const usual_places = 4

// The bounds are rounded outward.
pub fn show_range(exact: Range) -> Text { spell(widened(exact, steps_in_whole(usual_places))) }

// The same, with more places if the usual number would seem to give another verdict. The threshold
// has to be a decimal.
pub fn show_holding(exact: Range, threshold: Fraction) -> Text {
  wanted = verdict.classify(exact, threshold)
  var places = usual_places
  loop {
    rounded = widened(exact, steps_in_whole(places))
    if verdict.classify(rounded, threshold) == wanted { return spell(rounded) }
    places += 1
  }
}

// Prints all of the digits of a share that's a decimal, and isn't negative.
pub fn show_decimal(share: Fraction) -> Text {
  var places = 0
  while round(share, steps_in_whole(places), :floor) != share { places += 1 }

  steps = share.times(Fraction(steps_in_whole(places), Integer.from_int(1)))
  digits = steps.top.decimal().pad_start(places + 1, '0')
  point = digits.size - places
  if places == 0 { "{digits}%" } else { "{digits[..point]}.{digits[point..]}%" }
}

fn steps_in_whole(places: Size) -> Integer { Integer.from_int(10).pow(places + 2) }

fn widened(exact: Range, steps: Integer) -> Range {
  require steps.sign() > 0

  // What's printed allows every share that the exact range does.
  claim every held: Int, issued: Int {
    if exact.allows(held, issued) { result.allows(held, issued) }
  }

  Range {
    low: Bound { ..exact.low, value: round(exact.low.value, steps, :floor) },
    high: Bound { ..exact.high, value: round(exact.high.value, steps, :ceiling) },
  }
}

fn round(share: Fraction, steps: Integer, rounding: Round) -> Fraction {
  require steps.sign() > 0
  claim if rounding == :floor { result.exact().is_at_most(share.exact()) }
  claim if rounding == :ceiling { share.exact().is_at_most(result.exact()) }

  count = share.top.mul(steps).div_rounded(share.bottom, rounding) else panic("a bottom isn't zero")
  Fraction(count, steps)
}

fn spell(rounded: Range) -> Text {
  low = show_decimal(rounded.low.value)
  if rounded.low == rounded.high { return "exactly {low}" }

  over = if rounded.low.is_open { "over " } else { "" }
  under = if rounded.high.is_open { "under " } else { "" }
  "{over}{low} to {under}{show_decimal(rounded.high.value)}"
}
