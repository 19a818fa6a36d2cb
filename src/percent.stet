// Prints shares as percentages. This is the only place where anything is rounded.
import big { Integer }
import ./fraction { Fraction }
import ./range { Bound, Range }
import ./ratio { Ratio }
import ./verdict

const usual_places = 4

pub fn show_range(exact: Range) -> Text { spell(round_outward(exact, _ => true)) }

// The printed range has the same verdict as the exact one. The threshold has to be a decimal.
pub fn show_holding(exact: Range, threshold: Fraction) -> Text {
  claim before spell(shown) {
    verdict.classify(shown, threshold) == verdict.classify(exact, threshold)
  }

  claim before spell(shown) {
    every share: Ratio {
      if exact.allows(share.top, share.bottom) { shown.allows(share.top, share.bottom) }
    }
  }

  wanted = verdict.classify(exact, threshold)
  spell(round_outward(exact, rounded => verdict.classify(rounded, threshold) == wanted))
}

// Prints the bound by which a total misses the whole.
pub fn show_miss(total: Range) -> Text {
  require not total.includes_whole()

  shown = round_outward(total, rounded => not rounded.includes_whole())
  if shown.is_above(fraction.one()) {
    "{if shown.low.is_open { "over" } else { "at least" }} {show_decimal(shown.low.value)}"
  } else {
    "{if shown.high.is_open { "under" } else { "at most" }} {show_decimal(shown.high.value)}"
  }
}

// Keeps more places than usual if that's needed to be faithful.
fn round_outward(exact: Range, is_faithful: fn(Range) -> Bool) -> Range {
  claim every share: Ratio {
    if exact.allows(share.top, share.bottom) { result.allows(share.top, share.bottom) }
  }

  var places = usual_places
  loop {
    rounded = widened(exact, steps_in_whole(places))
    if is_faithful(rounded) { return rounded }
    places += 1
  }
}

// Prints all of the digits of a share that's a decimal, and isn't negative.
pub fn show_decimal(share: Fraction) -> Text {
  var places = 0
  while round(share, steps_in_whole(places), :floor) != share { places += 1 }

  steps = share.times(Fraction(steps_in_whole(places), Integer.from_int(1)))
  digits = steps.top.decimal().pad_start(places + 1, '0')
  point = digits.size - places
  if places == 0 { "{digits}%" } else { "{digits[..point]}.{digits[point..]}%" }
}

fn steps_in_whole(places: Size) -> Integer { Integer.from_int(10).pow(places + 2) }

fn widened(exact: Range, steps: Integer) -> Range {
  require steps.sign() > 0

  // What's printed allows every share that the exact range does.
  claim every share: Ratio {
    if exact.allows(share.top, share.bottom) { result.allows(share.top, share.bottom) }
  }

  Range {
    low: Bound { ..exact.low, value: round(exact.low.value, steps, :floor) },
    high: Bound { ..exact.high, value: round(exact.high.value, steps, :ceiling) },
  }
}

fn round(share: Fraction, steps: Integer, rounding: Round) -> Fraction {
  require steps.sign() > 0
  claim if rounding == :floor { result.exact().is_at_most(share.exact()) }
  claim if rounding == :ceiling { share.exact().is_at_most(result.exact()) }

  count = share.top.mul(steps).div_rounded(share.bottom, rounding) else panic("a bottom isn't zero")
  Fraction(count, steps)
}

fn spell(rounded: Range) -> Text {
  low = show_decimal(rounded.low.value)
  if rounded.low == rounded.high { return "exactly {low}" }

  over = if rounded.low.is_open { "over " } else { "" }
  under = if rounded.high.is_open { "under " } else { "" }
  "{over}{low} to {under}{show_decimal(rounded.high.value)}"
}
