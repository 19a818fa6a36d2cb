// What's known about a share: the range that it lies in, where 1 is the whole company.
part lemmas/range

import ./fraction { Fraction }
import ./ratio { Ratio }

// An open bound is itself ruled out, as 25% is by "under 25%".
pub data Bound { value: Fraction, is_open: Bool = false }

pub data Range { low: Bound, high: Bound }

pub spec fn Bound.allows_as_low(self, share: Ratio) -> Bool {
  @value.exact().precedes(share, @is_open)
}

pub spec fn Bound.allows_as_high(self, share: Ratio) -> Bool {
  share.precedes(@value.exact(), @is_open)
}

// Whether someone may have `held` shares, of a company that has `issued` in all.
pub spec fn Range.allows(self, held: Int, issued: Int) -> Bool {
  opaque
  share = ratio.of(held, issued)
  issued > 0 and @low.allows_as_low(share) and @high.allows_as_high(share)
}

// Whether the range has some share in it, and none that's negative.
pub spec fn Range.is_possible(self) -> Bool {
  opaque
  @low.value.exact().top >= 0
    and @low.value.exact().precedes(@high.value.exact(), @low.is_open or @high.is_open)
}

pub spec fn Range.is_exactly(self, number: Int) -> Bool {
  @low.value.exact() == ratio.whole(number) and @high == @low and not @low.is_open
}

pub spec fn Range.is_unknown(self) -> Bool {
  opaque
  @low.value.exact() == ratio.whole(0)
    and @high.value.exact() == ratio.whole(1)
    and not @low.is_open
    and not @high.is_open
}

pub fn between(low: Fraction, high: Fraction) -> Range {
  Range { low: Bound { value: low }, high: Bound { value: high } }
}

pub fn exactly(share: Fraction) -> Range { between(share, share) }

pub fn nothing() -> Range {
  claim result.is_exactly(0)

  exactly(fraction.zero())
}

pub fn everything() -> Range {
  claim result.is_exactly(1)

  exactly(fraction.one())
}

pub fn unknown() -> Range {
  claim result.is_unknown()

  between(fraction.zero(), fraction.one())
}

pub fn Range.width(self) -> Fraction { @high.value.minus(@low.value) }

pub fn Range.is_nothing(self) -> Bool { @high.value.is_zero() }

// Whether every share in the range is below `limit`.
pub fn Range.is_below(self, limit: Fraction) -> Bool {
  claim every share: Ratio {
    if result and @allows(share.top, share.bottom) { share.is_below(limit.exact()) }
  }

  order = @high.value.compare(limit)
  order < 0 or (order == 0 and @high.is_open)
}

// Whether every share in the range is above `limit`.
pub fn Range.is_above(self, limit: Fraction) -> Bool {
  claim every share: Ratio {
    if result and @allows(share.top, share.bottom) { limit.exact().is_below(share) }
  }

  order = @low.value.compare(limit)
  order > 0 or (order == 0 and @low.is_open)
}

pub fn Range.includes_whole(self) -> Bool {
  claim every issued: Int {
    if @allows(issued, issued) { result }
  }

  not @is_above(fraction.one()) and not @is_below(fraction.one())
}

pub fn Range.is_empty(self) -> Bool {
  claim every held: Int, issued: Int {
    if result { not @allows(held, issued) }
  }

  order = @low.value.compare(@high.value)
  order > 0 or (order == 0 and (@low.is_open or @high.is_open))
}

// The range of the sum of a share in this range and one in `other`.
pub fn Range.plus(self, other: Range) -> Range {
  claim result.is_sum_of(self, other)

  Range { low: @low.plus(other.low), high: @high.plus(other.high) }
}

fn Bound.plus(self, other: Bound) -> Bound {
  Bound { value: @value.plus(other.value), is_open: @is_open or other.is_open }
}

// The range of what's left of the whole, after a share in this range.
pub fn Range.complement(self) -> Range {
  claim result.is_complement_of(self)

  Range { low: @high.complement(), high: @low.complement() }
}

pub fn Bound.complement(self) -> Bound {
  Bound { value: fraction.one().minus(@value), is_open: @is_open }
}

// The shares that are in both ranges.
pub fn Range.intersection(self, other: Range) -> Range {
  claim result.is_overlap_of(self, other)

  Range {
    low: if @is_above(other.low.value) { @low } else { other.low },
    high: if @is_below(other.high.value) { @high } else { other.high },
  }
}
