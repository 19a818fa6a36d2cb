// What a sum and a complement of ranges are, and lemmas that they leave out no real share.
part of range

spec fn Bound.is_sum_of(self, first: Bound, second: Bound) -> Bool {
  @value.exact().equals(first.value.exact().plus(second.value.exact()))
    and @is_open == (first.is_open or second.is_open)
}

pub spec fn Range.is_sum_of(self, first: Range, second: Range) -> Bool {
  opaque
  @low.is_sum_of(first.low, second.low) and @high.is_sum_of(first.high, second.high)
}

pub proof fn sum_allows(first: Range, second: Range, sum: Range, a: Int, b: Int, issued: Int) {
  require first.allows(a, issued), second.allows(b, issued)
  require sum.is_sum_of(first, second)
  claim sum.allows(a + b, issued)

  x = ratio.of(a, issued)
  y = ratio.of(b, issued)
  lows = first.low.value.exact().plus(second.low.value.exact())
  highs = first.high.value.exact().plus(second.high.value.exact())
  ratio.add_sides(first.low.value.exact(), x, second.low.value.exact(), y)
  ratio.add_sides(x, first.high.value.exact(), y, second.high.value.exact())
  ratio.substitute(sum.low.value.exact(), lows, x.plus(y))
  ratio.substitute(sum.high.value.exact(), highs, x.plus(y))
  ratio.substitute(x.plus(y), ratio.of(a + b, issued), sum.low.value.exact())
  ratio.substitute(x.plus(y), ratio.of(a + b, issued), sum.high.value.exact())
}

pub spec fn Bound.is_complement_of(self, other: Bound) -> Bool {
  @value.exact().equals(ratio.whole(1).minus(other.value.exact())) and @is_open == other.is_open
}

pub spec fn Range.is_complement_of(self, other: Range) -> Bool {
  opaque
  @low.is_complement_of(other.high) and @high.is_complement_of(other.low)
}

pub proof fn rest_allows(taken: Range, rest: Range, held: Int, issued: Int) {
  require taken.allows(held, issued)
  require rest.is_complement_of(taken)
  claim rest.allows(issued - held, issued)

  left = ratio.of(issued - held, issued)
  ratio.substitute(rest.low.value.exact(), ratio.whole(1).minus(taken.high.value.exact()), left)
  ratio.substitute(rest.high.value.exact(), ratio.whole(1).minus(taken.low.value.exact()), left)
}

pub spec fn Range.is_overlap_of(self, first: Range, second: Range) -> Bool {
  opaque
  every share: Ratio {
    @allows(share.top, share.bottom)
      == (first.allows(share.top, share.bottom) and second.allows(share.top, share.bottom))
  }
}

pub proof fn overlap_allows(first: Range, second: Range, both: Range, held: Int, issued: Int) {
  require both.is_overlap_of(first, second)
  claim both.allows(held, issued) == (first.allows(held, issued) and second.allows(held, issued))
}

pub proof fn exactly_allows(exact: Range, number: Int, held: Int, issued: Int) {
  about exact.is_exactly(number), exact.allows(held, issued)

  require exact.is_exactly(number)

  claim exact.allows(held, issued) == (issued > 0 and held == number * issued)
}

pub proof fn unknown_allows(unknown: Range, held: Int, issued: Int) {
  about unknown.is_unknown(), unknown.allows(held, issued)

  require unknown.is_unknown()

  claim unknown.allows(held, issued) == (issued > 0 and 0 <= held <= issued)
}

// It doesn't matter in what terms a share is counted.
pub proof fn in_other_terms(known: Range, share: Ratio, same: Ratio) {
  require known.allows(share.top, share.bottom), same.is_valid(), share.equals(same)
  claim known.allows(same.top, same.bottom)

  ratio.substitute(share, same, known.low.value.exact())
  ratio.substitute(share, same, known.high.value.exact())
}
