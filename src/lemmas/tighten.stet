// The proof that no conflict is missed. If the shares' total allows one whole, this builds a split
// that fits them, one holder at a time from the last.
part of tighten

spec fn are_totals(totals: [Range], shares: [Range]) -> Bool {
  0 < totals.size <= shares.size + 1
    and totals[0].is_exactly(0)
    and every at in 1..totals.size { totals[at].is_sum_of(totals[at - 1], shares[at - 1]) }
}

proof fn some_split_is_whole(shares: [Range], totals: [Range]) {
  require totals.size == shares.size + 1, are_totals(totals, shares)
  require every share in shares { share.is_possible() }
  require totals[shares.size].allows(1, 1)
  claim can_total_whole(shares)

  split_fits(shares, totals, shares.size, ratio.whole(1))

  // This is the split that shows it.
  split = split_of(shares, totals, shares.size, ratio.whole(1))
  prove split.is_whole() and split.fits(shares)
}

// A split among the first `count` holders, in which they have `total` between them.
spec fn split_of(shares: [Range], totals: [Range], count: Int, total: Ratio) -> Split {
  if count <= 0 or count > shares.size or count > totals.size {
    return Split { held: [], issued: total.bottom }
  }

  last = part_of(totals[count - 1], shares[count - 1], total)
  rest = split_of(shares, totals, count - 1, total.minus(last))
  rest.with_one_more(last)
}

spec fn Split.with_one_more(self, last: Ratio) -> Split {
  opaque
  Split {
    held: @held.map(count => count * last.bottom) + [last.top * @issued],
    issued: @issued * last.bottom,
  }
}

spec fn Split.is_start_of(self, shares: [Range], count: Int, total: Ratio) -> Bool {
  @issued > 0
    and @held.size == count <= shares.size
    and ratio.of(@held.sum(), @issued).equals(total)
    and every at in 0..count { @held[at] >= 0 and shares[at].allows(@held[at], @issued) }
}

proof fn split_fits(shares: [Range], totals: [Range], count: Int, total: Ratio) {
  require totals.size == shares.size + 1, are_totals(totals, shares), 0 <= count <= shares.size
  require every share in shares { share.is_possible() }
  require totals[count].allows(total.top, total.bottom)
  claim split_of(shares, totals, count, total).is_start_of(shares, count, total)

  if count > 0 {
    last = part_of(totals[count - 1], shares[count - 1], total)
    total_is_possible(shares, totals, count - 1)
    part_fits(totals[count - 1], shares[count - 1], totals[count], total)
    split_fits(shares, totals, count - 1, total.minus(last))
    one_more_fits(
      split_of(shares, totals, count - 1, total.minus(last)),
      shares,
      count,
      total,
      last,
    )
  }
}

proof fn one_more_fits(rest: Split, shares: [Range], count: Int, total: Ratio, last: Ratio) {
  require 0 < count <= shares.size, total.is_valid(), last.is_valid(), last.top >= 0
  require rest.is_start_of(shares, count - 1, total.minus(last))
  require shares[count - 1].allows(last.top, last.bottom)
  claim rest.with_one_more(last).is_start_of(shares, count, total)

  split = rest.with_one_more(last)
  prove every at in 0..count - 1 {
    split.held[at] >= 0 and shares[at].allows(split.held[at], split.issued)
  } by {
    range.in_other_terms(
      shares[at],
      ratio.of(rest.held[at], rest.issued),
      ratio.of(split.held[at], split.issued),
    )
  }

  range.in_other_terms(shares[count - 1], last, ratio.of(split.held[count - 1], split.issued))
}

proof fn total_is_possible(shares: [Range], totals: [Range], count: Int) {
  require are_totals(totals, shares), 0 <= count < totals.size
  require every share in shares { share.is_possible() }
  claim totals[count].is_possible()

  if count > 0 {
    total_is_possible(shares, totals, count - 1)
    sum_is_possible(totals[count - 1], shares[count - 1], totals[count])
  }
}

proof fn sum_is_possible(first: Range, second: Range, sum: Range) {
  require first.is_possible(), second.is_possible(), sum.is_sum_of(first, second)
  claim sum.is_possible()

  (a, b) = (first.low.value.exact(), first.high.value.exact())
  (c, d) = (second.low.value.exact(), second.high.value.exact())
  ratio.add_sides(a, b, c, d)
  ratio.substitute(sum.low.value.exact(), a.plus(c), b.plus(d))
  ratio.substitute(sum.high.value.exact(), b.plus(d), sum.low.value.exact())
  prove sum.low.value.exact().top >= 0
}

// A share in `second` that leaves one in `first`, out of `total`. It's midway along those that do.
spec fn part_of(first: Range, second: Range, total: Ratio) -> Ratio {
  opaque
  midway_in_both(
    second.low.value.exact(),
    second.high.value.exact(),
    total.minus(first.high.value.exact()),
    total.minus(first.low.value.exact()),
  )
}

proof fn part_fits(first: Range, second: Range, sum: Range, total: Ratio) {
  spec part = part_of(first, second, total)

  require first.is_possible(), second.is_possible(), sum.is_sum_of(first, second)
  require sum.allows(total.top, total.bottom)

  claim total.is_valid() and part.is_valid() and part.top >= 0
  claim second.allows(part.top, part.bottom)
  claim first.allows(total.minus(part).top, total.minus(part).bottom)

  (a, b) = (second.low.value.exact(), second.high.value.exact())
  (low, high) = (first.low.value.exact(), first.high.value.exact())
  (c, d) = (total.minus(high), total.minus(low))
  prove total.is_valid() and a.top >= 0
  ratio.substitute(sum.low.value.exact(), low.plus(a), total)
  ratio.substitute(sum.high.value.exact(), high.plus(b), total)
  move_across(total, low, a)
  move_across(total, high, b)
  take_from(total, low, high)
  in_both(
    a,
    b,
    c,
    d,
    (second.low.is_open, second.high.is_open, first.high.is_open, first.low.is_open),
  )
  prove part == midway_in_both(a, b, c, d)
  swap_across(total, low, part)
  swap_across(total, high, part)
}

proof fn move_across(total: Ratio, a: Ratio, b: Ratio) {
  claim a.plus(b).is_below(total) == b.is_below(total.minus(a))
  claim total.is_below(a.plus(b)) == total.minus(a).is_below(b)
}

proof fn swap_across(total: Ratio, a: Ratio, b: Ratio) {
  claim a.is_below(total.minus(b)) == b.is_below(total.minus(a))
  claim total.minus(b).is_below(a) == total.minus(a).is_below(b)
}

proof fn take_from(total: Ratio, low: Ratio, high: Ratio) {
  require total.is_valid(), low.is_valid(), high.is_valid(), low.is_at_most(high)
  claim total.minus(high).precedes(total.minus(low), low.is_below(high))
}

spec fn midway(low: Ratio, high: Ratio) -> Ratio {
  opaque
  ratio.of(low.plus(high).top, 2 * low.plus(high).bottom)
}

proof fn midway_is_between(low: Ratio, high: Ratio) {
  require low.is_valid(), high.is_valid(), low.is_at_most(high)
  claim midway(low, high).is_valid()
  claim low.precedes(midway(low, high), low.is_below(high))
  claim midway(low, high).precedes(high, low.is_below(high))
}

spec fn midway_in_both(a: Ratio, b: Ratio, c: Ratio, d: Ratio) -> Ratio {
  opaque
  midway(if a.is_below(c) { c } else { a }, if d.is_below(b) { d } else { b })
}

// If the ranges a to b and c to d each begin before both end, then they overlap.
proof fn in_both(a: Ratio, b: Ratio, c: Ratio, d: Ratio, is_open: (Bool, Bool, Bool, Bool)) {
  spec point = midway_in_both(a, b, c, d)

  require a.is_valid(), b.is_valid(), c.is_valid(), d.is_valid()
  require a.precedes(b, is_open.0 or is_open.1), c.precedes(d, is_open.2 or is_open.3)
  require a.precedes(d, is_open.0 or is_open.3), c.precedes(b, is_open.2 or is_open.1)

  claim point.is_valid() and a.precedes(point, is_open.0) and point.precedes(b, is_open.1)
  claim c.precedes(point, is_open.2) and point.precedes(d, is_open.3)

  low = if a.is_below(c) { c } else { a }
  high = if d.is_below(b) { d } else { b }
  midway_is_between(low, high)
  prove point == midway(low, high)
}
