// The proof that what's left of a tally is the total of the other shares.
part of tally

// ## Adding up by position

pub spec fn picked(values: [Int], positions: [Int]) -> Int {
  last = positions.last() else return 0
  picked(values, positions[..positions.size - 1]) + (values.get(last) else 0)
}

// The total of the first `count` values, apart from those at these positions.
pub spec fn left_out(values: [Int], positions: [Int], count: Int) -> Int {
  if count <= 0 or count > values.size { return 0 }
  left_out(values, positions, count - 1)
    + if positions.has(count - 1) { 0 } else { values[count - 1] }
}

proof fn one_more_position(values: [Int], positions: [Int], next: Int, count: Int) {
  require 0 <= count <= values.size, next >= 0, not positions.has(next)
  claim left_out(values, positions + [next], count)
    == left_out(values, positions, count) - if next < count { values[next] } else { 0 }

  if count > 0 { one_more_position(values, positions, next, count - 1) }
}

pub proof fn picked_or_left_out(values: [Int], positions: [Int]) {
  require every position in positions { 0 <= position < values.size }
  require every j in 0..positions.size {
    every i in 0..j { positions[i] != positions[j] }
  }

  claim picked(values, positions) + left_out(values, positions, values.size) == values.sum()

  if positions.last() is some(last) {
    earlier = positions[..positions.size - 1]
    picked_or_left_out(values, earlier)
    one_more_position(values, earlier, last, values.size)
  }
}

// ## Adding up bounds

// The total of the first `count` bounds, apart from those at these positions.
spec fn sum_of(ends: [Bound], positions: [Int], count: Int) -> Ratio {
  claim result.is_valid()

  if count <= 0 or count > ends.size { return ratio.whole(0) }
  earlier = sum_of(ends, positions, count - 1)
  if positions.has(count - 1) { earlier } else { earlier.plus(ends[count - 1].value.exact()) }
}

// How many of the same bounds are open.
spec fn open_among(ends: [Bound], positions: [Int], count: Int) -> Int {
  claim result >= 0

  if count <= 0 or count > ends.size { return 0 }
  open_among(ends, positions, count - 1)
    + Int(ends[count - 1].is_open and not positions.has(count - 1))
}

spec fn Ends.adds_up(self, ends: [Bound], positions: [Int]) -> Bool {
  @sum.exact().equals(sum_of(ends, positions, ends.size))
    and @open_count == open_among(ends, positions, ends.size)
}

// The tally is the total of the shares, apart from those at these positions.
pub spec fn Tally.adds_up(self, shares: [Range], positions: [Int]) -> Bool {
  opaque
  @low.adds_up(shares.map(share => share.low), positions)
    and @high.adds_up(shares.map(share => share.high), positions)
}

proof fn add_to_both(a: Ratio, same: Ratio, more: Ratio, sum: Ratio) {
  require a.is_valid(), same.is_valid(), more.is_valid(), sum.is_valid()
  require a.equals(same), sum.equals(a.plus(more))
  claim sum.equals(same.plus(more))
}

// ## Taking one out

spec fn Ends.is_left_of(self, all: Ends, end: Bound) -> Bool {
  @sum.exact().equals(all.sum.exact().minus(end.value.exact()))
    and @open_count == all.open_count - Int(end.is_open)
}

pub spec fn Tally.is_left_of(self, all: Tally, share: Range) -> Bool {
  opaque
  @low.is_left_of(all.low, share.low) and @high.is_left_of(all.high, share.high)
}

proof fn in_either_order(rest: Ratio, all: Ratio, taken: Ratio, more: Ratio) {
  require rest.is_valid(), all.is_valid(), taken.is_valid(), more.is_valid()
  require all.equals(rest.plus(taken))
  claim all.plus(more).equals(rest.plus(more).plus(taken))
}

proof fn one_less_bound(ends: [Bound], positions: [Int], next: Int, count: Int) {
  require 0 <= count <= ends.size, 0 <= next < ends.size, not positions.has(next)

  spec all = sum_of(ends, positions, count)
  spec rest = sum_of(ends, positions + [next], count)
  claim if next < count { all.equals(rest.plus(ends[next].value.exact())) } else { all == rest }
  claim open_among(ends, positions + [next], count)
    == open_among(ends, positions, count) - Int(next < count and ends[next].is_open)

  if count > 0 {
    one_less_bound(ends, positions, next, count - 1)
    if next < count - 1 {
      in_either_order(
        sum_of(ends, positions + [next], count - 1),
        sum_of(ends, positions, count - 1),
        ends[next].value.exact(),
        ends[count - 1].value.exact(),
      )
    }
  }
}

proof fn take_from_both(all: Ratio, same: Ratio, taken: Ratio, rest: Ratio, left: Ratio) {
  require all.is_valid(), same.is_valid(), taken.is_valid(), rest.is_valid(), left.is_valid()
  require all.equals(same), same.equals(rest.plus(taken)), left.equals(all.minus(taken))
  claim left.equals(rest)
}

proof fn one_less_end(all: Ends, left: Ends, ends: [Bound], positions: [Int], next: Int) {
  require 0 <= next < ends.size, not positions.has(next)
  require all.adds_up(ends, positions), left.is_left_of(all, ends[next])
  claim left.adds_up(ends, positions + [next])

  one_less_bound(ends, positions, next, ends.size)
  take_from_both(
    all.sum.exact(),
    sum_of(ends, positions, ends.size),
    ends[next].value.exact(),
    sum_of(ends, positions + [next], ends.size),
    left.sum.exact(),
  )
}

pub proof fn one_less_share(all: Tally, left: Tally, shares: [Range], positions: [Int], next: Int) {
  require 0 <= next < shares.size, not positions.has(next)
  require all.adds_up(shares, positions), left.is_left_of(all, shares[next])
  claim left.adds_up(shares, positions + [next])

  one_less_end(all.low, left.low, shares.map(share => share.low), positions, next)

  // The same goes for the upper bounds.
  one_less_end(all.high, left.high, shares.map(share => share.high), positions, next)
}

// ## What's left

proof fn add_share(low: Ratio, high: Ratio, share: Range, so_far: Int, held: Int, issued: Int) {
  spec was = ratio.of(so_far, issued)
  spec now = ratio.of(so_far + held, issued)

  require low.is_valid(), high.is_valid(), share.allows(held, issued)
  require low.is_at_most(was), was.is_at_most(high)

  claim low.plus(share.low.value.exact()).precedes(now, low.is_below(was) or share.low.is_open)
  claim now.precedes(high.plus(share.high.value.exact()), was.is_below(high) or share.high.is_open)

  added = ratio.of(held, issued)
  ratio.add_sides(low, was, share.low.value.exact(), added)
  ratio.add_sides(was, high, added, share.high.value.exact())
  ratio.substitute(was.plus(added), now, low.plus(share.low.value.exact()))
  ratio.substitute(was.plus(added), now, high.plus(share.high.value.exact()))
}

proof fn is_between_sums(shares: [Range], positions: [Int], split: Split, count: Int) {
  require split.fits(shares), 0 <= count <= shares.size

  spec lows = shares.map(share => share.low)
  spec highs = shares.map(share => share.high)
  spec real = ratio.of(left_out(split.held, positions, count), split.issued)
  claim sum_of(lows, positions, count).precedes(real, open_among(lows, positions, count) > 0)
  claim real.precedes(sum_of(highs, positions, count), open_among(highs, positions, count) > 0)

  if count > 0 {
    is_between_sums(shares, positions, split, count - 1)
    add_share(
      sum_of(lows, positions, count - 1),
      sum_of(highs, positions, count - 1),
      shares[count - 1],
      left_out(split.held, positions, count - 1),
      split.held[count - 1],
      split.issued,
    )
  }
}

pub proof fn range_allows(total: Tally, shares: [Range], positions: [Int], split: Split) {
  require total.adds_up(shares, positions), split.fits(shares)
  claim total.range().allows(left_out(split.held, positions, shares.size), split.issued)

  is_between_sums(shares, positions, split, shares.size)
  real = ratio.of(left_out(split.held, positions, shares.size), split.issued)
  (lows, highs) = (shares.map(share => share.low), shares.map(share => share.high))

  // The tally's fractions are those sums, in other terms.
  ratio.substitute(total.low.sum.exact(), sum_of(lows, positions, shares.size), real)
  ratio.substitute(total.high.sum.exact(), sum_of(highs, positions, shares.size), real)
}
