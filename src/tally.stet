// The total of a company's shares, from which a few can be taken out again. That saves adding up a
// long list of holders afresh for each owner on it.
part lemmas/tally

import ./fraction { Fraction }
import ./range { Bound, Range }
import ./ratio { Ratio }
import ./tighten { Split }

pub type Tally { low: Ends, high: Ends }

// A sum of bounds. It's open for as long as any of them is, so the open ones are counted.
type Ends { sum: Fraction, open_count: Int }

pub fn Tally.new(shares: [Range]) -> Tally {
  claim result.adds_up(shares, [])

  Tally { low: Ends(shares.map(share => share.low)), high: Ends(shares.map(share => share.high)) }
}

// The share has to be one of those that were added up.
pub fn Tally.without(self, share: Range) -> Tally {
  claim result.is_left_of(self, share)

  Tally { low: @low.without(share.low), high: @high.without(share.high) }
}

pub fn Tally.range(self) -> Range { Range { low: @low.bound(), high: @high.bound() } }

fn Ends.new(ends: [Bound]) -> Ends {
  claim result.adds_up(ends, [])

  var sum = fraction.zero(), open_count = 0
  for done, end in ends {
    invariant sum.exact().equals(sum_of(ends, [], done))
      and open_count == open_among(ends, [], done)

    next = sum.plus(end.value)
    proof add_to_both(sum.exact(), sum_of(ends, [], done), end.value.exact(), next.exact())
    sum = next
    open_count += Int(end.is_open)
  }

  Ends { sum, open_count }
}

fn Ends.without(self, end: Bound) -> Ends {
  Ends { sum: @sum.minus(end.value), open_count: @open_count - Int(end.is_open) }
}

fn Ends.bound(self) -> Bound { Bound { value: @sum, is_open: @open_count > 0 } }
