// Tightens the declared shares of one company, using the fact that they total one whole.
import ./fraction
import ./range { Range }

// A conflict holds the total of the declared shares.
pub type Conflict = exceeds_whole(Range) | falls_short(Range)

pub type Outcome = tightened(List<Range>) | conflict(Conflict)

// Whether each holder may have `held[at]` shares, in a company that has `issued` in all.
pub spec fn allows_each(ranges: [Range], held: [Int], issued: Int) -> Bool {
  issued > 0
    and held.size == ranges.size
    and every at in 0..ranges.size { ranges[at].allows(held[at], issued) }
}

// `declared` has to cover the whole company, so it includes a range for any unlisted holders.
pub fn tighten(declared: [Range]) -> Outcome {
  // Any real split of the company that fits the declarations also fits the result.
  claim every held: [Int], issued: Int {
    if allows_each(declared, held, issued) and held.sum() == issued {
      result is :tightened(shares) and allows_each(shares, held, issued)
    }
  }

  before = totals_before(declared)
  total = before[declared.size]
  if total.is_above(fraction.one()) { return :conflict(:exceeds_whole(total)) }
  if total.is_below(fraction.one()) { return :conflict(:falls_short(total)) }

  var shares = copy declared, after = range.nothing()
  for at, share in reverse declared {
    invariant every held: [Int], issued: Int {
      if allows_each(declared, held, issued) and held.sum() == issued {
        after.allows(held[at..].sum(), issued) and allows_each(shares, held, issued)
      }
    }

    others = before[at].plus(after)
    left_over = others.complement()
    tightened = share.intersection(left_over)
    from_here = share.plus(after)
    prove every held: [Int], issued: Int {
      if allows_each(declared, held, issued) and held.sum() == issued {
        tightened.allows(held[at], issued) and from_here.allows(held[at..].sum(), issued)
      }
    } by {
      earlier = held[..at].sum()
      later = held[at + 1..].sum()
      range.sum_allows(before[at], after, others, earlier, later, issued)
      range.rest_allows(others, left_over, earlier + later, issued)
      range.sum_allows(share, after, from_here, held[at], later, issued)
    }

    shares[at] = tightened
    after = from_here
  }

  :tightened(shares)
}

// The total of the shares before each position, and then of them all.
fn totals_before(shares: [Range]) -> List<Range> {
  claim result.size == shares.size + 1
  claim every held: [Int], issued: Int {
    if allows_each(shares, held, issued) {
      every end in 0..=shares.size { result[end].allows(held[..end].sum(), issued) }
    }
  }

  var totals: List<Range> = [range.nothing()]
  for at, share in shares {
    // Each total so far allows the real sum of the shares before it.
    invariant every held: [Int], issued: Int {
      if allows_each(shares, held, issued) {
        every end in 0..=at { totals[end].allows(held[..end].sum(), issued) }
      }
    }

    total = totals[at].plus(share)
    prove every held: [Int], issued: Int {
      if allows_each(shares, held, issued) { total.allows(held[..at + 1].sum(), issued) }
    } by {
      range.sum_allows(totals[at], share, total, held[..at].sum(), held[at], issued)
    }

    totals.push(total)
  }

  totals
}
