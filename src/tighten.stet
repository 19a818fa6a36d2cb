// Tightens the declared shares of one company, using the fact that they total one whole.
part lemmas/tighten

import ./fraction
import ./range { Range }
import ./ratio { Ratio }

// A conflict holds the total of the declared shares.
pub type Conflict = exceeds_whole(Range) | falls_short(Range)

pub type Outcome = tightened(List<Range>) | conflict(Conflict)

// Each holder has `held[at]` shares, in a company that has `issued` in all.
pub spec data Split { held: [Int], issued: Int }

pub spec fn Split.is_whole(self) -> Bool {
  @issued > 0 and @held.sum() == @issued and every count in @held { count >= 0 }
}

pub spec fn Split.fits(self, ranges: [Range]) -> Bool {
  @issued > 0
    and @held.size == ranges.size
    and every at in 0..ranges.size { ranges[at].allows(@held[at], @issued) }
}

pub spec fn can_total_whole(ranges: [Range]) -> Bool {
  opaque
  any split: Split { split.is_whole() and split.fits(ranges) }
}

// `declared` has to cover the whole company, so it includes a range for any unlisted holders.
pub fn tighten(declared: [Range]) -> Outcome {
  claim if result is :tightened(shares) { shares.size == declared.size }

  // Any real split of the company that fits the declarations also fits the result.
  claim every split: Split {
    if split.is_whole() and split.fits(declared) {
      result is :tightened(shares) and split.fits(shares)
    }
  }

  // No conflict is missed.
  claim if every share in declared { share.is_possible() } {
    result is :conflict(_) or can_total_whole(declared)
  }

  // A conflict is of the right kind, and has the right total.
  claim every split: Split {
    if split.fits(declared) and result is :conflict(conflict) {
      match conflict {
        :exceeds_whole(total) =>
          split.held.sum() > split.issued and total.allows(split.held.sum(), split.issued)
        :falls_short(total) =>
          split.held.sum() < split.issued and total.allows(split.held.sum(), split.issued)
      }
    }
  }

  before = totals_before(declared)
  total = before[declared.size]

  if total.is_above(fraction.one()) { return :conflict(:exceeds_whole(total)) }
  if total.is_below(fraction.one()) { return :conflict(:falls_short(total)) }
  prove if every share in declared { share.is_possible() } { can_total_whole(declared) } by {
    some_split_is_whole(declared, before)
  }

  var shares = copy declared, after = range.nothing()
  for at, share in reverse declared {
    invariant every split: Split {
      if split.is_whole() and split.fits(declared) {
        after.allows(split.held[at..].sum(), split.issued) and split.fits(shares)
      }
    }

    others = before[at].plus(after)
    left_over = others.complement()
    tightened = share.intersection(left_over)
    from_here = share.plus(after)
    prove every split: Split {
      if split.is_whole() and split.fits(declared) {
        tightened.allows(split.held[at], split.issued)
          and from_here.allows(split.held[at..].sum(), split.issued)
      }
    } by {
      earlier = split.held[..at].sum()
      later = split.held[at + 1..].sum()
      range.sum_allows(before[at], after, others, earlier, later, split.issued)
      range.rest_allows(others, left_over, earlier + later, split.issued)
      range.sum_allows(share, after, from_here, split.held[at], later, split.issued)
      range.overlap_allows(share, left_over, tightened, split.held[at], split.issued)
    }

    shares[at] = tightened
    after = from_here
  }

  :tightened(shares)
}

// The total of the shares before each position, and then of them all.
fn totals_before(shares: [Range]) -> List<Range> {
  claim result.size == shares.size + 1 and are_totals(result, shares)
  claim every split: Split {
    if split.fits(shares) {
      every end in 0..=shares.size { result[end].allows(split.held[..end].sum(), split.issued) }
    }
  }

  var totals: List<Range> = [range.nothing()]
  for at, share in shares {
    invariant totals.size == at + 1 and are_totals(totals, shares)

    // Each total so far allows the real sum of the shares before it.
    invariant every split: Split {
      if split.fits(shares) {
        every end in 0..=at { totals[end].allows(split.held[..end].sum(), split.issued) }
      }
    }

    total = totals[at].plus(share)
    prove every split: Split {
      if split.fits(shares) { total.allows(split.held[..at + 1].sum(), split.issued) }
    } by {
      range.sum_allows(
        totals[at],
        share,
        total,
        split.held[..at].sum(),
        split.held[at],
        split.issued,
      )
    }

    totals.push(total)
  }

  totals
}
