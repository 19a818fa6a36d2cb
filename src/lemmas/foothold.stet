// The proof that the total on each side of a foothold is right.
part of foothold

proof fn one_more_holding(was: Range, sum: Range, holdings: [Holding], positions: [Int], at: Int) {
  require 0 <= at < positions.size, 0 <= positions[at] < holdings.size

  spec share = holdings[positions[at]].share

  require is_total_on(:inside, was, holdings, positions[..at]), sum.is_sum_of(was, share)

  claim is_total_on(:inside, sum, holdings, positions[..at + 1])

  prove every split: Split {
    if is_split_of(split, holdings) {
      sum.allows(picked(split.held, positions[..at + 1]), split.issued)
    }
  } by {
    so_far = picked(split.held, positions[..at])
    range.sum_allows(was, share, sum, so_far, split.held[positions[at]], split.issued)
  }
}

proof fn rest_is_outside(rest: Range, holdings: [Holding], positions: [Int]) {
  require positions.size == 1, 0 <= positions[0] < holdings.size
  require rest.is_complement_of(holdings[positions[0]].share)
  claim is_total_on(:outside, rest, holdings, positions)

  prove every split: Split {
    if is_split_of(split, holdings) {
      rest.allows(split.issued - picked(split.held, positions), split.issued)
    }
  } by {
    range.rest_allows(holdings[positions[0]].share, rest, split.held[positions[0]], split.issued)
  }
}
