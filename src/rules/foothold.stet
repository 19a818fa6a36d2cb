// What the claims about footholds mean. None of this is built into the program.
part of foothold

pub spec fn takes_in(footholds: Footholds, company: PartyId, position: Int) -> Bool {
  footholds.get(company) is some(foothold) and foothold.has(position)
}

// The split is of the whole company, and the tightened shares allow it.
pub spec fn is_split_of(split: Split, holdings: [Holding]) -> Bool {
  split.is_whole()
    and split.held.size == holdings.size
    and every at, holding in holdings { holding.share.allows(split.held[at], split.issued) }
}

// However the company is split, the range includes the total on that side of these positions.
pub spec fn is_total_on(side: Side, share: Range, holdings: [Holding], positions: [Int]) -> Bool {
  opaque
  every split: Split {
    if is_split_of(split, holdings) {
      match side {
        :inside => share.allows(picked(split.held, positions), split.issued)
        :outside => share.allows(split.issued - picked(split.held, positions), split.issued)
      }
    }
  }
}
