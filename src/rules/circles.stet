// What the claims about circles mean. None of this is built into the program.
part of circles

// Each party in a chain is a holder of the one before it.
pub spec data Chain { ids: [PartyId] }

pub spec fn Chain.is_circle(self, parties: [Party]) -> Bool {
  @ids.size >= 2 and @ids[0] == @ids[@ids.size - 1] and every at in 0..@ids.size - 1 {
    0 <= @ids[at] < parties.size and parties[@ids[at]].may_be_held_by(@ids[at + 1])
  }
}

pub spec fn has_all_circles(groups: [List<PartyId>], parties: [Party]) -> Bool {
  opaque
  every chain: Chain {
    if chain.is_circle(parties) {
      any group in groups {
        every id in chain.ids { group.has(id) }
      }
    }
  }
}

// Any holding makes a link, whatever its share. One party is a chain by itself.
pub spec fn Chain.is_of_holders(self, parties: [Party]) -> Bool {
  @ids.size >= 1 and (every id in @ids { 0 <= id < parties.size }) and every at in 1..@ids.size {
    any holding in parties[@ids[at - 1]].holdings { holding.holder == @ids[at] }
  }
}
