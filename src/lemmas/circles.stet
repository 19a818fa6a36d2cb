// The proof that every circle is found.
part of circles

// No holder's group is after the party's, and if one is the same, the party is listed with it.
spec fn is_grouped(
  circles: Map<u32, List<PartyId>>,
  groups: [u32],
  id: PartyId,
  party: Party,
) -> Bool {
  0 <= id < groups.size and every holding in party.holdings {
    party.rules_out(holding)
      or (0 <= holding.holder < groups.size
        and groups[holding.holder] <= groups[id]
        and if groups[holding.holder] == groups[id] {
          circles.get(groups[id]) is some(members) and members.has(id)
        })
  }
}

proof fn circle_is_in_one_group(
  circles: Map<u32, List<PartyId>>,
  groups: [u32],
  parties: [Party],
  chain: Chain,
) {
  require every id, party in parties { is_grouped(circles, groups, id, party) }
  require chain.is_circle(parties)
  claim any members in circles.values() {
    every id in chain.ids { members.has(id) }
  }

  // The group never rises along the chain, which ends where it began, so it never changes.
  (ids, last) = (chain.ids, chain.ids.size - 1)
  prove every at in 0..last { groups[ids[at + 1]] <= groups[ids[at]] }
  prove every at in 0..=last { groups[ids[at]] == groups[ids[0]] }

  prove every at in 0..last {
    circles.get(groups[ids[0]]) is some(members) and members.has(ids[at])
  }
}

proof fn every_circle_is_in_a_group(
  circles: Map<u32, List<PartyId>>,
  groups: [u32],
  parties: [Party],
) {
  require every id, party in parties { is_grouped(circles, groups, id, party) }
  claim has_all_circles(circles.values(), parties)

  prove every chain: Chain {
    if chain.is_circle(parties) {
      any members in circles.values() {
        every id in chain.ids { members.has(id) }
      }
    }
  } by {
    circle_is_in_one_group(circles, groups, parties, chain)
  }
}
