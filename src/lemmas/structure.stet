// The proof that a structure has every stake, and keeps its tightened shares.
part of structure

// Whether each of the company's first `count` holdings is among its holder's stakes.
spec fn has_stakes_in(stakes: [List<Stake>], company: PartyId, party: Party, count: Int) -> Bool {
  every position in 0..min(count, party.holdings.size) {
    holder = party.holdings[position].holder
    0 <= holder < stakes.size
      and any stake in stakes[holder] { stake.company == company and stake.position == position }
  }
}

proof fn same_shares(was: Party, now: Party) {
  require now.holdings.size == was.holdings.size, now.conflict == was.conflict
  require now.total == was.total
  require every at, holding in now.holdings {
    holding.declared == was.holdings[at].declared and holding.share == was.holdings[at].share
  }

  claim if was.is_ready() { now.is_ready() }
  claim if was.knows_of_conflict() { now.knows_of_conflict() }
}

proof fn chain_stays_within(ids: Set<PartyId>, parties: [Party], chain: Chain) {
  require every id, party in parties {
    if ids.has(id) {
      every holding in party.holdings { ids.has(holding.holder) }
    }
  }

  require chain.is_of_holders(parties), ids.has(chain.ids[0])
  claim every at in 0..chain.ids.size { ids.has(chain.ids[at]) }
}
