// The proof that a structure has every stake, and keeps its tightened shares.
part of structure

// Whether each of the company's first `count` holdings is among its holder's stakes.
spec fn has_stakes_in(stakes: [List<Stake>], company: PartyId, party: Party, count: Int) -> Bool {
  every position in 0..min(count, party.holdings.size) {
    holder = party.holdings[position].holder
    0 <= holder < stakes.size
      and any stake in stakes[holder] { stake.company == company and stake.position == position }
  }
}

proof fn stakes_change_no_share(was: Party, now: Party) {
  require now.holdings == was.holdings, now.conflict == was.conflict
  claim if was.is_tightened() { now.is_tightened() }
  claim if was.knows_of_conflict() { now.knows_of_conflict() }
}
