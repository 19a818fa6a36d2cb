// The proof that a structure has every stake, and still follows its rows once it's renumbered.
part of structure

// Whether each of the company's first `count` holdings is among its holder's stakes.
spec fn has_stakes_in(stakes: [List<Stake>], company: PartyId, party: Party, count: Int) -> Bool {
  every position in 0..min(count, party.holdings.size) {
    holder = party.holdings[position].holder
    0 <= holder < stakes.size
      and any stake in stakes[holder] { stake.company == company and stake.position == position }
  }
}

proof fn same_shares(was: Party, now: Party) {
  require now.holdings.size == was.holdings.size, now.conflict == was.conflict
  require now.total == was.total
  require every at, holding in now.holdings {
    holding.declared == was.holdings[at].declared and holding.share == was.holdings[at].share
  }

  claim if was.is_ready() { now.is_ready() }
  claim if was.knows_of_conflict() { now.knows_of_conflict() }
}

spec fn are_positions(positions: Map<Int, PartyId>, order: [u32]) -> Bool {
  (every old_id, at in positions { 0 <= at < order.size and order[at] == old_id })
    and every at, old_id in order { positions.get(old_id) == at }
}

spec fn are_renumbered(now: [Holding], was: [Holding], new_ids: Map<Int, PartyId>) -> Bool {
  now.size == was.size and every at, holding in now {
    new_ids.get(was[at].holder) == holding.holder
      and holding.declared == was[at].declared
      and holding.share == was[at].share
  }
}

// Holdings follow the rows under any numbering that keeps each holder's key.
proof fn same_keys_follow(
  was: [Holding],
  old_keys: [Text],
  now: [Holding],
  keys: [Text],
  company: Text,
  rows: [Declaration],
) {
  require follow_rows(was, company, rows, old_keys), has_no_repeats(old_keys), now.size == was.size
  require every at, holding in now {
    0 <= holding.holder < keys.size
      and 0 <= was[at].holder < old_keys.size
      and keys[holding.holder] == old_keys[was[at].holder]
      and holding.declared == was[at].declared
  }

  claim follow_rows(now, company, rows, keys)
}

proof fn renumbering_follows(
  everyone: [Party],
  parties: [Party],
  order: [u32],
  new_ids: Map<Int, PartyId>,
  rows: [Declaration],
) {
  require all_follow(everyone, rows), are_positions(new_ids, order), parties.size == order.size
  require every id, party in parties {
    order[id] < everyone.size
      and party.name == everyone[order[id]].name
      and are_renumbered(party.holdings, everyone[order[id]].holdings, new_ids)
  }

  claim all_follow(parties, rows)

  (old_keys, keys) = (keys_of(everyone), keys_of(parties))
  prove every id, party in parties { follow_rows(party.holdings, party.name.key, rows, keys) } by {
    was = everyone[order[id]].holdings
    same_keys_follow(was, old_keys, party.holdings, keys, party.name.key, rows)
  }
}
