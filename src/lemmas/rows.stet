// The proof that a structure follows its rows, through sorting and renumbering.
part of structure

// ## Gathering each company's rows

spec fn are_just_rows(
  holdings: [Holding],
  company: Text,
  rows: [Declaration],
  keys: [Text],
) -> Bool {
  opaque
  has_each_holder_once(holdings)
    and has_each_row(holdings, company, rows, keys)
    and every holding in holdings {
      any row in rows { row.company.key == company and is_from(holding, row, keys) }
    }
}

proof fn one_more_row(
  holdings: [Holding],
  next: Holding,
  rows: [Declaration],
  done: Int,
  keys: [Text],
) {
  require 0 <= done < rows.size, declarations.are_distinct(rows), is_from(next, rows[done], keys)
  require are_just_rows(holdings, rows[done].company.key, rows[..done], keys)
  claim are_just_rows(holdings + [next], rows[done].company.key, rows[..done + 1], keys)
}

proof fn another_companys_row(
  holdings: [Holding],
  company: Text,
  rows: [Declaration],
  done: Int,
  keys: [Text],
) {
  require 0 <= done < rows.size, rows[done].company.key != company
  require are_just_rows(holdings, company, rows[..done], keys)
  claim are_just_rows(holdings, company, rows[..done + 1], keys)
}

spec fn is_completion(holdings: [Holding], listed: [Holding], others: PartyId) -> Bool {
  holdings.is_empty() == listed.is_empty()
    and (holdings.is_empty() or any holding in holdings { holding.holder == others })
    and (if has_each_holder_once(listed) { has_each_holder_once(holdings) })
    and (every holding in listed { holdings.has(holding) })
    and every holding in holdings {
      listed.has(holding) or (holding.holder == others and holding.declared.is_unknown())
    }
}

proof fn completed_follows(
  holdings: [Holding],
  listed: [Holding],
  others: PartyId,
  company: Text,
  rows: [Declaration],
  keys: [Text],
) {
  require is_completion(holdings, listed, others), are_just_rows(listed, company, rows, keys)
  require 0 <= others < keys.size, keys[others] == names.others
  claim follow_rows(holdings, company, rows, keys)
}

// ## Renumbering

spec fn are_positions(positions: Map<Int, PartyId>, order: [u32]) -> Bool {
  (every old_id, at in positions { 0 <= at < order.size and order[at] == old_id })
    and every at, old_id in order { positions.get(old_id) == at }
}

spec fn are_renumbered(now: [Holding], was: [Holding], new_ids: Map<Int, PartyId>) -> Bool {
  now.size == was.size and every at, holding in now {
    new_ids.get(was[at].holder) == holding.holder
      and holding.declared == was[at].declared
      and holding.share == was[at].share
  }
}

// Holdings follow the rows under any numbering that keeps each holder's key.
proof fn same_keys_follow(
  was: [Holding],
  old_keys: [Text],
  now: [Holding],
  keys: [Text],
  company: Text,
  rows: [Declaration],
) {
  require follow_rows(was, company, rows, old_keys), has_no_repeats(old_keys), now.size == was.size
  require every at, holding in now {
    0 <= holding.holder < keys.size
      and 0 <= was[at].holder < old_keys.size
      and keys[holding.holder] == old_keys[was[at].holder]
      and holding.declared == was[at].declared
  }

  claim follow_rows(now, company, rows, keys)
}

proof fn renumbering_follows(
  everyone: [Party],
  parties: [Party],
  order: [u32],
  new_ids: Map<Int, PartyId>,
  rows: [Declaration],
) {
  require all_follow(everyone, rows), are_positions(new_ids, order), parties.size == order.size
  require every id, party in parties {
    order[id] < everyone.size
      and party.name == everyone[order[id]].name
      and are_renumbered(party.holdings, everyone[order[id]].holdings, new_ids)
  }

  claim all_follow(parties, rows)

  (old_keys, keys) = (keys_of(everyone), keys_of(parties))
  prove every id, party in parties { follow_rows(party.holdings, party.name.key, rows, keys) } by {
    was = everyone[order[id]].holdings
    same_keys_follow(was, old_keys, party.holdings, keys, party.name.key, rows)
  }
}

spec fn is_declared_as(party: Party, was: Party) -> Bool {
  party.name == was.name
    and party.holdings.size == was.holdings.size
    and every at, holding in party.holdings {
      holding.holder == was.holdings[at].holder and holding.declared == was.holdings[at].declared
    }
}

proof fn still_follows(was: [Party], now: [Party], rows: [Declaration]) {
  require all_follow(was, rows), now.size == was.size
  require every id, party in now { is_declared_as(party, was[id]) }
  claim all_follow(now, rows) and keys_of(now) == keys_of(was)

  keys = keys_of(now)
  prove keys == keys_of(was)
}
