// The proof that a register follows its rows, and marks all who are behind an alike name.
part of register

// ## Gathering each company's rows

spec fn are_just_rows(
  holdings: [Holding],
  company: Text,
  rows: [Declaration],
  keys: [Text],
) -> Bool {
  opaque
  has_each_holder_once(holdings)
    and has_each_row(holdings, company, rows, keys)
    and every holding in holdings {
      any row in rows { row.company.key == company and is_from(holding, row, keys) }
    }
}

proof fn one_more_row(
  holdings: [Holding],
  next: Holding,
  rows: [Declaration],
  done: Int,
  keys: [Text],
) {
  require 0 <= done < rows.size, declarations.are_distinct(rows), is_from(next, rows[done], keys)
  require are_just_rows(holdings, rows[done].company.key, rows[..done], keys)
  claim are_just_rows(holdings + [next], rows[done].company.key, rows[..done + 1], keys)
}

proof fn another_companys_row(
  holdings: [Holding],
  company: Text,
  rows: [Declaration],
  done: Int,
  keys: [Text],
) {
  require 0 <= done < rows.size, rows[done].company.key != company
  require are_just_rows(holdings, company, rows[..done], keys)
  claim are_just_rows(holdings, company, rows[..done + 1], keys)
}

spec fn is_completion(holdings: [Holding], listed: [Holding], others: PartyId) -> Bool {
  holdings.is_empty() == listed.is_empty()
    and (holdings.is_empty() or any holding in holdings { holding.holder == others })
    and (if has_each_holder_once(listed) { has_each_holder_once(holdings) })
    and (every holding in listed { holdings.has(holding) })
    and every holding in holdings {
      listed.has(holding) or (holding.holder == others and holding.declared.is_unknown())
    }
}

proof fn completed_follows(
  holdings: [Holding],
  listed: [Holding],
  others: PartyId,
  company: Text,
  rows: [Declaration],
  keys: [Text],
) {
  require is_completion(holdings, listed, others), are_just_rows(listed, company, rows, keys)
  require 0 <= others < keys.size, keys[others] == names.others
  claim follow_rows(holdings, company, rows, keys)
}

// ## Changing only what wasn't declared

pub spec fn is_declared_as(party: Party, was: Party) -> Bool {
  party.name == was.name
    and party.holdings.size == was.holdings.size
    and every at, holding in party.holdings {
      holding.holder == was.holdings[at].holder and holding.declared == was.holdings[at].declared
    }
}

pub proof fn still_follows(was: [Party], now: [Party], rows: [Declaration]) {
  require all_follow(was, rows), now.size == was.size
  require every id, party in now { is_declared_as(party, was[id]) }
  claim all_follow(now, rows) and keys_of(now) == keys_of(was)

  keys = keys_of(now)
  prove keys == keys_of(was)
}

// ## Following the rows from an alike name

proof fn chain_stays_within(ids: Set<PartyId>, parties: [Party], chain: Chain) {
  require every id, party in parties {
    if ids.has(id) {
      every holding in party.holdings { ids.has(holding.holder) }
    }
  }

  require chain.is_of_holders(parties), ids.has(chain.ids[0])
  claim every at in 0..chain.ids.size { ids.has(chain.ids[at]) }
}
