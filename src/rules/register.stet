// What the claims about a register mean. None of this is built into the program.
part of register

// ## It follows the rows

pub spec fn keys_of(parties: [Party]) -> [Text] { parties.map(party => party.name.key) }

// The register says what the rows do about every company, and no more.
pub spec fn Register.follows(self, rows: [Declaration]) -> Bool {
  all_follow(@parties, rows) and has_each_company(@parties, rows)
}

pub spec fn all_follow(parties: [Party], rows: [Declaration]) -> Bool {
  has_no_repeats(keys_of(parties)) and every party in parties {
    follow_rows(party.holdings, party.name.key, rows, keys_of(parties))
  }
}

spec fn has_each_company(parties: [Party], rows: [Declaration]) -> Bool {
  every row in rows { keys_of(parties).has(row.company.key) }
}

// A company has one holding for each of its rows. Unless a row is for the unlisted holders, it also
// has one of any size for them. `keys` has each party's key.
pub spec fn follow_rows(
  holdings: [Holding],
  company: Text,
  rows: [Declaration],
  keys: [Text],
) -> Bool {
  opaque
  holdings.is_empty() == (every row in rows { row.company.key != company })
    and (holdings.is_empty() or any holding in holdings { is_unlisted(holding, keys) })
    and has_each_holder_once(holdings)
    and has_each_row(holdings, company, rows, keys)
    and every holding in holdings {
      (is_unlisted(holding, keys) and holding.declared.is_unknown())
        or any row in rows { row.company.key == company and is_from(holding, row, keys) }
    }
}

spec fn has_each_row(
  holdings: [Holding],
  company: Text,
  rows: [Declaration],
  keys: [Text],
) -> Bool {
  every row in rows {
    row.company.key != company or any holding in holdings { is_from(holding, row, keys) }
  }
}

spec fn is_from(holding: Holding, row: Declaration, keys: [Text]) -> Bool {
  0 <= holding.holder < keys.size
    and keys[holding.holder] == row.owner.key
    and holding.declared == row.share
}

spec fn is_unlisted(holding: Holding, keys: [Text]) -> Bool {
  0 <= holding.holder < keys.size and keys[holding.holder] == names.others
}

spec fn has_each_holder_once(holdings: [Holding]) -> Bool {
  every later in 0..holdings.size {
    every at in 0..later { holdings[at].holder != holdings[later].holder }
  }
}

pub spec fn has_no_repeats(keys: [Text]) -> Bool {
  every later in 0..keys.size {
    every at in 0..later { keys[at] != keys[later] }
  }
}

// ## It has every conflict and circle

// Every circle and every conflict has been found.
pub spec fn are_all_problems(circles: [List<PartyId>], parties: [Party]) -> Bool {
  has_all_circles(circles, parties)
    and every party in parties { not party.is_company() or party.knows_of_conflict() }
}

pub spec fn Register.has_all_problems(self) -> Bool { are_all_problems(@circles, @parties) }

// ## It has all the alike names

// Any two alike names, in whichever rows and columns, are together in some group.
pub spec fn Register.has_all_alike(self, rows: [Declaration]) -> Bool {
  opaque
  every row in rows {
    every other in rows {
      are_grouped_if_alike(@alike, keys_of(@parties), row.owner, other.owner)
        and are_grouped_if_alike(@alike, keys_of(@parties), row.owner, other.company)
        and are_grouped_if_alike(@alike, keys_of(@parties), row.company, other.company)
    }
  }
}

// The party is in a group of alike ones, or a chain of rows leads from it to a company that is.
pub spec fn Register.is_behind_alike_name(self, key: Text) -> Bool {
  opaque
  any chain: Chain {
    chain.is_of_holders(@parties)
      and (any group in @alike { group.has(chain.ids[0]) })
      and @parties[chain.ids[chain.ids.size - 1]].name.key == key
  }
}
