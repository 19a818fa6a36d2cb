// Gathers the rows of the whole file into parties, and finds what there is to review.
part rules/register, lemmas/register

import graph
import ./circles { Chain, find_circles, has_all_circles }
import ./declarations { Declaration }
import ./names { Name, are_grouped_if_alike, has_key, id_of, is_in_key_order }
import ./party { Holding, Party, PartyId }
import ./range
import ./tighten

// Every party in the file, in order of name. What's for review is found here, since it doesn't
// depend on which company is asked about.
pub data Register {
  parties: List<Party>,
  circles: List<List<PartyId>>,  // Each is a group of companies that hold one another.
  alike: List<List<PartyId>>,  // Each is a group of parties whose names say that they may be one.
  read_as_one: List<List<Text>>,  // Each has spellings of one party that differ in their words.
}

pub fn Register.new(rows: [Declaration]) -> Register {
  proved require declarations.are_distinct(rows)
  claim result.follows(rows) and result.has_all_problems() and result.has_all_alike(rows)
  claim every party in result.parties { not party.is_company() or party.is_ready() }

  written = rows.flat_map(row => [row.owner, row.company])
  sorted_names = names.one_for_each_party(written)
  var parties = parties_by_name(sorted_names, rows)
  spec as_declared = parties
  for id in 0..parties.size {
    // Tightening changes nothing that was declared.
    invariant every at, party in parties { is_declared_as(party, as_declared[at]) }
    invariant every done in 0..id {
      not parties[done].is_company()
        or (parties[done].is_ready() and parties[done].knows_of_conflict())
    }

    if parties[id].is_company() { parties[id].tighten_shares() }
  }

  proof still_follows(as_declared, parties, rows)
  Register {
    circles: find_circles(parties),
    alike: names.find_alike(sorted_names, written),
    read_as_one: names.find_read_as_one(written),
    parties,
  }
}

// Parties and their holdings are sorted by name, so that the order of the rows changes nothing.
fn parties_by_name(sorted_names: [Name], rows: [Declaration]) -> List<Party> {
  proved require declarations.are_distinct(rows)
  proved require is_in_key_order(sorted_names) and has_key(sorted_names, names.others)
  proved require every row in rows {
    has_key(sorted_names, row.owner.key) and has_key(sorted_names, row.company.key)
  }

  claim all_follow(result, rows) and has_each_company(result, rows)
  claim keys_of(result) == sorted_names.map(name => name.key)

  spec keys = sorted_names.map(name => name.key)
  var listed = List.filled(sorted_names.size, List<Holding>())
  for done, row in rows {
    invariant every id, holdings in listed { are_just_rows(holdings, keys[id], rows[..done], keys) }

    holding = Holding {
      holder: id_of(sorted_names, row.owner.key),
      wording: row.wording,
      declared: row.share,
      share: row.share,
    }

    company = id_of(sorted_names, row.company.key)
    proof one_more_row(listed[company], holding, rows, done, keys)
    prove every id, holdings in listed {
      if id != company { are_just_rows(holdings, keys[id], rows[..done + 1], keys) }
    } by {
      another_companys_row(holdings, keys[id], rows, done, keys)
    }

    listed[company].push(holding)
  }

  others = id_of(sorted_names, names.others)
  parties = List.filled_by(sorted_names.size, id => Party {
    name: sorted_names[id],
    holdings: completed(listed[id], others),
  })

  prove keys_of(parties) == keys and rows[..rows.size] == rows
  prove every id, party in parties { follow_rows(party.holdings, keys[id], rows, keys) } by {
    completed_follows(party.holdings, listed[id], others, keys[id], rows, keys)
  }

  parties
}

// A company's holdings in order, with the unlisted holders last whether or not a row mentions them.
fn completed(listed: [Holding], others: PartyId) -> List<Holding> {
  claim is_completion(result, listed, others)

  var holdings = copy listed
  if not listed.is_empty() and not listed.any(holding => holding.holder == others) {
    any_share = range.unknown()
    holdings.push(Holding { holder: others, wording: none, declared: any_share, share: any_share })
  }

  holdings.sort_by(holding => (holding.holder == others, holding.holder))
  holdings
}

pub fn Register.needs_review(self) -> Bool {
  claim result
    == (@circles.size > 0
      or @alike.size > 0
      or any party in @parties { party.conflict is not none })

  // The harm: a file that passes has no circle, and each of its companies can really be split.
  claim if @has_all_problems() and not result {
    every chain: Chain { not chain.is_circle(@parties) }
  }

  claim if @has_all_problems() and not result {
    every party in @parties {
      if party.is_company() and every holding in party.holdings { holding.declared.is_possible() } {
        tighten.can_total_whole(party.declared())
      }
    }
  }

  not @circles.is_empty()
    or not @alike.is_empty()
    or @parties.any(party => party.conflict is not none)
}

// The keys of the alike parties, and of each party that a chain of rows leads from to one of them.
// A row of "none" counts too.
pub fn Register.behind_alike_names(self) -> Set<Text> {
  claim every key: Text {
    if @is_behind_alike_name(key) { result.has(key) }
  }

  starts = @alike.flat_map(group => group)
  behind = graph.reachable(starts, id => @parties[id].holdings.map(holding => holding.holder))
  prove every chain: Chain {
    if chain.is_of_holders(@parties) and behind.has(chain.ids[0]) {
      behind.has(chain.ids[chain.ids.size - 1])
    }
  } by {
    chain_stays_within(behind, @parties, chain)
  }

  Set.of(behind.keys().map(id => @parties[id].name.key))
}
