// The web of holdings above one company, with each company's shares tightened, and the register of
// the whole file that it was taken from.
part rules/structure, lemmas/structure, lemmas/rows

import graph { Graph }
import ./circles { Chain, find_circles, has_all_circles, holders_graph }
import ./declarations { Declaration }
import ./names { Name, are_grouped_if_alike, has_key, id_of, is_in_key_order }
import ./party { Holding, Party, PartyId, Stake }
import ./range { Range }
import ./tighten

// Every party in the file, in order of name. What's for review is found here, since it doesn't
// depend on which company is asked about.
pub data Register {
  parties: List<Party>,
  circles: List<List<PartyId>>,  // Each is a group of companies that hold one another.
  alike: List<List<PartyId>>,  // Each is a group of parties whose names say that they may be one.
  read_as_one: List<List<Text>>,  // Each has spellings of one party that differ in their words.
}

pub data Structure {
  // The company that was asked about is last. It and each company with a stake in it come after
  // their holders, except for one that holds none, or whose holding closes a circle.
  parties: List<Party>,
  circles: List<List<PartyId>>,  // These are the circles among those parties.
  unconnected: List<Name>,       // These companies have declarations, but no stake in the last one.
  register: Frozen<Register>,
}

pub fn Structure.target(self) -> PartyId { @parties.size - 1 }

pub fn Structure.holding(self, stake: Stake) -> read Holding {
  @parties[stake.company].holdings[stake.position]
}

pub fn Register.needs_review(self) -> Bool {
  claim result
    == (@circles.size > 0
      or @alike.size > 0
      or any party in @parties { party.conflict is not none })

  // The harm: a file that passes has no circle, and each of its companies can really be split.
  claim if @has_all_problems() and not result {
    every chain: Chain { not chain.is_circle(@parties) }
  }

  claim if @has_all_problems() and not result {
    every party in @parties {
      if party.is_company() and every holding in party.holdings { holding.declared.is_possible() } {
        tighten.can_total_whole(party.declared())
      }
    }
  }

  not @circles.is_empty()
    or not @alike.is_empty()
    or @parties.any(party => party.conflict is not none)
}

// The keys of the alike parties, and of each party that a chain of rows leads from to one of them.
// A row of "none" counts too.
pub fn Register.behind_alike_names(self) -> Set<Text> {
  claim every key: Text {
    if @is_behind_alike_name(key) { result.has(key) }
  }

  starts = @alike.flat_map(group => group)
  behind = graph.reachable(starts, id => @parties[id].holdings.map(holding => holding.holder))
  prove every chain: Chain {
    if chain.is_of_holders(@parties) and behind.has(chain.ids[0]) {
      behind.has(chain.ids[chain.ids.size - 1])
    }
  } by {
    chain_stays_within(behind, @parties, chain)
  }

  Set.of(behind.keys().map(id => @parties[id].name.key))
}

// Returns none if nobody is declared to hold `target`.
pub fn build(rows: [Declaration], target: Name) -> Structure? {
  proved require declarations.are_distinct(rows)
  claim (result is none) == every row in rows { row.company.key != target.key }
  claim if result is some(web) { web.follows(rows, target) }
  claim if result is some(web) { web.is_ready() and web.has_all_problems() }
  claim if result is some(web) {
    web.register.follows(rows)
      and web.register.has_all_problems()
      and web.register.has_all_alike(rows)
  }

  register = Frozen.of(Register(rows))
  everyone = register.parties
  start = try everyone.find_where(party => party.name.key == target.key and party.is_company())
  order = holders_first(everyone, start)
  new_ids = positions_in(order, start)

  parties = order.map(old_id => renumbered(everyone[old_id], new_ids))
  proof renumbering_follows(everyone, parties, order, new_ids, rows)

  var unconnected = List<Name>()
  for old_id, party in everyone {
    if party.is_company() and not new_ids.has(old_id) { unconnected.push(party.name) }
  }

  linked = with_stakes(parties)
  prove every id, party in linked {
    not party.is_company() or (party.is_ready() and party.knows_of_conflict())
  } by {
    same_shares(everyone[order[id]], party)
  }

  proof still_follows(parties, linked, rows)
  Structure { circles: find_circles(linked), parties: linked, unconnected, register }
}

fn Register.new(rows: [Declaration]) -> Register {
  proved require declarations.are_distinct(rows)
  claim result.follows(rows) and result.has_all_problems() and result.has_all_alike(rows)
  claim every party in result.parties { not party.is_company() or party.is_ready() }

  written = rows.flat_map(row => [row.owner, row.company])
  sorted_names = names.one_for_each_party(written)
  var parties = parties_by_name(sorted_names, rows)
  spec as_declared = parties
  for id in 0..parties.size {
    // Tightening changes nothing that was declared.
    invariant every at, party in parties { is_declared_as(party, as_declared[at]) }
    invariant every done in 0..id {
      not parties[done].is_company()
        or (parties[done].is_ready() and parties[done].knows_of_conflict())
    }

    if parties[id].is_company() { parties[id].tighten_shares() }
  }

  proof still_follows(as_declared, parties, rows)
  Register {
    circles: find_circles(parties),
    alike: names.find_alike(sorted_names, written),
    read_as_one: names.find_read_as_one(written),
    parties,
  }
}

// The parties that rows lead to from `start`. Those that only a row of "none" leads to come first,
// so that such a row can't put a company ahead of a real holder.
fn holders_first(parties: [Party], start: PartyId) -> List<u32> {
  rows = Graph.of(parties, (edges, party) => edges.add_all(party.holdings.map(each => each.holder)))

  // allow(slow-guard): there is only one start to check.
  (named, holding) = (rows.postorder([start]), holders_graph(parties).postorder([start]))
  with_a_stake = Set.of(holding)
  named.filter(id => not with_a_stake.has(id)) + holding
}

// The library doesn't prove that an order has each party once and ends at the start, so this
// checks.
fn positions_in(order: [u32], start: Int) -> Map<Int, PartyId> {
  claim order.size > 0 and order[order.size - 1] == start
  claim are_positions(result, order)

  var positions = Map<Int, PartyId>()
  for position, old_id in order {
    if positions.put(old_id, position) is not none { panic("an order has each party once") }
  }

  if order.is_empty() or order[order.size - 1] != start { panic("an order ends at its start") }
  positions
}

fn renumbered(party: Party, new_ids: Map<Int, PartyId>) -> Party {
  claim result.name == party.name
    and result.total == party.total
    and result.conflict == party.conflict
  claim are_renumbered(result.holdings, party.holdings, new_ids)

  holdings = party.holdings.map(holding => {
    Holding { ..holding, holder: new_ids.get(holding.holder) else panic("a holder is reached") }
  })

  Party { name: party.name, holdings, total: party.total, conflict: party.conflict }
}

fn with_stakes(parties: [Party]) -> List<Party> {
  claim has_all_stakes(result) and has_only_stakes(result) and result.size == parties.size
  claim every id, party in result { party == Party { ..parties[id], stakes: party.stakes } }

  stakes = stakes_by_holder(parties)
  List.filled_by(parties.size, id => Party { ..parties[id], stakes: stakes[id] })
}

fn stakes_by_holder(parties: [Party]) -> List<List<Stake>> {
  claim result.size == parties.size
  claim every company, party in parties {
    has_stakes_in(result, company, party, party.holdings.size)
  }

  claim every holder, listed in result {
    every stake in listed { stake.is_held_by(parties, holder) }
  }

  var stakes = List.filled(parties.size, List<Stake>())
  for company, party in parties {
    // The holdings of the companies so far are all listed.
    invariant every done in 0..company {
      has_stakes_in(stakes, done, parties[done], parties[done].holdings.size)
    }

    for position, holding in party.holdings {
      stakes[holding.holder].push(Stake { company, position })
    }
  }

  stakes
}

// Parties and their holdings are sorted by name, so that the order of the rows changes nothing.
fn parties_by_name(sorted_names: [Name], rows: [Declaration]) -> List<Party> {
  proved require declarations.are_distinct(rows)
  proved require is_in_key_order(sorted_names) and has_key(sorted_names, names.others)
  proved require every row in rows {
    has_key(sorted_names, row.owner.key) and has_key(sorted_names, row.company.key)
  }

  claim all_follow(result, rows) and has_each_company(result, rows)
  claim keys_of(result) == sorted_names.map(name => name.key)

  spec keys = sorted_names.map(name => name.key)
  var listed = List.filled(sorted_names.size, List<Holding>())
  for done, row in rows {
    invariant every id, holdings in listed { are_just_rows(holdings, keys[id], rows[..done], keys) }

    holding = Holding {
      holder: id_of(sorted_names, row.owner.key),
      wording: row.wording,
      declared: row.share,
      share: row.share,
    }

    company = id_of(sorted_names, row.company.key)
    proof one_more_row(listed[company], holding, rows, done, keys)
    prove every id, holdings in listed {
      if id != company { are_just_rows(holdings, keys[id], rows[..done + 1], keys) }
    } by {
      another_companys_row(holdings, keys[id], rows, done, keys)
    }

    listed[company].push(holding)
  }

  others = id_of(sorted_names, names.others)
  parties = List.filled_by(sorted_names.size, id => Party {
    name: sorted_names[id],
    holdings: completed(listed[id], others),
  })

  prove keys_of(parties) == keys and rows[..rows.size] == rows
  prove every id, party in parties { follow_rows(party.holdings, keys[id], rows, keys) } by {
    completed_follows(party.holdings, listed[id], others, keys[id], rows, keys)
  }

  parties
}

// A company's holdings in order, with the unlisted holders last whether or not a row mentions them.
fn completed(listed: [Holding], others: PartyId) -> List<Holding> {
  claim is_completion(result, listed, others)

  var holdings = copy listed
  if not listed.is_empty() and not listed.any(holding => holding.holder == others) {
    any_share = range.unknown()
    holdings.push(Holding { holder: others, wording: none, declared: any_share, share: any_share })
  }

  holdings.sort_by(holding => (holding.holder == others, holding.holder))
  holdings
}
