// The part of the register that's above one company, in an order in which holdings can be followed.
part rules/structure, lemmas/structure

import graph { Graph }
import ./circles { find_circles, holders_graph }
import ./declarations { Declaration }
import ./names { Name }
import ./party { Holding, Party, PartyId, Stake }
import ./register {
  Register, all_follow, are_all_problems, follow_rows, has_no_repeats, keys_of, still_follows,
}

pub data Structure {
  // The company that was asked about is last. It and each company with a stake in it come after
  // their holders, except for one that holds none, or whose holding closes a circle.
  parties: List<Party>,
  circles: List<List<PartyId>>,  // These are the circles among those parties.
  unconnected: List<Name>,       // These companies have declarations, but no stake in the last one.
  register: Frozen<Register>,
}

pub fn Structure.target(self) -> PartyId { @parties.size - 1 }

pub fn Structure.holding(self, stake: Stake) -> read Holding {
  @parties[stake.company].holdings[stake.position]
}

// Returns none if nobody is declared to hold `target`.
pub fn build(rows: [Declaration], target: Name) -> Structure? {
  proved require declarations.are_distinct(rows)
  claim (result is none) == every row in rows { row.company.key != target.key }
  claim if result is some(web) { web.follows(rows, target) }
  claim if result is some(web) { web.is_ready() and web.has_all_problems() }
  claim if result is some(web) {
    web.register.follows(rows)
      and web.register.has_all_problems()
      and web.register.has_all_alike(rows)
  }

  register = Frozen.of(Register(rows))
  everyone = register.parties
  start = try everyone.find_where(party => party.name.key == target.key and party.is_company())
  order = holders_first(everyone, start)
  new_ids = positions_in(order, start)

  parties = order.map(old_id => renumbered(everyone[old_id], new_ids))
  proof renumbering_follows(everyone, parties, order, new_ids, rows)

  var unconnected = List<Name>()
  for old_id, party in everyone {
    if party.is_company() and not new_ids.has(old_id) { unconnected.push(party.name) }
  }

  linked = with_stakes(parties)
  prove every id, party in linked {
    not party.is_company() or (party.is_ready() and party.knows_of_conflict())
  } by {
    same_shares(everyone[order[id]], party)
  }

  proof still_follows(parties, linked, rows)
  Structure { circles: find_circles(linked), parties: linked, unconnected, register }
}

// The parties that rows lead to from `start`. Those that only a row of "none" leads to come first,
// so that such a row can't put a company ahead of a real holder.
fn holders_first(parties: [Party], start: PartyId) -> List<u32> {
  rows = Graph.of(parties, (edges, party) => edges.add_all(party.holdings.map(each => each.holder)))

  // allow(slow-guard): there is only one start to check.
  (named, holding) = (rows.postorder([start]), holders_graph(parties).postorder([start]))
  with_a_stake = Set.of(holding)
  named.filter(id => not with_a_stake.has(id)) + holding
}

// The library doesn't prove that an order has each party once and ends at the start, so this
// checks.
fn positions_in(order: [u32], start: Int) -> Map<Int, PartyId> {
  claim order.size > 0 and order[order.size - 1] == start
  claim are_positions(result, order)

  var positions = Map<Int, PartyId>()
  for position, old_id in order {
    if positions.put(old_id, position) is not none { panic("an order has each party once") }
  }

  if order.is_empty() or order[order.size - 1] != start { panic("an order ends at its start") }
  positions
}

fn renumbered(party: Party, new_ids: Map<Int, PartyId>) -> Party {
  claim result.name == party.name
    and result.total == party.total
    and result.conflict == party.conflict
  claim are_renumbered(result.holdings, party.holdings, new_ids)

  holdings = party.holdings.map(holding => {
    Holding { ..holding, holder: new_ids.get(holding.holder) else panic("a holder is reached") }
  })

  Party { name: party.name, holdings, total: party.total, conflict: party.conflict }
}

fn with_stakes(parties: [Party]) -> List<Party> {
  claim has_all_stakes(result) and has_only_stakes(result) and result.size == parties.size
  claim every id, party in result { party == Party { ..parties[id], stakes: party.stakes } }

  stakes = stakes_by_holder(parties)
  List.filled_by(parties.size, id => Party { ..parties[id], stakes: stakes[id] })
}

fn stakes_by_holder(parties: [Party]) -> List<List<Stake>> {
  claim result.size == parties.size
  claim every company, party in parties {
    has_stakes_in(result, company, party, party.holdings.size)
  }

  claim every holder, listed in result {
    every stake in listed { stake.is_held_by(parties, holder) }
  }

  var stakes = List.filled(parties.size, List<Stake>())
  for company, party in parties {
    // The holdings of the companies so far are all listed.
    invariant every done in 0..company {
      has_stakes_in(stakes, done, parties[done], parties[done].holdings.size)
    }

    for position, holding in party.holdings {
      stakes[holding.holder].push(Stake { company, position })
    }
  }

  stakes
}
