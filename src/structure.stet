// The web of holdings above one company, with each company's shares tightened.
part lemmas/structure

import graph { Graph }
import ./declarations { Declaration, Name }
import ./range { Range }
import ./tighten { Conflict, Split }

// A party's position in its Structure.
pub type PartyId = Int

pub data Holding {
  holder: PartyId,
  wording: Text?,  // This is none for unlisted holders that no row mentions.
  declared: Range,
  share: Range,  // This is the declared range, tightened.
}

// Where to find a holding.
pub data Stake { company: PartyId, position: Int }

pub data Party {
  name: Name,
  holdings: List<Holding> = [],  // Who holds this party. A company's always cover the whole of it.
  conflict: Conflict? = none,
  stakes: List<Stake> = [],  // What this party holds.
}

pub data Structure {
  // A company comes after its holders, except for one whose holding closes a circle. So the
  // company that was asked about is last.
  parties: List<Party>,
  circles: List<List<PartyId>>,  // Each is a group of companies that hold one another.
  unconnected: List<Name>,       // These companies have declarations, but no stake in the last one.
}

pub fn Party.is_company(self) -> Bool { not @holdings.is_empty() }

pub spec fn Party.declared(self) -> [Range] { @holdings.map(holding => holding.declared) }

pub spec fn Party.shares(self) -> [Range] { @holdings.map(holding => holding.share) }

// Whether the company could really be split this way. If its declarations conflict, any split could
// be the real one.
pub spec fn Party.may_have(self, split: Split) -> Bool {
  split.is_whole()
    and split.held.size == @holdings.size
    and (@conflict is not none or split.fits(@declared()))
}

// The shares rule out no split that could be the real one.
pub spec fn Party.is_tightened(self) -> Bool {
  opaque
  every split: Split {
    if @may_have(split) { split.fits(@shares()) }
  }
}

// There's a conflict exactly if no split fits the declarations.
pub spec fn Party.knows_of_conflict(self) -> Bool {
  opaque
  if every holding in @holdings { holding.declared.is_possible() } {
    (@conflict is none) == tighten.can_total_whole(@declared())
  }
}

// Every holding is among its holder's stakes.
pub spec fn has_all_stakes(parties: [Party]) -> Bool {
  opaque
  every company, party in parties {
    every position, holding in party.holdings {
      0 <= holding.holder < parties.size and any stake in parties[holding.holder].stakes {
        stake.company == company and stake.position == position
      }
    }
  }
}

// Each party in a chain is a holder of the one before it.
pub spec data Chain { ids: [PartyId] }

pub spec fn Chain.is_circle(self, parties: [Party]) -> Bool {
  @ids.size >= 2 and @ids[0] == @ids[@ids.size - 1] and every at in 0..@ids.size - 1 {
    0 <= @ids[at] < parties.size
      and any holding in parties[@ids[at]].holdings { holding.holder == @ids[at + 1] }
  }
}

pub spec fn has_all_circles(groups: [List<PartyId>], parties: [Party]) -> Bool {
  opaque
  every chain: Chain {
    if chain.is_circle(parties) {
      any group in groups {
        every id in chain.ids { group.has(id) }
      }
    }
  }
}

// Every circle and every conflict has been found.
pub spec fn Structure.has_all_problems(self) -> Bool {
  has_all_circles(@circles, @parties)
    and every party in @parties { not party.is_company() or party.knows_of_conflict() }
}

// What following the holdings relies on.
pub spec fn Structure.is_ready(self) -> Bool {
  has_all_stakes(@parties)
    and every party in @parties { not party.is_company() or party.is_tightened() }
}

pub fn Structure.target(self) -> PartyId { @parties.size - 1 }

pub fn Structure.holding(self, stake: Stake) -> read Holding {
  @parties[stake.company].holdings[stake.position]
}

pub fn Structure.needs_review(self) -> Bool {
  claim result == (@circles.size > 0 or any party in @parties { party.conflict is not none })

  // The harm: a web that passes has no circle, and each of its companies can really be split.
  claim if @has_all_problems() and not result {
    every chain: Chain { not chain.is_circle(@parties) }
  }

  claim if @has_all_problems() and not result {
    every party in @parties {
      if party.is_company() and every holding in party.holdings { holding.declared.is_possible() } {
        tighten.can_total_whole(party.declared())
      }
    }
  }

  not @circles.is_empty() or @parties.any(party => party.conflict is not none)
}

// Returns none if nobody is declared to hold `target`.
pub fn build(rows: [Declaration], target: Name) -> Structure? {
  claim if result is some(web) { web.is_ready() and web.has_all_problems() }

  everyone = parties_by_name(rows)
  start = try everyone.find_where(party => party.name.key == target.key and party.is_company())

  // allow(slow-guard): there is only one start to check.
  order = holders_graph(everyone).postorder([start])

  var new_ids = Map<Int, PartyId>()
  for id, old_id in order { new_ids[old_id] = id }

  var parties = order.map(old_id => everyone[old_id].renumbered(new_ids))
  for id in 0..parties.size {
    invariant every done in 0..id {
      not parties[done].is_company()
        or (parties[done].is_tightened() and parties[done].knows_of_conflict())
    }

    if parties[id].is_company() { parties[id].tighten_shares() }
  }

  var unconnected = List<Name>()
  for old_id, party in everyone {
    if party.is_company() and not new_ids.has(old_id) { unconnected.push(party.name) }
  }

  linked = with_stakes(parties)
  prove every id, party in linked {
    not party.is_company() or (party.is_tightened() and party.knows_of_conflict())
  } by {
    stakes_change_no_share(parties[id], party)
  }

  Structure { circles: find_circles(linked), parties: linked, unconnected }
}

fn Party.renumbered(self, new_ids: Map<Int, PartyId>) -> Party {
  holdings = @holdings.map(holding => {
    Holding { ..holding, holder: new_ids.get(holding.holder) else panic("a holder is reached") }
  })

  Party { name: @name, holdings }
}

fn with_stakes(parties: [Party]) -> List<Party> {
  claim has_all_stakes(result) and result.size == parties.size
  claim every id, party in result { party == Party { ..parties[id], stakes: party.stakes } }

  stakes = stakes_by_holder(parties)
  List.filled_by(parties.size, id => Party { ..parties[id], stakes: stakes[id] })
}

fn stakes_by_holder(parties: [Party]) -> List<List<Stake>> {
  claim result.size == parties.size
  claim every company, party in parties {
    has_stakes_in(result, company, party, party.holdings.size)
  }

  var stakes = List.filled(parties.size, List<Stake>())
  for company, party in parties {
    invariant stakes.size == parties.size
    invariant every done in 0..company {
      has_stakes_in(stakes, done, parties[done], parties[done].holdings.size)
    }

    for position, holding in party.holdings {
      invariant stakes.size == parties.size and has_stakes_in(stakes, company, party, position)
      invariant every done in 0..company {
        has_stakes_in(stakes, done, parties[done], parties[done].holdings.size)
      }

      stakes[holding.holder].push(Stake { company, position })
    }
  }

  stakes
}

// Parties and their holdings are sorted by name, so that the order of the rows changes nothing.
fn parties_by_name(rows: [Declaration]) -> List<Party> {
  var names: List<Name> = [Name(declarations.others)]
  for row in rows { names.extend([row.owner, row.company]) }
  names.sort_by(name => name.key[..])
  names.dedup_by(name => name.key[..])

  var parties = names.map(name => Party { name })
  for row in rows {
    holding = Holding {
      holder: id_of(names, row.owner.key),
      wording: row.wording,
      declared: row.share,
      share: row.share,
    }

    parties[id_of(names, row.company.key)].holdings.push(holding)
  }

  others = id_of(names, declarations.others)
  for edit party in parties {
    if party.is_company() and not party.holdings.any(holding => holding.holder == others) {
      any_share = range.unknown()
      party.holdings.push(Holding {
        holder: others,
        wording: none,
        declared: any_share,
        share: any_share,
      })
    }

    party.holdings.sort_by(holding => (holding.holder == others, holding.holder))
  }

  parties
}

fn id_of(sorted_names: [Name], key: Str) -> PartyId {
  sorted_names.partition_point(name => name.key < key)
}

fn holders_graph(parties: [Party]) -> Graph {
  Graph.of(parties, (edges, party) => edges.add_all(party.holdings.map(holding => holding.holder)))
}

fn find_circles(parties: [Party]) -> List<List<PartyId>> {
  claim has_all_circles(result, parties)

  groups = holders_graph(parties).strongly_connected_components().labels
  var circles = Map<u32, List<PartyId>>()
  for id, party in parties {
    invariant every done in 0..id { is_grouped(circles, groups, done, parties[done]) }

    // The library's groups aren't proved, so this checks that no circle can pass through two.
    if party.holdings.any(holding => groups[holding.holder] > groups[id]) {
      panic("a holder's group doesn't come after its company's")
    }

    if party.holdings.any(holding => groups[holding.holder] == groups[id]) {
      circles.get_or_insert(groups[id], []).push(id)
    }
  }

  proof every_circle_is_in_a_group(circles, groups, parties)
  circles.values()
}

pub fn Party.tighten_shares(edit self) {
  claim @is_tightened() and @knows_of_conflict()

  // Nothing that was declared is changed.
  claim @name == old @name and @stakes == old @stakes and @holdings.size == old @holdings.size
  claim every position, holding in @holdings {
    holding == Holding { ..(old @holdings)[position], share: holding.share }
  }

  declared = @holdings.map(holding => holding.declared)
  var shares = List<Range>()
  match tighten.tighten(declared) {
    :tightened(tightened) => (@conflict, shares) = (none, tightened)

    // Any of the declarations could be the wrong one, so none of them is relied on.
    :conflict(conflict) => (@conflict, shares) = (conflict, declared.map(_ => range.unknown()))
  }

  for position, share in shares { @holdings[position].share = share }
  prove @declared() == declared and @shares() == shares
  prove every split: Split {
    if @may_have(split) { split.fits(shares) }
  } by {
    tighten.none_exceeds_whole(split)
  }
}
