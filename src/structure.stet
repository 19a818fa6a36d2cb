// The web of holdings above one company, with each company's shares tightened.
part lemmas/structure

import graph { Graph }
import ./declarations { Declaration, Name }
import ./range { Range }
import ./tighten { Conflict, Split }

// A party's position in its Structure.
pub type PartyId = Int

pub data Holding {
  holder: PartyId,
  wording: Text?,  // This is none for unlisted holders that no row mentions.
  declared: Range,
  share: Range,  // This is the declared range, tightened.
}

// Where to find a holding.
pub data Stake { company: PartyId, position: Int }

pub data Party {
  name: Name,
  holdings: List<Holding> = [],  // Who holds this party. A company's always cover the whole of it.
  conflict: Conflict? = none,
  stakes: List<Stake> = [],  // What this party holds.
}

pub data Structure {
  // A company comes after its holders, except for one whose holding closes a circle. So the
  // company that was asked about is last.
  parties: List<Party>,
  circles: List<List<PartyId>>,  // Each is a group of companies that hold one another.
  unconnected: List<Name>,       // These companies have declarations, but no stake in the last one.
}

pub fn Party.is_company(self) -> Bool { not @holdings.is_empty() }

pub spec fn Party.declared(self) -> [Range] { @holdings.map(holding => holding.declared) }

pub spec fn Party.shares(self) -> [Range] { @holdings.map(holding => holding.share) }

// Whether the company could really be split this way. If its declarations conflict, any split could
// be the real one.
pub spec fn Party.may_have(self, split: Split) -> Bool {
  split.is_whole()
    and split.held.size == @holdings.size
    and (@conflict is not none or split.fits(@declared()))
}

// The shares rule out no split that could be the real one.
pub spec fn Party.is_tightened(self) -> Bool {
  opaque
  every split: Split {
    if @may_have(split) { split.fits(@shares()) }
  }
}

// There's a conflict exactly if no split fits the declarations.
pub spec fn Party.knows_of_conflict(self) -> Bool {
  opaque
  if every holding in @holdings { holding.declared.is_possible() } {
    (@conflict is none) == tighten.can_total_whole(@declared())
  }
}

// Every holding is among its holder's stakes.
pub spec fn has_all_stakes(parties: [Party]) -> Bool {
  opaque
  every company, party in parties {
    every position, holding in party.holdings {
      0 <= holding.holder < parties.size and any stake in parties[holding.holder].stakes {
        stake.company == company and stake.position == position
      }
    }
  }
}

// What following the holdings relies on.
pub spec fn Structure.is_ready(self) -> Bool {
  has_all_stakes(@parties)
    and every party in @parties { not party.is_company() or party.is_tightened() }
}

pub fn Structure.target(self) -> PartyId { @parties.size - 1 }

pub fn Structure.holding(self, stake: Stake) -> read Holding {
  @parties[stake.company].holdings[stake.position]
}

pub fn Structure.needs_review(self) -> Bool {
  not @circles.is_empty() or @parties.any(party => party.conflict is not none)
}

// Returns none if nobody is declared to hold `target`.
pub fn build(rows: [Declaration], target: Name) -> Structure? {
  claim if result is some(web) { web.is_ready() }
  claim if result is some(web) {
    every party in web.parties { not party.is_company() or party.knows_of_conflict() }
  }

  everyone = parties_by_name(rows)
  start = try everyone.find_where(party => party.name.key == target.key and party.is_company())

  // allow(slow-guard): there is only one start to check.
  order = holders_graph(everyone).postorder([start])

  var new_ids = Map<Int, PartyId>()
  for id, old_id in order { new_ids[old_id] = id }

  var parties = order.map(old_id => everyone[old_id].renumbered(new_ids))
  for id in 0..parties.size {
    invariant every done in 0..id {
      not parties[done].is_company()
        or (parties[done].is_tightened() and parties[done].knows_of_conflict())
    }

    if parties[id].is_company() { parties[id].tighten_shares() }
  }

  var unconnected = List<Name>()
  for old_id, party in everyone {
    if party.is_company() and not new_ids.has(old_id) { unconnected.push(party.name) }
  }

  linked = with_stakes(parties)
  prove every id, party in linked {
    not party.is_company() or (party.is_tightened() and party.knows_of_conflict())
  } by {
    stakes_change_no_share(parties[id], party)
  }

  Structure { circles: find_circles(linked), parties: linked, unconnected }
}

fn Party.renumbered(self, new_ids: Map<Int, PartyId>) -> Party {
  holdings = @holdings.map(holding => {
    Holding { ..holding, holder: new_ids.get(holding.holder) else panic("a holder is reached") }
  })

  Party { name: @name, holdings }
}

fn with_stakes(parties: [Party]) -> List<Party> {
  claim has_all_stakes(result) and result.size == parties.size
  claim every id, party in result { party == Party { ..parties[id], stakes: party.stakes } }

  stakes = stakes_by_holder(parties)
  List.filled_by(parties.size, id => Party { ..parties[id], stakes: stakes[id] })
}

fn stakes_by_holder(parties: [Party]) -> List<List<Stake>> {
  claim result.size == parties.size
  claim every company, party in parties {
    has_stakes_in(result, company, party, party.holdings.size)
  }

  var stakes = List.filled(parties.size, List<Stake>())
  for company, party in parties {
    invariant stakes.size == parties.size
    invariant every done in 0..company {
      has_stakes_in(stakes, done, parties[done], parties[done].holdings.size)
    }

    for position, holding in party.holdings {
      invariant stakes.size == parties.size and has_stakes_in(stakes, company, party, position)
      invariant every done in 0..company {
        has_stakes_in(stakes, done, parties[done], parties[done].holdings.size)
      }

      stakes[holding.holder].push(Stake { company, position })
    }
  }

  stakes
}

// Parties and their holdings are sorted by name, so that the order of the rows changes nothing.
fn parties_by_name(rows: [Declaration]) -> List<Party> {
  var names: List<Name> = [Name(declarations.others)]
  for row in rows { names.extend([row.owner, row.company]) }
  names.sort_by(name => name.key[..])
  names.dedup_by(name => name.key[..])

  var parties = names.map(name => Party { name })
  for row in rows {
    holding = Holding {
      holder: id_of(names, row.owner.key),
      wording: row.wording,
      declared: row.share,
      share: row.share,
    }

    parties[id_of(names, row.company.key)].holdings.push(holding)
  }

  others = id_of(names, declarations.others)
  for edit party in parties {
    if party.is_company() and not party.holdings.any(holding => holding.holder == others) {
      any_share = range.unknown()
      party.holdings.push(Holding {
        holder: others,
        wording: none,
        declared: any_share,
        share: any_share,
      })
    }

    party.holdings.sort_by(holding => (holding.holder == others, holding.holder))
  }

  parties
}

fn id_of(sorted_names: [Name], key: Str) -> PartyId {
  sorted_names.partition_point(name => name.key < key)
}

fn holders_graph(parties: [Party]) -> Graph {
  Graph.of(parties, (edges, party) => edges.add_all(party.holdings.map(holding => holding.holder)))
}

fn find_circles(parties: [Party]) -> List<List<PartyId>> {
  var circles = Map<Int, List<PartyId>>()
  for id, circle in holders_graph(parties).cycles() {
    if circle is some(root) { circles.get_or_insert(root, []).push(id) }
  }

  circles.values()
}

pub fn Party.tighten_shares(edit self) {
  claim @is_tightened() and @knows_of_conflict()

  // Nothing that was declared is changed.
  claim @name == old @name and @stakes == old @stakes and @holdings.size == old @holdings.size
  claim every position, holding in @holdings {
    holding == Holding { ..(old @holdings)[position], share: holding.share }
  }

  declared = @holdings.map(holding => holding.declared)
  var shares = List<Range>()
  match tighten.tighten(declared) {
    :tightened(tightened) => (@conflict, shares) = (none, tightened)

    // Any of the declarations could be the wrong one, so none of them is relied on.
    :conflict(conflict) => (@conflict, shares) = (conflict, declared.map(_ => range.unknown()))
  }

  for position, share in shares { @holdings[position].share = share }
  prove @declared() == declared and @shares() == shares
  prove every split: Split {
    if @may_have(split) { split.fits(shares) }
  } by {
    tighten.none_exceeds_whole(split)
  }
}
