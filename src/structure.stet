// The web of holdings above one company, with each company's shares tightened.
import graph { Graph }
import ./declarations { Declaration, Name }
import ./range { Range }
import ./tighten { Conflict }

// A party's position in its Structure.
pub type PartyId = Int

pub data Holding {
  holder: PartyId,
  wording: Text?,  // This is none for unlisted holders that no row mentions.
  declared: Range,
  share: Range,  // This is the declared range, tightened.
}

// Where to find a holding.
pub data Stake { company: PartyId, position: Int }

pub data Party {
  name: Name,
  holdings: List<Holding> = [],  // Who holds this party. A company's always cover the whole of it.
  conflict: Conflict? = none,
  stakes: List<Stake> = [],  // What this party holds.
}

pub data Structure {
  // A company comes after its holders, except for one whose holding closes a circle. So the
  // company that was asked about is last.
  parties: List<Party>,
  circles: List<List<PartyId>>,  // Each is a group of companies that hold one another.
  unconnected: List<Name>,       // These companies have declarations, but no stake in the last one.
}

pub fn Party.is_company(self) -> Bool { not @holdings.is_empty() }

pub fn Structure.target(self) -> PartyId { @parties.size - 1 }

pub fn Structure.holding(self, stake: Stake) -> read Holding {
  @parties[stake.company].holdings[stake.position]
}

pub fn Structure.needs_review(self) -> Bool {
  not @circles.is_empty() or @parties.any(party => party.conflict is not none)
}

// Returns none if nobody is declared to hold `target`.
pub fn build(rows: [Declaration], target: Name) -> Structure? {
  everyone = parties_by_name(rows)
  start = try everyone.find_where(party => party.name.key == target.key and party.is_company())

  // allow(slow-guard): there is only one start to check.
  order = holders_graph(everyone).postorder([start])

  var new_ids = Map<Int, PartyId>()
  for id, old_id in order { new_ids[old_id] = id }

  var parties: List<Party> = order.map(old_id => everyone[old_id])
  for id in 0..parties.size {
    for position in 0..parties[id].holdings.size {
      holder = new_ids.get(parties[id].holdings[position].holder) else panic("a holder is reached")
      parties[id].holdings[position].holder = holder
      parties[holder].stakes.push(Stake { company: id, position })
    }

    if parties[id].is_company() { parties[id].tighten_shares() }
  }

  var unconnected = List<Name>()
  for old_id, party in everyone {
    if party.is_company() and not new_ids.has(old_id) { unconnected.push(party.name) }
  }

  Structure { circles: find_circles(parties), parties, unconnected }
}

// Parties and their holdings are sorted by name, so that the order of the rows changes nothing.
fn parties_by_name(rows: [Declaration]) -> List<Party> {
  var names: List<Name> = [Name(declarations.others)]
  for row in rows { names.extend([row.owner, row.company]) }
  names.sort_by(name => name.key[..])
  names.dedup_by(name => name.key[..])

  var parties = names.map(name => Party { name })
  for row in rows {
    holding = Holding {
      holder: id_of(names, row.owner.key),
      wording: row.wording,
      declared: row.share,
      share: row.share,
    }

    parties[id_of(names, row.company.key)].holdings.push(holding)
  }

  others = id_of(names, declarations.others)
  for edit party in parties {
    if party.is_company() and not party.holdings.any(holding => holding.holder == others) {
      any_share = range.unknown()
      party.holdings.push(Holding {
        holder: others,
        wording: none,
        declared: any_share,
        share: any_share,
      })
    }

    party.holdings.sort_by(holding => (holding.holder == others, holding.holder))
  }

  parties
}

fn id_of(sorted_names: [Name], key: Str) -> PartyId {
  sorted_names.partition_point(name => name.key < key)
}

fn holders_graph(parties: [Party]) -> Graph {
  Graph.of(parties, (edges, party) => edges.add_all(party.holdings.map(holding => holding.holder)))
}

fn find_circles(parties: [Party]) -> List<List<PartyId>> {
  var circles = Map<Int, List<PartyId>>()
  for id, circle in holders_graph(parties).cycles() {
    if circle is some(root) { circles.get_or_insert(root, []).push(id) }
  }

  circles.values()
}

pub fn Party.tighten_shares(edit self) {
  match tighten.tighten(@holdings.map(holding => holding.declared)) {
    :tightened(shares) => for position, share in shares { @holdings[position].share = share }
    :conflict(conflict) => {
      // Any of the declarations could be the wrong one, so none of them is relied on.
      @conflict = conflict
      for edit holding in @holdings { holding.share = range.unknown() }
    }
  }
}
