// Follows an owner's holdings down through every layer of companies.
import ./layer { Route }
import ./range { Range }
import ./structure { PartyId, Structure }

// How much the owner holds of itself, and of each company that it has a stake in, however indirect.
// Each company is worked out once, so the time doesn't grow with the number of paths.
pub fn holdings_of(web: Structure, owner: PartyId) -> Map<PartyId, Range> {
  var held = Map.of_pairs([(owner, range.everything())])
  for (company, positions) in routes_from(web, owner) {
    holdings = web.parties[company].holdings
    var routes = List<Route>()
    for position in positions {
      holding = holdings[position]

      // A holding that closes a circle isn't followed. Any part of it may be the owner's.
      owned = if holding.holder >= company {
        range.unknown()
      } else {
        held.get(holding.holder) else panic("a holder comes before its company")
      }

      routes.push(Route { share: holding.share, owned })
    }

    routes.push(Route { share: other_shares(holdings, positions), owned: range.nothing() })
    held[company] = layer.combine(routes)
  }

  held
}

// How much of the company that was asked about is in `held`.
pub fn in_target(web: Structure, held: Map<PartyId, Range>) -> Range {
  held.get(web.target()) else range.nothing()  // It's missing if every path has a share of zero.
}

// The companies that the owner has a stake in, in order, each with the positions of the holdings
// that lead to it from the owner.
fn routes_from(web: Structure, owner: PartyId) -> List<(PartyId, Set<Int>)> {
  var positions = Map<PartyId, Set<Int>>(), waiting: List<PartyId> = [owner]
  while waiting.pop() is some(holder) {
    for stake in web.parties[holder].stakes {
      if web.holding(stake).share.is_nothing() { continue }
      if not positions.has(stake.company) { waiting.push(stake.company) }
      positions.get_or_insert(stake.company, Set()).add(stake.position)
    }
  }

  positions.map((company, found) => (company, found)).sorted_by(((company, _)) => company)
}

// The total of the holdings that aren't at these positions.
fn other_shares(holdings: [structure.Holding], positions: Set<Int>) -> Range {
  // One tightened share already allows for all the others, so a long list needn't be added up again
  // for each holder on it.
  if positions.size == 1 { return holdings[positions.keys()[0]].share.complement() }

  var total = range.nothing()
  for position, holding in holdings {
    if not positions.has(position) { total = total.plus(holding.share) }
  }

  total
}
