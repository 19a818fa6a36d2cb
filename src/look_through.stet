// Follows an owner's holdings down through every layer of companies.
part lemmas/look_through

import ./foothold { Foothold, Footholds, add_stake, is_split_of, takes_in, total_share }
import ./layer { Reality, Route }
import ./ownership { Ownership }
import ./party { Holding, Party, PartyId, Stake }
import ./range { Range }
import ./ratio
import ./structure { Structure }
import ./tally { left_out, picked }
import ./tighten { Split }

// Whether the owner's holding of each party is in its range, or is nothing if it has no range.
pub spec fn covers(held: Map<PartyId, Range>, real: Ownership) -> Bool {
  every id, owned in real.owned {
    if held.get(id) is some(holding) { real.is_in(holding, id) } else { owned == 0 }
  }
}

// How much the owner holds of itself, and of each company that it has a stake in, however indirect.
// Each company is worked out once, so the time doesn't grow with the number of paths.
pub fn holdings_of(web: Structure, owner: PartyId) -> Map<PartyId, Range> {
  // However the companies are really split, no range leaves out what the owner has by all paths.
  claim every real: Ownership {
    if web.is_ready() and real.fits(web) and real.owner == owner { covers(result, real) }
  }

  footholds = footholds_of(web, owner)
  companies = footholds.keys().sorted()
  var held = Map.of_pairs([(owner, range.everything())])
  for done, company in companies {
    invariant held.has(owner) and every id in companies[..done] { held.has(id) }
    invariant every real: Ownership {
      if web.is_ready() and real.fits(web) and real.owner == owner { has_right_ranges(held, real) }
    }

    foothold = footholds.get(company) else panic("a key has a value")
    holding = look_through(web.parties[company], company, foothold, held)
    prove every real: Ownership {
      if web.is_ready() and real.fits(web) and real.owner == owner { real.is_in(holding, company) }
    } by {
      no_route_is_missed(web, footholds, company, foothold, real)
    }

    held[company] = holding
  }

  prove every id, _ in footholds { held.has(id) }
  prove every real: Ownership {
    if web.is_ready() and real.fits(web) and real.owner == owner { covers(held, real) }
  } by {
    nothing_elsewhere(web, footholds, real)
  }

  held
}

// How much of the company that was asked about is in `held`.
pub fn in_target(web: Structure, held: Map<PartyId, Range>) -> Range {
  claim every real: Ownership {
    if real.fits(web) and covers(held, real) { real.is_in(result, web.parties.size - 1) }
  }

  held.get(web.target()) else range.nothing()  // It's missing if every path has a share of zero.
}

// Each holding that a path from the owner leads to, unless it has to be zero.
pub fn footholds_of(web: Structure, owner: PartyId) -> Footholds {
  claim are_holdings(result, web)
  claim has_followed(result, web, owner) and every id, _ in result { has_followed(result, web, id) }

  var footholds = Footholds(), waiting: List<PartyId> = [owner]
  while waiting.pop() is some(holder) {
    invariant are_holdings(footholds, web)
    invariant waiting.has(owner) or has_followed(footholds, web, owner)
    invariant every id, _ in footholds { waiting.has(id) or has_followed(footholds, web, id) }

    stakes = web.parties[holder].stakes
    for done, stake in stakes {
      invariant are_holdings(footholds, web) and has_stakes(footholds, web, stakes[..done])
      invariant owner == holder or waiting.has(owner) or has_followed(footholds, web, owner)
      invariant every id, _ in footholds {
        id == holder or waiting.has(id) or has_followed(footholds, web, id)
      }

      if web.holding(stake).share.is_nothing() { continue }
      if not footholds.has(stake.company) { waiting.push(stake.company) }
      add_stake(edit footholds, stake)
    }
  }

  footholds
}

// How much of one company the owner holds, through the holdings in its foothold.
pub fn look_through(
  party: Party,
  company: PartyId,
  foothold: Foothold,
  held: Map<PartyId, Range>,
) -> Range {
  claim every real: Ownership {
    if has_right_ranges(held, real) and is_only_through(real, party, company, foothold) {
      real.is_in(result, company)
    }
  }

  holdings = party.holdings
  listed = foothold.keys()
  var routes = listed.map(position => route_through(holdings[position], company, held))
  routes.push(Route { share: total_share(party, foothold, :outside), owned: range.nothing() })
  holding = layer.combine(routes)
  prove every real: Ownership {
    if has_right_ranges(held, real) and is_only_through(real, party, company, foothold) {
      real.is_in(holding, company)
    }
  } by {
    split = real.splits[company]

    layer_of = as_one_layer(real, holdings, split, listed)
    one_layer_fits(real, party, company, foothold, routes)
    prove holding.allows(layer_of.through(routes.size), layer_of.issued * layer_of.parts)
    range.in_other_terms(
      holding,
      ratio.of(real.owned[company] * split.issued, split.issued * real.parts),
      ratio.of(real.owned[company], real.parts),
    )
  }

  holding
}

fn route_through(holding: Holding, company: PartyId, held: Map<PartyId, Range>) -> Route {
  // A holding that closes a circle isn't followed. Any part of it may be the owner's.
  owned = if holding.holder >= company {
    range.unknown()
  } else {
    held.get(holding.holder) else panic("a holder comes before its company")
  }

  Route { share: holding.share, owned }
}
