// The proof that following the holdings misses no path.
part of look_through

spec fn has_right_ranges(held: Map<PartyId, Range>, real: Ownership) -> Bool {
  every id, holding in held { real.is_in(holding, id) }
}

// ## Finding the routes

spec fn is_holding(web: Structure, company: PartyId, position: Int) -> Bool {
  0 <= company < web.parties.size and 0 <= position < web.parties[company].holdings.size
}

spec fn are_holdings(footholds: Footholds, web: Structure) -> Bool {
  (every company, _ in footholds { is_holding(web, company, 0) })
    and every company: PartyId, position: Int {
      if takes_in(footholds, company, position) { is_holding(web, company, position) }
    }
}

// Each of the stakes is taken in, unless it has to be zero.
spec fn has_stakes(footholds: Footholds, web: Structure, stakes: [Stake]) -> Bool {
  every stake in stakes {
    is_holding(web, stake.company, stake.position)
      and (takes_in(footholds, stake.company, stake.position)
        or web.parties[stake.company].holdings[stake.position].share.high.value.exact().top == 0)
  }
}

spec fn has_followed(footholds: Footholds, web: Structure, holder: PartyId) -> Bool {
  0 <= holder < web.parties.size and has_stakes(footholds, web, web.parties[holder].stakes)
}

spec fn are_all_footholds(footholds: Footholds, web: Structure, real: Ownership) -> Bool {
  web.is_ready()
    and real.fits(web)
    and has_followed(footholds, web, real.owner)
    and every id, _ in footholds { has_followed(footholds, web, id) }
}

proof fn split_fits_shares(web: Structure, company: PartyId, real: Ownership) {
  require web.is_ready(), real.fits(web), is_holding(web, company, 0)
  claim real.splits.size == web.parties.size and web.parties[company].has_right_total()
  claim is_split_of(real.splits[company], web.parties[company].holdings)
}

proof fn holding_is_taken_in(
  web: Structure,
  footholds: Footholds,
  company: PartyId,
  at: Int,
  real: Ownership,
) {
  require are_all_footholds(footholds, web, real), is_holding(web, company, at)

  spec holder = web.parties[company].holdings[at].holder

  require holder == real.owner or footholds.has(holder)
  require company < real.splits.size, (real.splits[company].held.get(at) else 0) > 0

  claim takes_in(footholds, company, at)

  split_fits_shares(web, company, real)
  prove web.parties[company].holdings[at].share.high.value.exact().top != 0
}

proof fn path_is_found(
  web: Structure,
  footholds: Footholds,
  id: PartyId,
  length: Int,
  real: Ownership,
) {
  decreases length
  require are_all_footholds(footholds, web, real),
    ownership.has_path(web, real.splits, real.owner, id, length)
  claim id == real.owner or footholds.has(id)

  if id != real.owner {
    prove every at, holding in web.parties[id].holdings {
      if (real.splits[id].held.get(at) else 0) > 0
          and ownership.has_path(web, real.splits, real.owner, holding.holder, length - 1) {
        footholds.has(id)
      }
    } by {
      path_is_found(web, footholds, holding.holder, length - 1, real)
      holding_is_taken_in(web, footholds, id, at, real)
    }
  }
}

proof fn nothing_elsewhere(web: Structure, footholds: Footholds, real: Ownership) {
  require are_all_footholds(footholds, web, real)
  claim every id, owned in real.owned { owned == 0 or id == real.owner or footholds.has(id) }

  prove every id, owned in real.owned {
    if owned != 0 { id == real.owner or footholds.has(id) }
  } by {
    path_is_found(web, footholds, id, web.parties.size, real)
  }
}

// The company is this party, and the owner has nothing through its holdings at other positions.
spec fn is_only_through(
  real: Ownership,
  party: Party,
  company: PartyId,
  foothold: Foothold,
) -> Bool {
  if not (0 <= company < min(real.splits.size, real.owned.size)) { return false }
  (holdings, split) = (party.holdings, real.splits[company])
  by_holder = real.by_holder(holdings, split)
  real.parts > 0
    and party.has_right_total()
    and is_split_of(split, holdings)
    and real.owned[company] * split.issued == by_holder.sum()
    and (every position in foothold { 0 <= position < holdings.size })
    and every at, holding in holdings {
      0 <= holding.holder < real.owned.size
        and 0 <= real.owned[holding.holder] <= real.parts
        and (foothold.has(at) or by_holder[at] == 0)
    }
}

proof fn no_route_is_missed(
  web: Structure,
  footholds: Footholds,
  company: PartyId,
  foothold: Foothold,
  real: Ownership,
) {
  require are_all_footholds(footholds, web, real), are_holdings(footholds, web)
  require footholds.get(company) is some(found) and identical(found, foothold)
  claim is_only_through(real, web.parties[company], company, foothold)

  (holdings, split) = (web.parties[company].holdings, real.splits[company])
  split_fits_shares(web, company, real)
  nothing_elsewhere(web, footholds, real)
  prove every at, holding in holdings {
    if split.held[at] > 0 and real.owned[holding.holder] != 0 { foothold.has(at) }
  } by {
    holding_is_taken_in(web, footholds, company, at, real)
  }
}

// ## The holdings that are left out

proof fn left_out_is_not_negative(values: [Int], positions: [Int], count: Int) {
  require every value in values { value >= 0 }
  claim left_out(values, positions, count) >= 0
}

proof fn only_zeros_left_out(values: [Int], positions: [Int], count: Int) {
  require every at, value in values { positions.has(at) or value == 0 }
  claim left_out(values, positions, count) == 0
}

// ## One company as a layer

// The holders at the listed positions, and then all the others as one, of which the owner has none.
spec fn as_one_layer(real: Ownership, holdings: [Holding], split: Split, listed: [Int]) -> Reality {
  held = listed.map(at => split.held.get(at) else 0)
  owned = listed.map(at => real.owned.get(holdings.get(at)?.holder else 0) else 0)
  Reality {
    held: held + [split.issued - picked(split.held, listed)],
    issued: split.issued,
    owned: owned + [0],
    parts: real.parts,
  }
}

proof fn same_totals(one: Reality, held: [Int], by_holder: [Int], listed: [Int], count: Int) {
  require 0 <= count <= listed.size, listed.size <= one.held.size, listed.size <= one.owned.size
  require every at, position in listed {
    held.get(position) == one.held[at] and by_holder.get(position) == one.held[at] * one.owned[at]
  }

  claim one.held[..count].sum() == picked(held, listed[..count])
  claim one.through(count) == picked(by_holder, listed[..count])

  if count > 0 { same_totals(one, held, by_holder, listed, count - 1) }
}

proof fn one_layer_fits(
  real: Ownership,
  party: Party,
  company: PartyId,
  foothold: Foothold,
  routes: [Route],
) {
  require is_only_through(real, party, company, foothold)

  spec holdings = party.holdings
  spec split = real.splits[company]
  spec listed = foothold.keys()

  require routes.size == listed.size + 1, routes[listed.size].owned.is_exactly(0)
  require routes[listed.size].share.allows(split.issued - picked(split.held, listed), split.issued)
  require every at, position in listed {
    routes[at].share == holdings[position].share
      and real.is_in(routes[at].owned, holdings[position].holder)
  }

  spec one = as_one_layer(real, holdings, split, listed)
  claim one.fits(routes) and one.through(routes.size) == real.owned[company] * split.issued

  by_holder = real.by_holder(holdings, split)
  prove every at, position in listed {
    0 <= position < holdings.size
      and one.held[at] == split.held[position]
      and one.owned[at] == real.owned[holdings[position].holder]
  }

  tally.picked_or_left_out(split.held, listed)
  left_out_is_not_negative(split.held, listed, holdings.size)
  tally.picked_or_left_out(by_holder, listed)
  only_zeros_left_out(by_holder, listed, holdings.size)
  same_totals(one, split.held, by_holder, listed, listed.size)
  prove listed[..listed.size] == listed
  prove one.held.sum() == split.issued
}
