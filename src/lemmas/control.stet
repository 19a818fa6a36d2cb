// The proof that the least and the most that an owner can control are both found.
part of control

// ## Totals

// However the company is split, the range includes what the members have of it.
spec fn is_total(share: Range, holdings: [Holding], members: [PartyId]) -> Bool {
  opaque
  every split: Split {
    if is_split_of(split, holdings) {
      share.allows(real_control.votes(holdings, split, members, holdings.size), split.issued)
    }
  }
}

proof fn total_allows(
  web: Structure,
  real: RealControl,
  share: Range,
  members: [PartyId],
  id: PartyId,
) {
  require web.is_ready(), ownership.are_splits(real.splits, web, real.owner)
  require 0 <= id < web.parties.size, web.parties[id].is_company()
  require is_total(share, web.parties[id].holdings, members)
  claim share.allows(real.share_of(web, members, id).top, real.share_of(web, members, id).bottom)

  prove is_split_of(real.splits[id], web.parties[id].holdings)
}

proof fn same_total(share: Range, holdings: [Holding], was: [PartyId], now: [PartyId]) {
  require every holding in holdings { was.has(holding.holder) == now.has(holding.holder) }
  claim if is_total(share, holdings, was) { is_total(share, holdings, now) }
}

proof fn votes_or_left_out(
  holdings: [Holding],
  split: Split,
  members: [PartyId],
  positions: [Int],
  count: Int,
) {
  require split.held.size == holdings.size, 0 <= count <= holdings.size
  require every at, holding in holdings { members.has(holding.holder) == positions.has(at) }
  claim real_control.votes(holdings, split, members, count) + left_out(split.held, positions, count)
    == split.held[..count].sum()

  if count > 0 {
    votes_or_left_out(holdings, split, members, positions, count - 1)
  }
}

proof fn is_members_total(share: Range, party: Party, foothold: Foothold, members: [PartyId]) {
  require is_foothold(foothold, party, members),
    is_total_on(:inside, share, party.holdings, foothold.keys())
  claim is_total(share, party.holdings, members)

  holdings = party.holdings
  prove every split: Split {
    if is_split_of(split, holdings) {
      share.allows(real_control.votes(holdings, split, members, holdings.size), split.issued)
    }
  } by {
    votes_or_left_out(holdings, split, members, foothold.keys(), holdings.size)
    tally.picked_or_left_out(split.held, foothold.keys())
  }
}

// ## Footholds

spec fn is_held_by(web: Structure, company: PartyId, position: Int, members: [PartyId]) -> Bool {
  0 <= company < web.parties.size
    and 0 <= position < web.parties[company].holdings.size
    and members.has(web.parties[company].holdings[position].holder)
}

spec fn has_only_members(footholds: Footholds, web: Structure, members: [PartyId]) -> Bool {
  (every company, _ in footholds {
    0 <= company < web.parties.size and web.parties[company].is_company()
  })
    and every company: PartyId, position: Int {
      if takes_in(footholds, company, position) { is_held_by(web, company, position, members) }
    }
}

// The footholds take in all the members' holdings, and no others.
spec fn are_footholds(footholds: Footholds, web: Structure, members: [PartyId]) -> Bool {
  opaque
  has_only_members(footholds, web, members) and every company: PartyId, position: Int {
    if is_held_by(web, company, position, members) { takes_in(footholds, company, position) }
  }
}

spec fn is_foothold(foothold: Foothold, party: Party, members: [PartyId]) -> Bool {
  party.has_positions(foothold.keys())
    and every at, holding in party.holdings { members.has(holding.holder) == foothold.has(at) }
}

proof fn foothold_is_right(
  footholds: Footholds,
  web: Structure,
  members: [PartyId],
  company: PartyId,
  foothold: Foothold,
) {
  require are_footholds(footholds, web, members), footholds.get(company) == foothold
  claim 0 <= company < web.parties.size and web.parties[company].is_company()
  claim is_foothold(foothold, web.parties[company], members)
}

// ## At worst

// The owner controls all of these however the companies are split, or is one of them.
spec fn are_always_members(members: [PartyId], web: Structure, owner: PartyId) -> Bool {
  opaque
  every real: RealControl {
    if real.fits(web) and real.owner == owner {
      every id in members { real.members.has(id) }
    }
  }
}

proof fn more_members(
  web: Structure,
  real: RealControl,
  few: [PartyId],
  many: [PartyId],
  id: PartyId,
) {
  require ownership.are_splits(real.splits, web, real.owner),
    every member in few { many.has(member) }
  claim real.share_of(web, few, id).top <= real.share_of(web, many, id).top
  claim real.share_of(web, few, id).bottom == real.share_of(web, many, id).bottom
}

proof fn is_always_won(
  web: Structure,
  owner: PartyId,
  was: [PartyId],
  company: PartyId,
  share: Range,
) {
  require web.is_ready(), 0 <= company < web.parties.size, web.parties[company].is_company()
  require are_always_members(was, web, owner), is_total(share, web.parties[company].holdings, was)
  require is_always_majority(share)
  claim are_always_members(was + [company], web, owner)

  prove every real: RealControl {
    if real.fits(web) and real.owner == owner { real.members.has(company) }
  } by {
    total_allows(web, real, share, was, company)
  }
}

spec fn is_always_majority(share: Range) -> Bool {
  every real: Ratio {
    if share.allows(real.top, real.bottom) { 2 * real.top > real.bottom }
  }
}

// ## At best

spec fn is_never_majority(share: Range) -> Bool {
  opaque
  every real: Ratio {
    if share.allows(real.top, real.bottom) { 2 * real.top <= real.bottom }
  }
}

// Looking at the party again would change nothing.
spec fn Bloc.is_done_with(self, web: Structure, id: PartyId, outlook: Outlook) -> Bool {
  if not (0 <= id < web.parties.size) { return false }
  (holdings, members) = (web.parties[id].holdings, @members.keys())
  (id != web.parties.size - 1 or is_total(@share, holdings, members))
    and (outlook == :worst or members.has(id) or cannot_win(holdings, members))
}

spec fn cannot_win(holdings: [Holding], members: [PartyId]) -> Bool {
  opaque
  any share: Range {
    is_total(share, holdings, members) and is_never_majority(share)
  }
}

proof fn done_at_first(bloc: Bloc, web: Structure, id: PartyId, outlook: Outlook) {
  require 0 <= id < web.parties.size, bloc.share.is_exactly(0)
  require every holding in web.parties[id].holdings { not bloc.members.has(holding.holder) }
  claim bloc.is_done_with(web, id, outlook)
}

proof fn still_done(was: Bloc, now: Bloc, web: Structure, id: PartyId, outlook: Outlook) {
  require 0 <= id < web.parties.size, was.is_done_with(web, id, outlook)
  require id != web.parties.size - 1 or now.share == was.share
  require not was.members.has(id) or now.members.has(id)
  require every holding in web.parties[id].holdings {
    was.members.has(holding.holder) == now.members.has(holding.holder)
  }

  claim now.is_done_with(web, id, outlook)

  holdings = web.parties[id].holdings
  prove every share: Range {
    if is_total(share, holdings, was.members.keys()) {
      is_total(share, holdings, now.members.keys())
    }
  } by {
    same_total(share, holdings, was.members.keys(), now.members.keys())
  }
}

proof fn none_is_missed(web: Structure, real: RealControl, bloc: Bloc, count: Int) {
  require web.is_ready(), real.is_built_up(web), bloc.members.has(real.owner)
  require every id in 0..web.parties.size { bloc.is_done_with(web, id, :best) }
  require 0 <= count <= real.members.size
  claim every at in 0..count { bloc.members.has(real.members[at]) }

  if count > 1 {
    (id, members) = (real.members[count - 1], bloc.members.keys())
    none_is_missed(web, real, bloc, count - 1)
    more_members(web, real, real.members[..count - 1], members, id)
    prove every share: Range {
      if is_total(share, web.parties[id].holdings, members) { not is_never_majority(share) }
    } by {
      total_allows(web, real, share, members, id)
    }
  }
}

// ## Between the two

spec fn Bloc.is_sound(self, web: Structure, owner: PartyId, outlook: Outlook) -> Bool {
  @members.has(owner)
    and are_footholds(@footholds, web, @members.keys())
    and (outlook == :best or are_always_members(@members.keys(), web, owner))
}

spec fn Bloc.is_complete(self, web: Structure, owner: PartyId, outlook: Outlook) -> Bool {
  @is_sound(web, owner, outlook)
    and every id in 0..web.parties.size { @is_done_with(web, id, outlook) }
}

proof fn is_between(web: Structure, real: RealControl, least: Bloc, most: Bloc, share: Range) {
  require web.is_ready(), real.fits(web), web.parties[web.parties.size - 1].is_company()
  require least.is_complete(web, real.owner, :worst), most.is_complete(web, real.owner, :best)
  require share.low == least.share.low, share.high == most.share.high
  claim every id in least.members { real.members.has(id) }
  claim every id in real.members { most.members.has(id) }
  claim share.allows(real.of_target(web).top, real.of_target(web).bottom)

  target = web.parties.size - 1
  (few, many) = (least.members.keys(), most.members.keys())
  none_is_missed(web, real, most, real.members.size)
  prove least.is_done_with(web, target, :worst) and most.is_done_with(web, target, :best)
  total_allows(web, real, least.share, few, target)
  total_allows(web, real, most.share, many, target)
  more_members(web, real, few, real.members, target)
  more_members(web, real, real.members, many, target)
  ratio.chain(share.low.value.exact(), real.share_of(web, few, target), real.of_target(web))
  ratio.chain(real.of_target(web), real.share_of(web, many, target), share.high.value.exact())
}
