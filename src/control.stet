// Follows an owner's control down through majorities. An owner controls a company if its own shares
// there, with those of the companies that it controls, total more than half.
//
// Each company is split apart from the others, and more control never loses the owner a vote. So
// all the companies can be at their worst for the owner at once, or all at their best, and those
// two cases give the ends of every range.
part lemmas/control

import ./foothold {
  Foothold, Footholds, add_stake, is_split_of, is_total_on, takes_in, total_share,
}
import ./fraction
import ./ownership
import ./party { Holding, Party, PartyId }
import ./range { Range }
import ./ratio { Ratio }
import ./real_control { RealControl }
import ./structure { Structure }
import ./tally { left_out, picked }
import ./tighten { Split }

pub data Control {
  share: Range,  // The owner's own share of the target, and all of each controlled company's.
  surely: List<PartyId>,  // It controls these companies in every split.
  perhaps: List<PartyId>,  // It controls these in only some.
}

const half = fraction.of(1, 2)

type Outlook = worst | best

// An owner and the companies that it controls.
type Bloc {
  members: Set<PartyId>,
  share: Range,            // Their total share of the target.
  footholds: Footholds,    // These take in the members' holdings.
  waiting: Heap<PartyId>,  // A company is here once for each new member among its holders.
}

// However the companies are really split, the range includes the owner's controlled share. It
// controls each company that it's said to, and none that isn't named.
pub spec fn Control.is_right_about(self, web: Structure, owner: PartyId) -> Bool {
  opaque
  every real: RealControl {
    if real.fits(web) and real.owner == owner { @covers(real, web) }
  }
}

pub spec fn Control.covers(self, real: RealControl, web: Structure) -> Bool {
  @share.allows(real.of_target(web).top, real.of_target(web).bottom)
    and (every id in @surely { id != real.owner and real.members.has(id) })
    and every id in real.members { id == real.owner or @surely.has(id) or @perhaps.has(id) }
}

pub fn control_of(web: Structure, owner: PartyId) -> Control {
  claim if web.is_ready() { result.is_right_about(web, owner) }

  least = build_bloc(web, owner, :worst)
  most = build_bloc(web, owner, :best)
  spec (at_worst, at_best) = (least, most)
  found = Control {
    share: Range { low: least.share.low, high: most.share.high },
    surely: least.members.keys().filter(id => id != owner),
    perhaps: most.members.keys().filter(id => not least.members.has(id)),
  }

  prove every real: RealControl {
    if web.is_ready() and real.fits(web) and real.owner == owner { found.covers(real, web) }
  } by {
    is_between(web, real, at_worst, at_best, found.share)
  }

  found
}

// A company only joins on the votes of those that joined before it, so a circle can't vote itself
// in. Holders are looked at before their companies, and only a circle has one looked at again.
fn build_bloc(web: Structure, owner: PartyId, outlook: Outlook) -> Bloc {
  claim if web.is_ready() { result.is_complete(web, owner, outlook) }

  var bloc = Bloc { members: Set(), share: range.nothing(), footholds: Map(), waiting: Heap() }
  bloc.admit(web, owner)
  prove every id in 0..web.parties.size {
    if web.is_ready() and not bloc.waiting.items().has(id) { bloc.is_done_with(web, id, outlook) }
  } by {
    done_at_first(bloc, web, id, outlook)
  }

  while bloc.waiting.pop((a, b) => a < b) is some(company) {
    invariant if web.is_ready() { bloc.is_sound(web, owner, outlook) }
    invariant every id in 0..web.parties.size {
      if web.is_ready() and not bloc.waiting.items().has(id) { bloc.is_done_with(web, id, outlook) }
    }

    // A company's repeats come out together, and one look does for them all.
    if bloc.waiting.peek() != company { bloc.look_at(web, company, outlook) }
  }

  bloc
}

// Adds up what the members have of the company, and admits it if that's a majority.
fn Bloc.look_at(edit self, web: Structure, company: PartyId, outlook: Outlook) {
  claim every owner: PartyId {
    if web.is_ready() and (old self).is_sound(web, owner, outlook) {
      @is_sound(web, owner, outlook)
    }
  }

  claim every id in 0..web.parties.size {
    if web.is_ready()
        and are_footholds(old @footholds, web, (old @members).keys())
        and not @waiting.items().has(id) {
      not (old @waiting).items().has(id)
        and if id == company or (old self).is_done_with(web, id, outlook) {
          @is_done_with(web, id, outlook)
        }
    }
  }

  spec was = self
  spec is_valid = web.is_ready() and are_footholds(@footholds, web, @members.keys())
  foothold = @footholds.get(company) else panic("a bloc has a foothold in each waiting company")
  share = total_share(web.parties[company], foothold, :inside)
  prove if is_valid {
    web.parties[company].is_company()
      and is_total(share, web.parties[company].holdings, @members.keys())
  } by {
    foothold_is_right(@footholds, web, @members.keys(), company, foothold)
    is_members_total(share, web.parties[company], foothold, @members.keys())
  }

  spec total = share
  is_won = is_majority(share, outlook) and not @members.has(company)
  if company == web.target() { @share = share }
  if is_won { @admit(web, company) }

  prove every owner: PartyId {
    if is_valid
        and is_won
        and outlook == :worst
        and are_always_members(was.members.keys(), web, owner) {
      are_always_members(@members.keys(), web, owner)
    }
  } by {
    is_always_won(web, owner, was.members.keys(), company, total)
  }

  prove every id in 0..web.parties.size {
    if is_valid
        and not @waiting.items().has(id)
        and (id == company or was.is_done_with(web, id, outlook)) {
      @is_done_with(web, id, outlook)
    }
  } by {
    if id == company {
      same_total(total, web.parties[id].holdings, was.members.keys(), @members.keys())
    } else {
      still_done(was, self, web, id, outlook)
    }
  }
}

fn Bloc.admit(edit self, web: Structure, member: PartyId) {
  proved require not @members.has(member)
  claim @members.keys() == (old @members).keys() + [member] and @share == old @share
  claim if web.is_ready() and are_footholds(old @footholds, web, (old @members).keys()) {
    are_footholds(@footholds, web, @members.keys())
  }

  // Each company that the member holds has to be looked at, and no other is forgotten.
  claim every id in (old @waiting).items() { @waiting.items().has(id) }
  claim every id, party in web.parties {
    every holding in party.holdings {
      if web.is_ready() and holding.holder == member { @waiting.items().has(id) }
    }
  }

  spec was = self
  _ = @members.add(member)
  stakes = web.parties[member].stakes
  for done, stake in stakes {
    invariant every seen in stakes[..done] {
      @waiting.items().has(seen.company) and takes_in(@footholds, seen.company, seen.position)
    }

    invariant every company: PartyId, position: Int {
      if takes_in(was.footholds, company, position) { takes_in(@footholds, company, position) }
    }

    invariant if web.is_ready() and are_footholds(was.footholds, web, was.members.keys()) {
      has_only_members(@footholds, web, @members.keys())
    }

    add_stake(edit @footholds, stake)
    @waiting.push(stake.company, (a, b) => a < b)
  }
}

fn is_majority(share: Range, outlook: Outlook) -> Bool {
  claim if outlook == :worst and result { is_always_majority(share) }
  claim if outlook == :best and not result { is_never_majority(share) }

  match outlook {
    :worst => share.is_above(half)
    :best => half.is_below(share.high.value)
  }
}
