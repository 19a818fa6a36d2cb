// Follows an owner's control down through majorities. An owner controls a company if its own shares
// there, with those of the companies that it controls, total more than half.
//
// Each company is split apart from the others, and more control never loses the owner a vote. So
// all the companies can be at their worst for the owner at once, or all at their best, and those
// two cases give the ends of every range.
import ./fraction
import ./range { Range }
import ./structure { Holding, PartyId, Structure }

pub data Control {
  share: Range,  // The owner's own share of the target, and all of each controlled company's.
  surely: List<PartyId>,  // It controls these companies in every split.
  perhaps: List<PartyId>,  // It controls these in only some.
}

const half = fraction.of(1, 2)

type Outlook = worst | best

// An owner and the companies that it controls, and their total share of the target.
type Bloc { members: Set<PartyId>, share: Range }

// Which of a company's holdings belong to a bloc: just the one at this position, or several.
type Foothold = one(Int) | several

pub fn control_of(web: Structure, owner: PartyId) -> Control {
  least = build_bloc(web, owner, :worst)
  most = build_bloc(web, owner, :best)
  Control {
    share: Range { low: least.share.low, high: most.share.high },
    surely: least.members.keys().filter(id => id != owner),
    perhaps: most.members.keys().filter(id => not least.members.has(id)),
  }
}

// A company only joins on the votes of those that joined before it, so a circle can't vote itself
// in. Holders are looked at before their companies, and only a circle has one looked at again.
fn build_bloc(web: Structure, owner: PartyId, outlook: Outlook) -> Bloc {
  var bloc = Bloc { members: Set.of([owner]), share: range.nothing() }
  var footholds = Map<PartyId, Foothold>(), waiting = Heap<PartyId>()
  add_stakes(web, owner, edit footholds, edit waiting)
  while waiting.pop((a, b) => a < b) is some(company) {
    if waiting.peek() == company { continue }

    foothold = footholds.get(company) else panic("a bloc has a foothold in each waiting company")
    share = total_share(web.parties[company].holdings, foothold, bloc.members)
    if is_majority(share, outlook) and bloc.members.add(company) {
      add_stakes(web, company, edit footholds, edit waiting)
    }

    if company == web.target() { bloc.share = share }
  }

  bloc
}

fn add_stakes(
  web: Structure,
  member: PartyId,
  edit footholds: Map<PartyId, Foothold>,
  edit waiting: Heap<PartyId>,
) {
  for stake in web.parties[member].stakes {
    foothold: Foothold = if footholds.has(stake.company) { :several } else { :one(stake.position) }
    footholds[stake.company] = foothold
    waiting.push(stake.company, (a, b) => a < b)
  }
}

fn is_majority(share: Range, outlook: Outlook) -> Bool {
  match outlook {
    :worst => share.is_above(half)
    :best => half.is_below(share.high.value)
  }
}

// What the members hold of one company, which is also what its other holders leave.
fn total_share(holdings: [Holding], foothold: Foothold, members: Set<PartyId>) -> Range {
  // One tightened share already allows for all the others, so a long list needn't be added up again
  // for each holder on it.
  if foothold is :one(position) { return holdings[position].share }

  var inside = range.nothing(), outside = range.nothing()
  for holding in holdings {
    if members.has(holding.holder) {
      inside = inside.plus(holding.share)
    } else {
      outside = outside.plus(holding.share)
    }
  }

  inside.intersection(outside.complement())
}
