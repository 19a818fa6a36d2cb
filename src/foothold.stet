// Keeps track of which holdings are on an owner's side, and adds them up. For look_through.stet
// they are those that a path from the owner leads to, and for control.stet those that vote as it
// says.
part rules/foothold, lemmas/foothold

import ./party { Holding, Party, PartyId, Stake }
import ./range { Range }
import ./tally { picked }
import ./tighten { Split }

// The positions of those holdings in one company.
pub type Foothold = Set<Int>

// A company is here only if it has some such holding.
pub type Footholds = Map<PartyId, Foothold>

pub type Side = inside | outside

pub fn add_stake(edit footholds: Footholds, stake: Stake) {
  claim every company: PartyId {
    footholds.has(company) == (company == stake.company or (old footholds).has(company))
  }

  claim every company: PartyId, position: Int {
    takes_in(footholds, company, position)
      == (takes_in(old footholds, company, position)
        or (company == stake.company and position == stake.position))
  }

  _ = footholds.get_or_insert(stake.company, Set()).add(stake.position)
}

// The total of the company's holdings that are inside the foothold, or of those that are outside
// it.
pub fn total_share(party: Party, foothold: Foothold, side: Side) -> Range {
  claim if party.has_right_total() { is_total_on(side, result, party.holdings, foothold.keys()) }

  // One tightened share already allows for all the others.
  if foothold.size == 1 {
    position = foothold.keys()[0]
    share = party.holdings[position].share
    if side == :inside { return share }

    rest = share.complement()
    proof rest_is_outside(rest, party.holdings, foothold.keys())
    return rest
  }

  outside = sum_outside(party, foothold)
  if side == :outside { return outside }

  // What's inside is also what the other holders leave.
  left_over = outside.complement()
  sum_inside(party, foothold).intersection(left_over)
}

fn sum_inside(party: Party, foothold: Foothold) -> Range {
  claim is_total_on(:inside, result, party.holdings, foothold.keys())

  (holdings, positions) = (party.holdings, foothold.keys())
  var inside = range.nothing()
  for done, position in positions {
    // The holdings so far are the company's, and add up to what's inside.
    invariant party.has_positions(positions[..done])
      and is_total_on(:inside, inside, holdings, positions[..done])

    sum = inside.plus(holdings[position].share)
    proof one_more_holding(inside, sum, holdings, positions, done)
    inside = sum
  }

  inside
}

// This works down from the company's total, so a long list of holders takes no longer.
fn sum_outside(party: Party, foothold: Foothold) -> Range {
  claim if party.has_right_total() {
    is_total_on(:outside, result, party.holdings, foothold.keys())
  }

  spec listed = foothold.keys()
  var rest = party.total
  for done, position in foothold.keys() {
    // What's left is the total of all but the positions so far, which are the company's.
    invariant party.has_positions(listed[..done])
      and if party.has_right_total() { rest.adds_up(party.shares(), listed[..done]) }

    fewer = rest.without(party.holdings[position].share)
    prove if party.has_right_total() { fewer.adds_up(party.shares(), listed[..done + 1]) } by {
      tally.one_less_share(rest, fewer, party.shares(), listed[..done], position)
    }

    rest = fewer
  }

  outside = rest.range()
  prove every split: Split {
    if party.has_right_total() and is_split_of(split, party.holdings) {
      outside.allows(split.issued - picked(split.held, listed), split.issued)
    }
  } by {
    tally.range_allows(rest, party.shares(), listed, split)
    tally.picked_or_left_out(split.held, listed)
  }

  outside
}
