// Chooses which company to ask for the holders that no row names. Nothing here affects a verdict.
import ../assessment { Assessment }
import ../fraction { Fraction }
import ../party { PartyId, Stake }
import ../structure { Structure }
import ./estimates { prizes_for, votes_at_stake, weights_in_target }

// The company whose unlisted holders could have the most, if unlisted holders could hide an owner.
// If they could only do so by control, it's the one where they could command the most.
pub fn next_list_of_holders(web: Structure, found: Assessment) -> PartyId? {
  if found.unlisted.verdict == :cleared { return none }

  stakes = web.parties[found.unlisted.party].stakes
  if found.unlisted.control is some(controlled)
      and found.unlisted.holding.is_below(found.threshold) {
    prizes = prizes_for(web, controlled.surely + controlled.perhaps)
    company = with_most_at_stake(web, stakes, stake => votes_at_stake(web, stake, prizes))
    if company is not none { return company }
  }

  weights = weights_in_target(web)
  with_most_at_stake(
    web,
    stakes,
    stake => web.holding(stake).share.high.value.times(weights[stake.company]),
  )
}

// Passes over a company that's in conflict, or where nothing is at stake.
fn with_most_at_stake(web: Structure, stakes: [Stake], measure: fn(Stake) -> Fraction) -> PartyId? {
  var best: PartyId? = none, most = fraction.zero()
  for stake in reverse stakes {
    if web.parties[stake.company].conflict is not none { continue }
    at_stake = measure(stake)
    if most.is_below(at_stake) {
      best = stake.company
      most = at_stake
    }
  }

  best
}
