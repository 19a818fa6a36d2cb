// Quick guesses at how much an answer could matter. They only rank what might be requested, and
// none is a bound or is printed. Each is a fraction, and they're built up like this.
//
// By holding:
// - A party's *weight* is how much of the target it may hold.
// - Its *exposure* is how much of it the undecided owners may hold, all together.
// - A figure's *swing* is its width, times its holder's exposure, times its company's weight.
//
// By control:
// - A company's *prize* is how much of the target could come with controlling it.
// - The *votes at stake* on a holding are its own share if it's in the target, and otherwise its
//   company's prize. So a prize is the most that's at stake on one of that company's own holdings.
// - For each undecided owner who may command a holding, its figure's swing grows by the votes at
//   stake, or in the target by its width.
import ../control { Control }
import ../fraction { Fraction }
import ../party { PartyId, Stake }
import ../range { Range }
import ../structure { Structure }

// How far each figure could move the ranges of the owners that have been added.
pub type Swings {
  weights: List<Fraction>,
  exposure: List<Fraction>,
  by_control: Map<Stake, Fraction>,
}

pub fn Swings.new(web: Structure) -> Swings {
  exposure = List.filled(web.parties.size, fraction.zero())
  Swings { weights: weights_in_target(web), exposure, by_control: Map() }
}

// Takes what the owner holds of each party, and its control_swings.
pub fn Swings.add_owner(edit self, held: Map<PartyId, Range>, by_control: Map<Stake, Fraction>) {
  for party, holding in held { @exposure[party] = @exposure[party].plus(holding.high.value) }
  for stake, swing in by_control {
    edit total = @by_control.get_or_insert(stake, fraction.zero())
    total = total.plus(swing)
  }
}

pub fn Swings.has_exposure(self, party: PartyId) -> Bool { not @exposure[party].is_zero() }

pub fn Swings.of_figure(self, stake: Stake, holder: PartyId, width: Fraction) -> Fraction {
  by_holding = width.times(@weights[stake.company]).times(@exposure[holder])
  by_holding.plus(@by_control.get(stake) else return by_holding)
}

// These are generous, as each path counts at its upper bound.
pub fn weights_in_target(web: Structure) -> List<Fraction> {
  var weights = List.filled(web.parties.size, fraction.zero())
  weights[web.target()] = fraction.one()
  for company, party in reverse web.parties {
    if fraction.one().is_below(weights[company]) { weights[company] = fraction.one() }
    for holding in party.holdings {
      if holding.holder >= company { continue }
      through_company = holding.share.high.value.times(weights[company])
      weights[holding.holder] = weights[holding.holder].plus(through_company)
    }
  }

  weights
}

// A figure in the target moves a controlled share by its own width. Anywhere else, the narrowest
// figure can tip a majority, and so move all that hangs on it.
pub fn control_swings(web: Structure, owner: PartyId, controlled: Control) -> Map<Stake, Fraction> {
  prizes = prizes_for(web, controlled.perhaps)
  var swings = Map<Stake, Fraction>()
  for member in controlled.surely + controlled.perhaps + [owner] {
    for stake in web.parties[member].stakes {
      swing = if stake.company == web.target() {
        web.holding(stake).share.width()
      } else {
        votes_at_stake(web, stake, prizes)
      }

      if not swing.is_zero() { swings[stake] = swing }
    }
  }

  swings
}

// For each of these companies, the largest share of the target that could come with controlling it,
// directly or by way of the others.
pub fn prizes_for(web: Structure, companies: [PartyId]) -> Map<PartyId, Fraction> {
  var prizes = Map<PartyId, Fraction>()
  for company in reverse companies.sorted() {
    var most = fraction.zero()
    for stake in web.parties[company].stakes {
      votes = votes_at_stake(web, stake, prizes)
      if most.is_below(votes) { most = votes }
    }

    prizes[company] = most
  }

  prizes
}

pub fn votes_at_stake(web: Structure, stake: Stake, prizes: Map<PartyId, Fraction>) -> Fraction {
  share = web.holding(stake).share
  if stake.company == web.target() or share.is_nothing() { return share.high.value }
  prizes.get(stake.company) else fraction.zero()
}
