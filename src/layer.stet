// Looks through one layer: how much of a company an owner holds, given how much of each of its
// holders the owner holds.
//
// Adding up each route's largest product would often overshoot, since the holders can't all have
// their largest shares at once. These bounds are the best over splits that total one whole.
part lemmas/layer

import ./fraction { Fraction }
import ./range { Bound, Range }
import ./ratio { Ratio }

// One holder has `share` of the company, and `owned` of that holder belongs to the owner.
pub data Route { share: Range, owned: Range }

// A real state of affairs. Each holder has `held[at]` of the company's `issued` shares, and the
// owner has `owned[at]` parts of that holder, out of `parts`.
pub spec data Reality { held: [Int], issued: Int, owned: [Int], parts: Int }

pub spec fn Reality.fits(self, routes: [Route]) -> Bool {
  @issued > 0
    and @parts > 0
    and @held.sum() == @issued
    and @held.size == routes.size
    and @owned.size == routes.size
    and every at in 0..routes.size {
      @held[at] >= 0
        and routes[at].share.allows(@held[at], @issued)
        and routes[at].owned.allows(@owned[at], @parts)
    }
}

// What the owner has through the first `count` holders, out of `issued * parts`.
pub spec fn Reality.through(self, count: Int) -> Int {
  if count <= 0 or count > @held.size or count > @owned.size { return 0 }
  @through(count - 1) + @held[count - 1] * @owned[count - 1]
}

// The routes have to cover the whole company, and their shares have to be able to total one whole.
pub fn combine(routes: [Route]) -> Range {
  // Whatever the shares really are, what the owner has through all the routes is in the result.
  claim every real: Reality {
    if real.fits(routes) {
      result.allows(real.through(routes.size), real.issued * real.parts)
    }
  }

  // The owner holds least when everyone else holds most.
  everyone_else = routes.map(route => Route { share: route.share, owned: route.owned.complement() })
  most_for_others = most(everyone_else)
  bounds = Range { low: most_for_others.complement(), high: most(routes) }
  prove every real: Reality {
    if real.fits(routes) {
      bounds.allows(real.through(routes.size), real.issued * real.parts)
    }
  } by {
    both_bounds_hold(routes, everyone_else, most_for_others, bounds, real)
  }

  bounds
}

// The owner holds most if each holder starts at its lowest share, and the spare shares go first to
// the holders of which the owner has most. Returns how much the owner has of the last to get any.
fn find_margin(routes: [Route]) -> Fraction {
  var spare = fraction.one()
  for route in routes { spare = spare.minus(route.share.low.value) }

  var best_first = copy routes
  best_first.sort_with((a, b) => b.owned.high.value.is_below(a.owned.high.value))
  for route in best_first {
    width = route.share.width()
    if not width.is_below(spare) { return route.owned.high.value }
    spare = spare.minus(width)
  }

  panic("the shares can total one whole")
}

// If the owner had `margin` of every holder, it would have that much of the company. Each route
// then adds or takes away, by how far it is from the margin. That gives an upper bound for any
// margin, and the least one for this margin.
fn most(routes: [Route]) -> Bound {
  claim limits(result, routes)

  margin = find_margin(routes)
  var total = Gain { most: fraction.zero(), shares: range.nothing(), is_reached: true }
  for at, route in routes {
    invariant every real: Reality {
      if real.fits(routes) { total.covers_first(at, margin, real) }
    }

    gain = route.gain_over(margin)
    sum = total.plus(gain)
    prove every real: Reality {
      if real.fits(routes) { sum.covers_first(at + 1, margin, real) }
    } by {
      one_more_route(routes, at, margin, total, gain, sum, real)
    }

    total = sum
  }

  is_reached = total.is_reached and total.shares.includes_whole()
  bound = Bound { value: margin.plus(total.most), is_open: not is_reached }
  prove every real: Reality {
    if real.fits(routes) { limits_in(bound, real) }
  } by {
    all_routes(routes, margin, total, bound, real)
  }

  bound
}

// The most that some routes add to the margin, and the shares with which they add that much. An
// open bound may leave no such shares.
type Gain { most: Fraction, shares: Range, is_reached: Bool }

fn Gain.plus(self, other: Gain) -> Gain {
  claim result.is_sum_of(self, other)

  Gain {
    most: @most.plus(other.most),
    shares: @shares.plus(other.shares),
    is_reached: @is_reached and other.is_reached,
  }
}

fn Route.gain_over(self, margin: Fraction) -> Gain {
  claim result.is_gain_of(self, margin)

  order = @owned.high.value.compare(margin)
  best = if order > 0 { @share.high.value } else { @share.low.value }
  lead = @owned.high.value.minus(margin)
  at_best = if order == 0 { @share } else { @share.intersection(range.exactly(best)) }
  shares = if @owned.high.is_open { at_best.intersection(range.nothing()) } else { at_best }
  gain = Gain { most: best.times(lead), shares, is_reached: not shares.is_empty() }
  prove every share: Ratio, owned: Ratio {
    if share.top >= 0
        and @share.allows(share.top, share.bottom)
        and @owned.allows(owned.top, owned.bottom) {
      gain.covers_one(margin, share, owned)
    }
  } by {
    route_bound(
      self, margin, best, lead, gain.most, share.top, share.bottom, owned.top, owned.bottom,
    )
    prove if shares.allows(share.top, share.bottom) { gain.is_reached }
    prove if not shares.allows(share.top, share.bottom) {
      (@owned.high.is_open and share.top > 0) or not (order == 0 or best.exact().equals(share))
    }
  }

  gain
}
