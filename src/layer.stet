// Looks through one layer: how much of a company an owner holds, given how much of each of its
// holders the owner holds.
//
// Adding up each route's largest product would often overshoot, since the holders can't all have
// their largest shares at once. These bounds are the best over splits that total one whole.
import ./fraction { Fraction }
import ./range { Bound, Range }

// One holder has `share` of the company, and `owned` of that holder belongs to the owner.
pub data Route { share: Range, owned: Range }

// The routes have to cover the whole company, and their shares have to be able to total one whole.
pub fn combine(routes: [Route]) -> Range {
  // The owner holds least when everyone else holds most.
  everyone_else = routes.map(route => Route { share: route.share, owned: route.owned.complement() })
  Range { low: most(everyone_else).complement(), high: most(routes) }
}

// The owner holds most if each holder starts at its lowest share, and the spare shares go first to
// the holders of which the owner has most. Returns how much the owner has of the last to get any.
fn find_margin(routes: [Route]) -> Fraction {
  var spare = fraction.one()
  for route in routes { spare = spare.minus(route.share.low.value) }

  var best_first = copy routes
  best_first.sort_with((a, b) => b.owned.high.value.is_below(a.owned.high.value))
  for route in best_first {
    width = route.share.width()
    if not width.is_below(spare) { return route.owned.high.value }
    spare = spare.minus(width)
  }

  panic("the shares can total one whole")
}

// If the owner had `margin` of every holder, it would have that much of the company. Each route
// then adds or takes away, by how far it is from the margin. That gives an upper bound for any
// margin, and the least one for this margin.
fn most(routes: [Route]) -> Bound {
  margin = find_margin(routes)
  var value = margin, is_reached = true, total = range.nothing()
  for route in routes {
    value = value.plus(route.gain_over(margin))
    best = route.best_shares(margin)
    if best.is_empty() { is_reached = false }
    total = total.plus(best)
  }

  Bound { value, is_open: not (is_reached and total.includes_whole()) }
}

fn Route.gain_over(self, margin: Fraction) -> Fraction {
  owned = @owned.high.value
  share = if margin.is_below(owned) { @share.high.value } else { @share.low.value }
  share.times(owned.minus(margin))
}

// The shares with which this route gives all of its gain. An open bound may leave none.
fn Route.best_shares(self, margin: Fraction) -> Range {
  order = @owned.high.value.compare(margin)
  end = if order > 0 { @share.high.value } else { @share.low.value }
  best = if order == 0 { @share } else { @share.intersection(range.exactly(end)) }
  if @owned.high.is_open { best.intersection(range.nothing()) } else { best }
}
