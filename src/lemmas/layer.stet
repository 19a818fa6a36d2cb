// The proof that layer.stet's bounds hold.
part of layer

// What `held` shares really add to the margin, if the owner has `through` by way of them.
spec fn real_gain(margin: Ratio, held: Int, issued: Int, through: Int, parts: Int) -> Ratio {
  ratio.of(through * margin.bottom - held * margin.top * parts, issued * parts * margin.bottom)
}

// The real gain is less than the most, unless it comes from the shares that the Gain names.
spec fn Gain.covers(
  self,
  margin: Fraction,
  held: Int,
  issued: Int,
  through: Int,
  parts: Int,
) -> Bool {
  opaque
  is_best = @is_reached and @shares.allows(held, issued)
  issued > 0
    and parts > 0
    and real_gain(margin.exact(), held, issued, through, parts).precedes(@most.exact(), not is_best)
}

spec fn Gain.covers_one(self, margin: Fraction, share: Ratio, owned: Ratio) -> Bool {
  opaque
  @covers(margin, share.top, share.bottom, share.top * owned.top, owned.bottom)
}

spec fn Gain.covers_first(self, count: Int, margin: Fraction, real: Reality) -> Bool {
  0 <= count <= real.held.size
    and @covers(margin, real.held[..count].sum(), real.issued, real.through(count), real.parts)
}

spec fn Gain.is_gain_of(self, route: Route, margin: Fraction) -> Bool {
  opaque
  every share: Ratio, owned: Ratio {
    if share.top >= 0
        and route.share.allows(share.top, share.bottom)
        and route.owned.allows(owned.top, owned.bottom) {
      @covers_one(margin, share, owned)
    }
  }
}

spec fn Gain.is_sum_of(self, first: Gain, second: Gain) -> Bool {
  opaque
  @most.exact().equals(first.most.exact().plus(second.most.exact()))
    and @shares.is_sum_of(first.shares, second.shares)
    and @is_reached == (first.is_reached and second.is_reached)
}

spec fn limits_in(bound: Bound, real: Reality) -> Bool {
  opaque
  bound.allows_as_high(ratio.of(real.through(real.held.size), real.issued * real.parts))
}

spec fn limits(bound: Bound, routes: [Route]) -> Bool {
  every real: Reality {
    if real.fits(routes) { limits_in(bound, real) }
  }
}

proof fn route_bound(
  route: Route,
  margin: Fraction,
  best: Fraction,
  lead: Fraction,
  most: Fraction,
  held: Int,
  issued: Int,
  owned: Int,
  parts: Int,
) {
  spec top = route.owned.high.value.exact()

  require held >= 0, route.share.allows(held, issued), route.owned.allows(owned, parts)
  require best
    == if margin.exact().is_below(top) { route.share.high.value } else { route.share.low.value }
  require lead.exact().equals(top.minus(margin.exact()))
  require most.exact().equals(best.exact().times(lead.exact()))

  spec falls_short = (route.owned.high.is_open and held > 0)
    or not (top.equals(margin.exact()) or best.exact().equals(ratio.of(held, issued)))
  claim issued > 0 and parts > 0
  claim real_gain(margin.exact(), held, issued, held * owned, parts)
    .precedes(most.exact(), falls_short)

  share = ratio.of(held, issued)
  real_lead = ratio.of(owned, parts).minus(margin.exact())
  lead_bound(ratio.of(owned, parts), top, margin.exact(), lead.exact())
  ratio.scale_sides(real_lead, lead.exact(), share)
  share_bound(share, best.exact(), lead.exact())
  ratio.chain(share.times(real_lead), share.times(lead.exact()), best.exact().times(lead.exact()))
  ratio.substitute(most.exact(), best.exact().times(lead.exact()), share.times(real_lead))
  prove real_gain(margin.exact(), held, issued, held * owned, parts) == share.times(real_lead)
}

proof fn lead_bound(owned: Ratio, top: Ratio, margin: Ratio, lead: Ratio) {
  require owned.is_valid(), top.is_valid(), margin.is_valid(), lead.is_valid()
  require owned.is_at_most(top), lead.equals(top.minus(margin))
  claim owned.minus(margin).precedes(lead, owned.is_below(top))
  claim (lead.top > 0) == margin.is_below(top) and (lead.top == 0) == top.equals(margin)

  negated = ratio.of(-margin.top, margin.bottom)
  ratio.add_sides(owned, top, negated, negated)
}

proof fn share_bound(share: Ratio, best: Ratio, lead: Ratio) {
  require share.is_valid(), best.is_valid(), lead.is_valid()
  require if lead.top > 0 { share.is_at_most(best) } else { best.is_at_most(share) }
  claim share.times(lead).precedes(best.times(lead), lead.top != 0 and not best.equals(share))

  prove best.times(lead).minus(share.times(lead)).top
    == best.minus(share).top * lead.top * lead.bottom
}

proof fn gain_covers(
  route: Route,
  margin: Fraction,
  gain: Gain,
  held: Int,
  issued: Int,
  owned: Int,
  parts: Int,
) {
  require gain.is_gain_of(route, margin)
  require held >= 0, route.share.allows(held, issued), route.owned.allows(owned, parts)
  claim gain.covers(margin, held, issued, held * owned, parts)
}

proof fn gains_add(
  first: Gain,
  second: Gain,
  sum: Gain,
  margin: Fraction,
  held: (Int, Int),
  issued: Int,
  through: (Int, Int),
  parts: Int,
) {
  require first.covers(margin, held.0, issued, through.0, parts)
  require second.covers(margin, held.1, issued, through.1, parts)
  require sum.is_sum_of(first, second)
  claim sum.covers(margin, held.0 + held.1, issued, through.0 + through.1, parts)

  a = real_gain(margin.exact(), held.0, issued, through.0, parts)
  b = real_gain(margin.exact(), held.1, issued, through.1, parts)
  both = real_gain(margin.exact(), held.0 + held.1, issued, through.0 + through.1, parts)
  prove a.is_valid() and b.bottom == a.bottom and both == ratio.of(a.top + b.top, a.bottom)
  add_alike(a, b, first.most.exact(), second.most.exact(), sum.most.exact())
  if first.shares.allows(held.0, issued) and second.shares.allows(held.1, issued) {
    range.sum_allows(first.shares, second.shares, sum.shares, held.0, held.1, issued)
  }
}

proof fn add_alike(a: Ratio, b: Ratio, above_a: Ratio, above_b: Ratio, sum: Ratio) {
  require a.is_valid(), b.bottom == a.bottom, above_a.is_valid(), above_b.is_valid(), sum.is_valid()
  require a.is_at_most(above_a), b.is_at_most(above_b), sum.equals(above_a.plus(above_b))
  claim ratio.of(a.top + b.top, a.bottom).precedes(sum, a.is_below(above_a) or b.is_below(above_b))

  ratio.add_sides(a, above_a, b, above_b)
  ratio.substitute(a.plus(b), ratio.of(a.top + b.top, a.bottom), sum)
}

proof fn one_more_route(
  routes: [Route],
  at: Int,
  margin: Fraction,
  total: Gain,
  gain: Gain,
  sum: Gain,
  real: Reality,
) {
  require 0 <= at < routes.size, real.fits(routes), total.covers_first(at, margin, real)
  require gain.is_gain_of(routes[at], margin), sum.is_sum_of(total, gain)
  claim sum.covers_first(at + 1, margin, real)

  held = (real.held[..at].sum(), real.held[at])
  through = (real.through(at), real.held[at] * real.owned[at])
  gain_covers(routes[at], margin, gain, real.held[at], real.issued, real.owned[at], real.parts)
  gains_add(total, gain, sum, margin, held, real.issued, through, real.parts)
}

proof fn all_routes(routes: [Route], margin: Fraction, total: Gain, bound: Bound, real: Reality) {
  require real.fits(routes), total.covers_first(routes.size, margin, real)
  require bound.value.exact().equals(margin.exact().plus(total.most.exact()))
  require if total.is_reached and total.shares.allows(real.issued, real.issued) {
    not bound.is_open
  }

  claim limits_in(bound, real)

  through = real.through(routes.size)
  prove total.covers(margin, real.issued, real.issued, through, real.parts)
  gain = real_gain(margin.exact(), real.issued, real.issued, through, real.parts)
  holding = ratio.of(through, real.issued * real.parts)
  prove gain == holding.minus(margin.exact())
  add_margin(holding, margin.exact(), total.most.exact(), bound.value.exact())
}

proof fn add_margin(holding: Ratio, margin: Ratio, most: Ratio, sum: Ratio) {
  require holding.is_valid(), margin.is_valid(), most.is_valid(), sum.is_valid()
  require holding.minus(margin).is_at_most(most), sum.equals(margin.plus(most))
  claim holding.precedes(sum, holding.minus(margin).is_below(most))
}

spec fn Reality.for_everyone_else(self) -> Reality {
  Reality { ..self, owned: @owned.map(owned => @parts - owned) }
}

proof fn everyone_else_has_the_rest(real: Reality, count: Int) {
  require 0 <= count <= real.held.size, real.held.size == real.owned.size
  claim real.for_everyone_else().through(count)
    == real.held[..count].sum() * real.parts - real.through(count)

  if count > 0 { everyone_else_has_the_rest(real, count - 1) }
}

proof fn both_bounds_hold(
  routes: [Route],
  others: [Route],
  most_for_others: Bound,
  bounds: Range,
  real: Reality,
) {
  require real.fits(routes), others.size == routes.size
  require every at in 0..routes.size {
    others[at].share == routes[at].share and others[at].owned.is_complement_of(routes[at].owned)
  }

  require limits(most_for_others, others), limits(bounds.high, routes)
  require bounds.low.is_complement_of(most_for_others)
  claim bounds.allows(real.through(routes.size), real.issued * real.parts)

  rest = real.for_everyone_else()
  prove every at in 0..routes.size { others[at].owned.allows(rest.owned[at], real.parts) } by {
    range.rest_allows(routes[at].owned, others[at].owned, real.owned[at], real.parts)
  }

  prove rest.fits(others)
  prove limits_in(most_for_others, rest) and limits_in(bounds.high, real)
  everyone_else_has_the_rest(real, routes.size)
  whole = real.issued * real.parts
  prove rest.through(routes.size) == whole - real.through(routes.size)
  between_bounds(most_for_others, bounds, real.through(routes.size), whole)
}

proof fn between_bounds(most_for_others: Bound, bounds: Range, held: Int, issued: Int) {
  require issued > 0, bounds.high.allows_as_high(ratio.of(held, issued))
  require most_for_others.allows_as_high(ratio.of(issued - held, issued))
  require bounds.low.is_complement_of(most_for_others)
  claim bounds.allows(held, issued)

  least = ratio.whole(1).minus(most_for_others.value.exact())
  ratio.substitute(bounds.low.value.exact(), least, ratio.of(held, issued))
}
