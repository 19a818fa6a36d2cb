// The proof that some Ownership fits. It's worked out one party at a time, in ever smaller parts.
part of ownership

spec fn worked_out(web: Structure, splits: [Split], owner: PartyId, count: Int) -> Ownership {
  if count <= 0 or count > web.parties.size or count > splits.size {
    return Ownership { splits, owner, owned: [], parts: 1 }
  }

  earlier = worked_out(web, splits, owner, count - 1)
  (party, split) = (web.parties[count - 1], splits[count - 1])
  if party.is_company() {
    earlier.with_next(earlier.by_holder(party.holdings, split).sum(), split.issued)
  } else {
    earlier.with_next(if count - 1 == owner { earlier.parts } else { 0 }, 1)
  }
}

spec fn Ownership.with_next(self, next: Int, factor: Int) -> Ownership {
  opaque

  claim result.splits == @splits and result.owner == @owner and result.parts == @parts * factor
  claim result.owned.size == @owned.size + 1 and result.owned[@owned.size] == next
  claim every id, owned in @owned { result.owned[id] == owned * factor }

  Ownership { ..self, owned: @owned.map(owned => owned * factor) + [next], parts: @parts * factor }
}

spec fn Ownership.is_right_so_far(self, web: Structure) -> Bool {
  @parts > 0 and every id, owned in @owned {
    @is_right_about(web, id) and (owned == 0 or has_path(web, @splits, @owner, id, id))
  }
}

proof fn worked_out_is_right(web: Structure, splits: [Split], owner: PartyId, count: Int) {
  spec real = worked_out(web, splits, owner, count)

  require are_splits(splits, web, owner), has_holders_first(web), 0 <= count <= web.parties.size

  claim real.splits == splits and real.owner == owner and real.owned.size == count
  claim real.is_right_so_far(web)

  if count > 0 {
    id = count - 1
    (party, split, earlier) = (web.parties[id], splits[id], worked_out(web, splits, owner, id))
    worked_out_is_right(web, splits, owner, id)
    if party.is_company() {
      next = earlier.by_holder(party.holdings, split).sum()
      next_is_within_whole(web, earlier, id)
      next_has_path(web, earlier, id)
      stays_right(web, earlier, next, split.issued)
      by_holder_scales(earlier, party.holdings, split, next, split.issued)
      if next != 0 { longer_path(web, splits, owner, id, id, web.parties.size) }
    } else {
      stays_right(web, earlier, if id == owner { earlier.parts } else { 0 }, 1)
    }
  }
}

proof fn stays_right(web: Structure, real: Ownership, next: Int, factor: Int) {
  spec later = real.with_next(next, factor)

  require has_holders_first(web), real.is_right_so_far(web), factor > 0

  claim every id in 0..real.owned.size {
    later.is_right_about(web, id) and (later.owned[id] == 0 or real.owned[id] != 0)
  } by {
    prove real.is_right_about(web, id)
    by_holder_scales(real, web.parties[id].holdings, real.splits[id], next, factor)
  }
}

proof fn by_holder_scales(
  real: Ownership,
  holdings: [Holding],
  split: Split,
  next: Int,
  factor: Int,
) {
  spec later = real.with_next(next, factor)

  require every holding in holdings { 0 <= holding.holder < real.owned.size }

  claim later.by_holder(holdings, split).sum() == real.by_holder(holdings, split).sum() * factor

  sum_scales(real.by_holder(holdings, split), later.by_holder(holdings, split), factor)
}

proof fn sum_scales(values: [Int], scaled: [Int], factor: Int) {
  require values.size == scaled.size, every at, value in values { scaled[at] == value * factor }
  claim scaled.sum() == values.sum() * factor

  if values.size > 0 {
    sum_scales(values[..values.size - 1], scaled[..values.size - 1], factor)
  }
}

proof fn sum_is_bounded(values: [Int], held: [Int], parts: Int) {
  require values.size == held.size, every at, value in values { 0 <= value <= held[at] * parts }
  claim 0 <= values.sum() <= held.sum() * parts

  if values.size > 0 {
    sum_is_bounded(values[..values.size - 1], held[..values.size - 1], parts)
  }
}

spec fn Ownership.is_up_to(self, web: Structure, company: PartyId) -> Bool {
  are_splits(@splits, web, @owner)
    and has_holders_first(web)
    and @is_right_so_far(web)
    and @owned.size == company < web.parties.size
    and web.parties[company].is_company()
}

proof fn next_is_within_whole(web: Structure, real: Ownership, company: PartyId) {
  require real.is_up_to(web, company)

  spec split = real.splits[company]
  spec by_holder = real.by_holder(web.parties[company].holdings, split)
  claim split.issued > 0 and 0 <= by_holder.sum() <= real.parts * split.issued

  sum_is_bounded(by_holder, split.held, real.parts)
}

proof fn next_has_path(web: Structure, real: Ownership, company: PartyId) {
  require real.is_up_to(web, company)

  spec split = real.splits[company]
  spec by_holder = real.by_holder(web.parties[company].holdings, split)
  claim by_holder.sum() == 0 or has_path(web, real.splits, real.owner, company, company)

  prove every at, holding in web.parties[company].holdings {
    if by_holder[at] != 0 { has_path(web, real.splits, real.owner, company, company) }
  } by {
    longer_path(web, real.splits, real.owner, holding.holder, holding.holder, company - 1)
  }
}

proof fn longer_path(
  web: Structure,
  splits: [Split],
  owner: PartyId,
  id: PartyId,
  length: Int,
  longer: Int,
) {
  decreases length
  require has_path(web, splits, owner, id, length), length <= longer
  claim has_path(web, splits, owner, id, longer)

  if id != owner {
    prove every holding in web.parties[id].holdings {
      if has_path(web, splits, owner, holding.holder, length - 1) {
        has_path(web, splits, owner, holding.holder, longer - 1)
      }
    } by {
      longer_path(web, splits, owner, holding.holder, length - 1, longer - 1)
    }
  }
}
