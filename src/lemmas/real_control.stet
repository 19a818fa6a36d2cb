// The proof that some RealControl fits.
part of real_control

spec fn outsiders(members: [PartyId], count: Int) -> Int {
  claim result >= 0

  if count <= 0 {
    0
  } else {
    outsiders(members, count - 1) + Int(not members.has(count - 1))
  }
}

proof fn one_less_outsider(members: [PartyId], id: PartyId, count: Int) {
  require id >= 0, not members.has(id)
  claim outsiders(members + [id], count) == outsiders(members, count) - Int(id < count)

  if count > 0 { one_less_outsider(members, id, count - 1) }
}

proof fn can_be_finished(web: Structure, start: RealControl) {
  decreases outsiders(start.members, web.parties.size)
  require start.is_built_up(web)
  claim any real: RealControl {
    real.splits == start.splits and real.owner == start.owner and real.fits(web)
  }

  prove every id in 0..web.parties.size {
    if start.has_majority(web, start.members, id) and not start.members.has(id) {
      any real: RealControl {
        real.splits == start.splits and real.owner == start.owner and real.fits(web)
      }
    }
  } by {
    next = RealControl { ..start, members: start.members + [id] }
    one_less_outsider(start.members, id, web.parties.size)
    can_be_finished(web, next)
  }
}
