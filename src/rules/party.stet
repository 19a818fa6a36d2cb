// What the claims about a party mean. None of this is built into the program.
part of party

pub spec fn Party.declared(self) -> [Range] { @holdings.map(holding => holding.declared) }

pub spec fn Party.shares(self) -> [Range] { @holdings.map(holding => holding.share) }

// Whether the company could really be split this way. If its declarations conflict, any split could
// be the real one.
pub spec fn Party.may_have(self, split: Split) -> Bool {
  split.is_whole()
    and split.held.size == @holdings.size
    and (@conflict is not none or split.fits(@declared()))
}

pub spec fn Party.has_right_total(self) -> Bool { @total.adds_up(@shares(), []) }

pub spec fn Party.has_positions(self, positions: [Int]) -> Bool {
  every position in positions { 0 <= position < @holdings.size }
}

// The shares rule out no split that could be the real one.
spec fn Party.is_tightened(self) -> Bool {
  every split: Split {
    if @may_have(split) { split.fits(@shares()) }
  }
}

// What following a company's holdings relies on.
pub spec fn Party.is_ready(self) -> Bool {
  opaque
  @is_tightened() and @has_right_total()
}

// There's a conflict exactly if no split fits the declarations.
pub spec fn Party.knows_of_conflict(self) -> Bool {
  opaque
  if every holding in @holdings { holding.declared.is_possible() } {
    (@conflict is none) == tighten.can_total_whole(@declared())
  }
}

// A row lets the holder have more than nothing, or else the company's rows conflict.
pub spec fn Party.may_be_held_by(self, holder: PartyId) -> Bool {
  any holding in @holdings {
    holding.holder == holder
      and (holding.declared.high.value.exact().top != 0 or @conflict is not none)
  }
}

pub spec fn Stake.is_held_by(self, parties: [Party], holder: PartyId) -> Bool {
  0 <= @company < parties.size
    and 0 <= @position < parties[@company].holdings.size
    and parties[@company].holdings[@position].holder == holder
}
