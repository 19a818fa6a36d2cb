// What the claims about a structure mean. None of this is built into the program.
part of structure

// The web says what the rows do about the target and everything above it, and no more.
pub spec fn Structure.follows(self, rows: [Declaration], target: Name) -> Bool {
  opaque
  @parties.size > 0
    and @parties[@parties.size - 1].name.key == target.key
    and has_no_repeats(keys_of(@parties))
    and every party in @parties {
      follow_rows(party.holdings, party.name.key, rows, keys_of(@parties))
    }
}

// What following the holdings relies on.
pub spec fn Structure.is_ready(self) -> Bool {
  has_all_stakes(@parties)
    and has_only_stakes(@parties)
    and @parties.size > 0
    and @parties[@parties.size - 1].is_company()
    and every party in @parties { not party.is_company() or party.is_ready() }
}

// Every holding is among its holder's stakes.
pub spec fn has_all_stakes(parties: [Party]) -> Bool {
  opaque
  every company, party in parties {
    every position, holding in party.holdings {
      0 <= holding.holder < parties.size and any stake in parties[holding.holder].stakes {
        stake.company == company and stake.position == position
      }
    }
  }
}

// Each of a party's stakes is a holding of its own.
pub spec fn has_only_stakes(parties: [Party]) -> Bool {
  opaque
  every id, party in parties {
    every stake in party.stakes { stake.is_held_by(parties, id) }
  }
}

pub spec fn Structure.has_all_problems(self) -> Bool { are_all_problems(@circles, @parties) }
