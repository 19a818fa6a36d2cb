// One party, and for a company, who holds it and how much each of them may hold.
part rules/party

import ./names { Name }
import ./range { Range }
import ./tally { Tally }
import ./tighten { Conflict, Split }

// A party's position in its Structure, or in its Register.
pub type PartyId = Int

pub data Holding {
  holder: PartyId,
  wording: Text?,  // This is none for unlisted holders that no row mentions.
  declared: Range,
  share: Range,  // This is the declared range, tightened.
}

// Where to find a holding.
pub data Stake { company: PartyId, position: Int }

pub data Party {
  name: Name,
  holdings: List<Holding> = [],  // Who holds this party. A company's always cover the whole of it.
  total: Tally = Tally([]),      // This adds up their tightened shares.
  conflict: Conflict? = none,
  stakes: List<Stake> = [],  // What this party holds. A Register leaves it empty.
}

pub fn Party.is_company(self) -> Bool { not @holdings.is_empty() }

// Whether the holding is declared to be nothing. That isn't believed of a company in conflict.
pub fn Party.rules_out(self, holding: Holding) -> Bool {
  holding.declared.is_nothing() and @conflict is none
}

// The parties that may hold some of this one.
pub fn Party.holders(self) -> List<PartyId> {
  @holdings.filter(holding => not @rules_out(holding)).map(holding => holding.holder)
}

pub fn Party.tighten_shares(edit self) {
  claim @is_ready() and @knows_of_conflict()

  // Nothing that was declared is changed.
  claim @name == old @name and @stakes == old @stakes and @holdings.size == old @holdings.size
  claim every position, holding in @holdings {
    holding == Holding { ..(old @holdings)[position], share: holding.share }
  }

  declared = @holdings.map(holding => holding.declared)
  var shares = List<Range>()
  match tighten.tighten(declared) {
    :tightened(tightened) => (@conflict, shares) = (none, tightened)

    // Any of the declarations could be the wrong one, so none of them is relied on.
    :conflict(conflict) => (@conflict, shares) = (conflict, declared.map(_ => range.unknown()))
  }

  for position, share in shares { @holdings[position].share = share }
  @total = Tally(shares)
  prove @declared() == declared and @shares() == shares
}
