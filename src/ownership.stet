// What one owner could really hold, for claims. None of this is built into the program.
part lemmas/ownership

import ./party { Holding, PartyId }
import ./range { Range }
import ./ratio { Ratio }
import ./structure { Structure }
import ./tighten { Split }

// A state of affairs in a whole web. Each company is split as `splits[id]` says, and the owner has
// `owned[id]` parts of each party, out of `parts`.
pub spec data Ownership { splits: [Split], owner: PartyId, owned: [Int], parts: Int }

// Whether the declarations allow this. Once the splits are chosen, these rules leave one value for
// each holding: the sum, over all the paths from the owner, of the product of the shares on the
// path. That includes the paths that go round a circle any number of times.
pub spec fn Ownership.fits(self, web: Structure) -> Bool {
  opaque
  are_splits(@splits, web, @owner)
    and @parts > 0
    and @owned.size == web.parties.size
    and every id in 0..web.parties.size { @is_right_about(web, id) }
}

// Every company is split in a way that it may be, and the owner isn't one.
pub spec fn are_splits(splits: [Split], web: Structure, owner: PartyId) -> Bool {
  splits.size == web.parties.size
    and 0 <= owner < web.parties.size
    and not web.parties[owner].is_company()
    and every id, party in web.parties { not party.is_company() or party.may_have(splits[id]) }
}

// The owner has all of itself, nothing that no path leads to, and of a company what it has through
// that company's holders.
pub spec fn Ownership.is_right_about(self, web: Structure, id: PartyId) -> Bool {
  if not (0 <= id < min(web.parties.size, min(@owned.size, @splits.size))) { return false }
  (party, split, owned) = (web.parties[id], @splits[id], @owned[id])
  0 <= owned <= @parts
    and (id != @owner or owned == @parts)
    and (owned == 0 or has_path(web, @splits, @owner, id, web.parties.size))
    and (not party.is_company() or owned * split.issued == @by_holder(party.holdings, split).sum())
}

// What the owner has through each holder of a company, out of `split.issued * parts`.
pub spec fn Ownership.by_holder(self, holdings: [Holding], split: Split) -> [Int] {
  opaque

  claim result.size == holdings.size
  claim every at, holding in holdings {
    result[at] == (split.held.get(at) else 0) * (@owned.get(holding.holder) else 0)
  }

  range_list(0, holdings.size)
    .map(at => (split.held.get(at) else 0) * (@owned.get(holdings[at].holder) else 0))
}

// Whether at most `length` holdings, none of them zero, lead from the owner to the party.
pub spec fn has_path(
  web: Structure,
  splits: [Split],
  owner: PartyId,
  id: PartyId,
  length: Int,
) -> Bool {
  decreases length

  if id == owner { return true }
  if length <= 0 or not (0 <= id < min(web.parties.size, splits.size)) { return false }
  any at, holding in web.parties[id].holdings {
    (splits[id].held.get(at) else 0) > 0
      and has_path(web, splits, owner, holding.holder, length - 1)
  }
}

// Whether the range includes what the owner has of the party.
pub spec fn Ownership.is_in(self, holding: Range, id: PartyId) -> Bool {
  0 <= id < @owned.size and holding.allows(@owned[id], @parts)
}

// What the owner has of the company that was asked about.
pub spec fn Ownership.of_target(self) -> Ratio { ratio.of(@owned.last() else 0, @parts) }

// The claims about whatever fits a web aren't empty. Where holders come before their companies,
// every choice of splits has an Ownership that fits.
pub proof fn some_ownership_fits(web: Structure, splits: [Split], owner: PartyId) {
  require are_splits(splits, web, owner), has_holders_first(web)
  claim any real: Ownership {
    real.splits == splits and real.owner == owner and real.fits(web)
  }

  worked_out_is_right(web, splits, owner, web.parties.size)

  // This is the Ownership that shows it.
  prove worked_out(web, splits, owner, web.parties.size).fits(web)
}

pub spec fn has_holders_first(web: Structure) -> Bool {
  every company, party in web.parties {
    every holding in party.holdings { 0 <= holding.holder < company }
  }
}
