// What one owner could really control, for claims. None of this is built into the program.
part lemmas/real_control

import ./ownership
import ./party { Holding, PartyId }
import ./ratio { Ratio }
import ./structure { Structure }
import ./tighten { Split }

// A state of affairs in a whole web. Each company is split as `splits[id]` says. The members are
// the owner, and then the companies that it controls, in an order in which it could win them.
pub spec data RealControl { splits: [Split], owner: PartyId, members: [PartyId] }

// Whether the declarations allow this. Each company is won by the members before it, and there's no
// other to win.
pub spec fn RealControl.fits(self, web: Structure) -> Bool {
  opaque
  @is_built_up(web) and every id in 0..web.parties.size {
    if @has_majority(web, @members, id) { @members.has(id) }
  }
}

pub spec fn RealControl.is_built_up(self, web: Structure) -> Bool {
  ownership.are_splits(@splits, web, @owner)
    and @members.size > 0
    and @members[0] == @owner
    and every at in 1..@members.size { @has_majority(web, @members[..at], @members[at]) }
}

// Whether the voters together have more than half of the company.
pub spec fn RealControl.has_majority(self, web: Structure, voters: [PartyId], id: PartyId) -> Bool {
  share = @share_of(web, voters, id)
  0 <= id < web.parties.size and web.parties[id].is_company() and 2 * share.top > share.bottom
}

// What the members have of the company that was asked about.
pub spec fn RealControl.of_target(self, web: Structure) -> Ratio {
  @share_of(web, @members, web.parties.size - 1)
}

pub spec fn RealControl.share_of(self, web: Structure, voters: [PartyId], id: PartyId) -> Ratio {
  if not (0 <= id < min(web.parties.size, @splits.size) and web.parties[id].is_company()) {
    return ratio.whole(0)
  }

  (holdings, split) = (web.parties[id].holdings, @splits[id])
  ratio.of(votes(holdings, split, voters, holdings.size), split.issued)
}

// How many shares the voters have, among a company's first `count` holdings.
pub spec fn votes(holdings: [Holding], split: Split, voters: [PartyId], count: Int) -> Int {
  if count <= 0 or count > holdings.size or count > split.held.size { return 0 }
  votes(holdings, split, voters, count - 1)
    + if voters.has(holdings[count - 1].holder) { split.held[count - 1] } else { 0 }
}

// The claims about whatever fits a web aren't empty. Every choice of splits has a RealControl that
// fits, even round circles.
pub proof fn some_control_fits(web: Structure, splits: [Split], owner: PartyId) {
  require ownership.are_splits(splits, web, owner)
  claim any real: RealControl {
    real.splits == splits and real.owner == owner and real.fits(web)
  }

  can_be_finished(web, RealControl { splits, owner, members: [owner] })
}
