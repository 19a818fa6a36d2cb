// Chooses which small owners to leave out of the report. Nothing here affects a verdict.
import ./assessment { Assessment, Finding }
import ./fraction { Fraction }
import ./ownership { Ownership }
import ./party { PartyId }
import ./real_control { RealControl }
import ./structure { Structure }

pub data Selection { shown: List<Finding>, hidden_count: Int }

// The rule: those who should be hidden are counted, and the rest are shown, unchanged and in order.
pub spec fn Selection.divides(self, owners: [Finding], limit: Fraction?) -> Bool {
  identical(@shown, owners.filter(owner => not should_hide(owner, limit)))
    and @hidden_count == owners.count(owner => should_hide(owner, limit))
    and @shown.size + @hidden_count == owners.size
}

spec fn should_hide(owner: Finding, limit: Fraction?) -> Bool {
  share = limit else return false
  (most, is_under) = (owner.holding.high.value.exact(), owner.holding.high.is_open)
  is_small = most.is_below(share.exact()) or (is_under and most.equals(share.exact()))
  is_small and owner.verdict == :cleared and not owner.is_behind_alike_name
}

// The harm: however the companies are really split, nobody is hidden who matters to the clerk.
pub spec fn Selection.keeps_all_who_matter(
  self,
  web: Structure,
  found: Assessment,
  limit: Fraction,
) -> Bool {
  every owner in found.owners {
    if could_hold(web, owner.party, limit)
        or could_hold(web, owner.party, found.threshold)
        or (found.follows_control and could_control(web, owner.party, found.threshold))
        or has_alike_name_on_path(web, owner.party) {
      @shown.has(owner)
    }
  }
}

spec fn could_hold(web: Structure, owner: PartyId, share: Fraction) -> Bool {
  any real: Ownership {
    real.fits(web) and real.owner == owner and share.exact().is_at_most(real.of_target())
  }
}

spec fn could_control(web: Structure, owner: PartyId, share: Fraction) -> Bool {
  any real: RealControl {
    real.fits(web) and real.owner == owner and share.exact().is_at_most(real.of_target(web))
  }
}

spec fn has_alike_name_on_path(web: Structure, owner: PartyId) -> Bool {
  web.parties.get(owner) is some(party) and web.register.is_behind_alike_name(party.name.key)
}

// With no limit, every owner is shown.
pub fn select(found: Assessment, limit: Fraction?) -> Selection {
  claim result.divides(found.owners, limit)
  claim every web: Structure {
    if found.is_right_about(web) and limit is some(share) {
      result.keeps_all_who_matter(web, found, share)
    }
  }

  shown = found.owners.filter(owner => not is_hidden(owner, limit))
  Selection { shown, hidden_count: found.owners.size - shown.size }
}

// The report calls hidden owners cleared, so being small isn't enough. A small owner can cross the
// threshold by control or if the limit is above it, and an alike name can make a large one look
// small.
fn is_hidden(owner: Finding, limit: Fraction?) -> Bool {
  claim result == should_hide(owner, limit)

  limit is some(share)
    and owner.holding.is_below(share)
    and owner.verdict == :cleared
    and not owner.is_behind_alike_name
}
