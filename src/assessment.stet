// Gives every ultimate owner of a company a range and a verdict.
import ./control { Control }
import ./fraction { Fraction }
import ./look_through
import ./names
import ./ownership { Ownership }
import ./party { PartyId }
import ./range { Range }
import ./real_control { RealControl }
import ./structure { Structure }
import ./verdict { Verdict }

pub data Finding {
  party: PartyId,
  holding: Range,
  control: Control?,  // This is none unless control is followed.
  verdict: Verdict,
  is_under_review: Bool,       // Some path meets a circle, a company in conflict or an alike name.
  is_behind_alike_name: Bool,  // It may be part of a larger owner, or have a path that was cut.
}

pub data Assessment {
  threshold: Fraction,
  follows_control: Bool,
  owners: List<Finding>,  // The most pressing come first.
  unlisted: Finding,      // All the holders that no row names, taken together.
}

// Whatever the owner really holds and controls, the ranges include it and the verdict isn't wrong
// about it. Control only counts if it's followed.
pub spec fn Finding.is_safe(
  self,
  web: Structure,
  threshold: Fraction,
  follows_control: Bool,
) -> Bool {
  opaque
  (@control is not none) == follows_control
    and (if @control is some(controlled) { controlled.is_right_about(web, @party) })
    and (every real: RealControl {
      if follows_control and real.fits(web) and real.owner == @party {
        if threshold.exact().is_at_most(real.of_target(web)) { @verdict != :cleared }
      }
    })
    and every real: Ownership {
      if real.fits(web) and real.owner == @party {
        share = real.of_target()
        @holding.allows(share.top, share.bottom)
          and (if threshold.exact().is_at_most(share) { @verdict != :cleared })
          and (if share.is_below(threshold.exact()) and @verdict == :definite {
            follows_control and always_controls(web, @party, threshold)
          })
      }
    }
}

spec fn always_controls(web: Structure, owner: PartyId, threshold: Fraction) -> Bool {
  every real: RealControl {
    if real.fits(web) and real.owner == owner { threshold.exact().is_at_most(real.of_target(web)) }
  }
}

// The holding doesn't depend on whether control is followed, and the verdict is at least as
// pressing as the holding's own. Without control, it's the holding's own.
spec fn Finding.keeps_holding(self, web: Structure, threshold: Fraction) -> Bool {
  opaque
  by_holding = verdict.classify(@holding, threshold)
  @holding == look_through.in_target(web, look_through.holdings_of(web, @party))
    and Int(@verdict) <= Int(by_holding)
    and (@control is not none or @verdict == by_holding)
}

// Every ultimate owner has a finding, and so do the unlisted holders. All of them are safe, and
// no owner lacks a mark for alike names.
pub spec fn Assessment.is_right_about(self, web: Structure) -> Bool {
  (every owner in @owners {
    owner.is_safe(web, @threshold, @follows_control) and owner.warns_of_alike_names(web)
  })
    and @unlisted.is_safe(web, @threshold, @follows_control)
    and web.parties.get(@unlisted.party)?.name.key == names.others
    and every id, party in web.parties {
      party.is_company() or party.name.is_others() or any owner in @owners { owner.party == id }
    }
}

// The owner is marked if an alike name could have split it in two, or cut one of its paths.
spec fn Finding.warns_of_alike_names(self, web: Structure) -> Bool {
  0 <= @party < web.parties.size
    and if web.register.is_behind_alike_name(web.parties[@party].name.key) {
      @is_under_review and @is_behind_alike_name
    }
}

pub fn assess(web: Structure, threshold: Fraction, follows_control: Bool = false) -> Assessment {
  proved require web.is_ready()
  claim result.threshold == threshold and result.follows_control == follows_control
  claim result.is_right_about(web)
  claim every owner in result.owners + [result.unlisted] { owner.keeps_holding(web, threshold) }

  var under_review = Set<PartyId>(), owners = List<Finding>(), unlisted: Finding? = none
  for circle in web.circles { under_review.extend(circle) }
  for id, party in web.parties {
    if party.conflict is not none { _ = under_review.add(id) }
  }

  behind_alike_names = web.register.behind_alike_names()
  for id, party in web.parties {
    invariant every owner in owners {
      owner.is_safe(web, threshold, follows_control) and owner.warns_of_alike_names(web)
    }

    invariant every owner in owners { owner.keeps_holding(web, threshold) }
    invariant if unlisted is some(found) { found.keeps_holding(web, threshold) }
    invariant if unlisted is some(found) {
      found.is_safe(web, threshold, follows_control)
        and web.parties.get(found.party)?.name.key == names.others
    }

    invariant every done, earlier in web.parties[..id] {
      earlier.is_company()
        or earlier.name.is_others()
        or any owner in owners { owner.party == done }
    }

    if party.is_company() { continue }
    finding = assess_owner(web, id, threshold, follows_control, under_review, behind_alike_names)
    if party.name.is_others() { unlisted = finding } else { owners.push(finding) }
  }

  owners.sort_by(owner => web.parties[owner.party].name.key[..])
  owners.sort_with((a, b) => a.is_more_pressing(b))
  Assessment {
    threshold,
    follows_control,
    owners,
    unlisted: unlisted else panic("every company has unlisted holders"),
  }
}

fn assess_owner(
  web: Structure,
  owner: PartyId,
  threshold: Fraction,
  follows_control: Bool,
  under_review: Set<PartyId>,
  behind_alike_names: Set<Text>,
) -> Finding {
  proved require web.is_ready() and 0 <= owner < web.parties.size
  proved require every key: Text {
    if web.register.is_behind_alike_name(key) { behind_alike_names.has(key) }
  }

  claim result.party == owner and result.warns_of_alike_names(web)
  claim result.is_safe(web, threshold, follows_control)
  claim result.keeps_holding(web, threshold)

  held = look_through.holdings_of(web, owner)
  holding = look_through.in_target(web, held)
  controlled: Control? = if follows_control { control.control_of(web, owner) } else { none }
  is_behind_alike_name = behind_alike_names.has(web.parties[owner].name.key)

  Finding {
    party: owner,
    holding,
    control: controlled,
    verdict: judge(holding, controlled?.share, threshold),
    is_under_review: held.any((company, _) => under_review.has(company)) or is_behind_alike_name,
    is_behind_alike_name,
  }
}

pub fn judge(holding: Range, controlled: Range?, threshold: Fraction) -> Verdict {
  by_holding = verdict.classify(holding, threshold)
  share = controlled else return by_holding
  verdict.either(by_holding, verdict.classify(share, threshold))
}

fn Finding.is_more_pressing(self, other: Finding) -> Bool {
  if @verdict != other.verdict { return Int(@verdict) < Int(other.verdict) }
  other.holding.high.value.is_below(@holding.high.value)
}
