// Gives every ultimate owner of a company a range and a verdict.
import ./fraction { Fraction }
import ./look_through
import ./range { Range }
import ./structure { PartyId, Structure }
import ./verdict { Verdict }

pub data Finding {
  party: PartyId,
  holding: Range,
  verdict: Verdict,
  is_under_review: Bool,  // Some path runs through a circle, or a company in conflict.
}

pub data Assessment {
  threshold: Fraction,
  owners: List<Finding>,  // The most pressing come first.
  unlisted: Finding,      // All the holders that no row names, taken together.
}

pub fn assess(web: Structure, threshold: Fraction) -> Assessment {
  var under_review = Set<PartyId>(), owners = List<Finding>(), unlisted: Finding? = none
  for circle in web.circles { under_review.extend(circle) }
  for id, party in web.parties {
    if party.conflict is not none { _ = under_review.add(id) }
  }

  for id, party in web.parties {
    if party.is_company() { continue }
    held = look_through.holdings_of(web, id)
    holding = look_through.in_target(web, held)
    finding = Finding {
      party: id,
      holding,
      verdict: verdict.classify(holding, threshold),
      is_under_review: held.any((company, _) => under_review.has(company)),
    }

    if party.name.is_others() { unlisted = finding } else { owners.push(finding) }
  }

  owners.sort_by(owner => web.parties[owner.party].name.key[..])
  owners.sort_with((a, b) => a.is_more_pressing(b))
  Assessment {
    threshold,
    owners,
    unlisted: unlisted else panic("every company has unlisted holders"),
  }
}

fn Finding.is_more_pressing(self, other: Finding) -> Bool {
  if @verdict != other.verdict { return Int(@verdict) < Int(other.verdict) }
  other.holding.high.value.is_below(@holding.high.value)
}
