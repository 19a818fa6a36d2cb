// Chooses the exact figure that the clerk should ask for next. Nothing here affects a verdict.
//
// Quick estimates make a shortlist, and trying answers to each figure on it picks the best.
import ./assessment { Assessment }
import ./fraction { Fraction }
import ./party { Holding, PartyId, Stake }
import ./requests/estimates { Swings }
import ./requests/trial { Figure, Trial, Undecided, try_answers }
import ./structure { Structure }

// Trying a figure means working its owners out again, so only the most promising are tried.
const figures_to_try = 20

// With more undecided owners than this, figures are compared on a sample of them.
const most_without_sampling = 100

// A sample has up to this many owners who have the figure on a path, and as many who don't.
const sample_size = 10

type Candidate { stake: Stake, swing: Fraction }

// The inexact figure whose answer is likeliest to settle owners, or else narrows their ranges most.
// Returns none if everyone has a verdict, or no figure was found that would help.
pub fn next_figure(web: Structure, found: Assessment) -> Figure? {
  undecided = found.owners
    .filter(owner => owner.verdict == :possible)
    .map(owner => Undecided(web, owner, found.threshold))

  ranked = candidates(web, undecided)
  best = try best_trial(web, ranked.first_items(figures_to_try), undecided, found.threshold)
  if not is_crowd(undecided) { return best.figure }

  // The request names every owner that it bears on or could settle, and not just the sample's.
  stake = best.figure.stake
  try_answers(web, stake, affected_by(stake, undecided), found.threshold).figure
}

// ## The shortlist

// The inexact figures of each company that an undecided owner has a stake in, by falling swing.
// Those of other holders are included, since they limit what's left for the owner.
fn candidates(web: Structure, undecided: [Undecided]) -> List<Candidate> {
  var swings = Swings(web), in_doubt = Set<PartyId>()
  for owner in undecided {
    swings.add_owner(owner.held, owner.swings)
    in_doubt.add_all(owner.in_doubt)
  }

  var found = List<Candidate>()
  for company, party in reverse web.parties {
    if not swings.has_exposure(company) and not in_doubt.has(company) { continue }
    if party.conflict is not none { continue }
    for position, holding in party.holdings {
      width = holding.share.width()
      if width.is_zero() or is_unlisted(web, holding) { continue }
      stake = Stake { company, position }
      found.push(Candidate { stake, swing: swings.of_figure(stake, holding.holder, width) })
    }
  }

  found.sort_with((a, b) => b.swing.is_below(a.swing))
  found
}

fn is_unlisted(web: Structure, holding: Holding) -> Bool {
  web.parties[holding.holder].name.is_others()
}

// ## The best on it

// A tie goes to the figure that's first on the list.
fn best_trial(
  web: Structure,
  shortlist: [Candidate],
  undecided: [Undecided],
  threshold: Fraction,
) -> Trial? {
  var best: Trial? = none
  for candidate in shortlist {
    judged_on = owners_to_compare(web, candidate.stake, undecided)
    trial = try_answers(web, candidate.stake, judged_on, threshold)

    // A figure on an owner's own path may only help together with others, so it's kept regardless.
    if trial.narrowing.is_zero() and candidate.swing.is_zero() { continue }
    if best is some(so_far) and not trial.beats(so_far) { continue }
    best = trial
  }

  best
}

// All whom the figure could affect, or in a crowd, a sample of them.
fn owners_to_compare(web: Structure, stake: Stake, undecided: [Undecided]) -> List<read Undecided> {
  affected = affected_by(stake, undecided)
  if not is_crowd(undecided) { return affected }

  // Those who have the figure on a path are drawn apart, so that the rest can't hide them.
  evenly_spaced(affected.filter(owner => owner.has_on_path(web, stake)))
    + evenly_spaced(affected.filter(owner => not owner.has_on_path(web, stake)))
}

fn is_crowd(undecided: [Undecided]) -> Bool { undecided.size > most_without_sampling }

// No other owner's ranges can move with this figure.
fn affected_by(stake: Stake, undecided: [Undecided]) -> List<read Undecided> {
  var affected = List<read Undecided>()
  for owner in undecided {
    if owner.held.has(stake.company) or owner.in_doubt.has(stake.company) { affected.push(owner) }
  }

  affected
}

fn evenly_spaced(owners: [read Undecided]) -> List<read Undecided> {
  count = min(owners.size, sample_size)
  List.filled_by(count, at => owners[at * owners.size / count])
}
