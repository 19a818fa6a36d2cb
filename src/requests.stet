// Chooses what the clerk should ask for next. Nothing here affects a verdict.
import parallel
import ./assessment { Assessment, Finding }
import ./control { Control }
import ./fraction { Fraction }
import ./look_through
import ./party { Holding, PartyId, Stake }
import ./range { Range }
import ./requests/estimates { Swings, control_swings }
import ./structure { Structure }

// Trying a figure means working its owners out again, so only the most promising are tried.
const figures_to_try = 20

// With more undecided owners than this, figures are compared on a sample of them.
const most_without_sampling = 100

// A sample has up to this many owners who have the figure on a path, and as many who don't.
const sample_size = 10

pub data Figure {
  stake: Stake,
  bears_on: List<PartyId>,      // These undecided owners depend on it.
  could_settle: List<PartyId>,  // Some answer would give each of these a verdict.
}

// An owner who possibly crosses the threshold. No answer can bring back a measure that's cleared,
// so what's here for such a measure is empty.
type Undecided {
  finding: Finding,
  held: Map<PartyId, Range>,  // How much it holds of each company.
  in_doubt: Set<PartyId>,     // Only these companies' figures can move its controlled share.
  // Roughly how far each holding that it may command could move that.
  swings: Map<Stake, Fraction>,
}

type Ranges { holding: Range, controlled: Range? }

type Candidate { stake: Stake, swing: Fraction }

// The verdicts gained and the narrowing are totals over all the answers that were tried.
type Trial { figure: Figure, verdicts_gained: Int, narrowing: Fraction }

// The inexact figure whose answer is likeliest to settle owners, or else narrows their ranges most.
// Returns none if everyone has a verdict, or no figure was found that would help.
pub fn next_figure(web: Structure, found: Assessment) -> Figure? {
  undecided = found.owners
    .filter(owner => owner.verdict == :possible)
    .map(owner => Undecided(web, owner, found.threshold))

  is_sampled = undecided.size > most_without_sampling
  var best: Trial? = none
  for candidate in candidates(web, undecided).first_items(figures_to_try) {
    affected = affected_by(candidate.stake, undecided)
    tried = if is_sampled { sample(web, candidate.stake, affected) } else { affected }
    trial = try_answers(web, candidate.stake, tried, found.threshold)

    // A figure on an owner's own path may only help together with others, so it's kept regardless.
    if trial.narrowing.is_zero() and candidate.swing.is_zero() { continue }
    if best is some(so_far) and not trial.beats(so_far) { continue }
    best = trial
  }

  figure = try best?.figure
  if not is_sampled { return figure }

  // The request names every owner that it bears on or could settle, and not just the sample's.
  try_answers(web, figure.stake, affected_by(figure.stake, undecided), found.threshold).figure
}

// No other owner's ranges can move with this figure.
fn affected_by(stake: Stake, undecided: [Undecided]) -> List<read Undecided> {
  var affected = List<read Undecided>()
  for owner in undecided {
    if owner.held.has(stake.company) or owner.in_doubt.has(stake.company) { affected.push(owner) }
  }

  affected
}

// Those who have the figure on a path are drawn apart, so that a crowd can't hide them.
fn sample(web: Structure, stake: Stake, owners: [read Undecided]) -> List<read Undecided> {
  evenly_spaced(owners.filter(owner => owner.has_on_path(web, stake)))
    + evenly_spaced(owners.filter(owner => not owner.has_on_path(web, stake)))
}

fn evenly_spaced(owners: [read Undecided]) -> List<read Undecided> {
  count = min(owners.size, sample_size)
  List.filled_by(count, at => owners[at * owners.size / count])
}

fn Undecided.has_on_path(self, web: Structure, stake: Stake) -> Bool {
  @held.has(web.holding(stake).holder) or @swings.has(stake)
}

fn Undecided.new(web: Structure, finding: Finding, threshold: Fraction) -> Undecided {
  var owner = Undecided { finding, held: Map(), in_doubt: Set(), swings: Map() }
  if not finding.holding.is_below(threshold) {
    owner.held = look_through.holdings_of(web, finding.party)
  }

  if finding.control is some(controlled) and not controlled.share.is_below(threshold) {
    owner.in_doubt = Set.of(controlled.perhaps + [web.target()])
    owner.swings = control_swings(web, finding.party, controlled)
  }

  owner
}

fn Trial.beats(self, other: Trial) -> Bool {
  if @verdicts_gained != other.verdicts_gained { return @verdicts_gained > other.verdicts_gained }
  other.narrowing.is_below(@narrowing)
}

// The inexact figures of each company that an undecided owner has a stake in, by falling swing.
// Those of other holders are included, since they limit what's left for the owner.
fn candidates(web: Structure, undecided: [Undecided]) -> List<Candidate> {
  var swings = Swings(web), in_doubt = Set<PartyId>()
  for owner in undecided {
    swings.add_owner(owner.held, owner.swings)
    in_doubt.add_all(owner.in_doubt)
  }

  var found = List<Candidate>()
  for company, party in reverse web.parties {
    if not swings.has_exposure(company) and not in_doubt.has(company) { continue }
    if party.conflict is not none { continue }
    for position, holding in party.holdings {
      width = holding.share.width()
      if width.is_zero() or is_unlisted(web, holding) { continue }
      stake = Stake { company, position }
      found.push(Candidate { stake, swing: swings.of_figure(stake, holding.holder, width) })
    }
  }

  found.sort_with((a, b) => b.swing.is_below(a.swing))
  found
}

// Tries the middle of each third of the figure's range, as if it were the answer.
fn try_answers(
  web: Structure,
  stake: Stake,
  affected: [read Undecided],
  threshold: Fraction,
) -> Trial {
  holding = web.holding(stake)
  answered = parallel.map([1, 3, 5], sixths => {
    answer = holding.share.low.value.plus(holding.share.width().times(fraction.of(sixths, 6)))
    with_answer(web, stake, answer)
  })

  outcomes = parallel.map(affected, owner => {
    answered.map(changed => owner.ranges_after(changed, stake.company))
  })

  var figure = Figure { stake, bears_on: [], could_settle: [] }
  var verdicts_gained = 0, narrowing = fraction.zero()
  for at, owner in affected {
    (party, so_far) = (owner.finding.party, owner.ranges())
    moved = outcomes[at].filter(outcome => outcome != so_far)
    for outcome in moved { narrowing = narrowing.plus(outcome.narrowing_from(so_far)) }

    settled = moved.count(outcome => {
      assessment.judge(outcome.holding, outcome.controlled, threshold) != :possible
    })

    verdicts_gained += settled
    if settled > 0 { figure.could_settle.push(party) }
    if owner.has_on_path(web, stake) or not moved.is_empty() { figure.bears_on.push(party) }
  }

  Trial { figure, verdicts_gained, narrowing }
}

fn Undecided.ranges(self) -> Ranges {
  Ranges { holding: @finding.holding, controlled: @finding.control?.share }
}

// Works out again whichever ranges an answer from this company could change.
fn Undecided.ranges_after(self, answered: Structure, company: PartyId) -> Ranges {
  var ranges = @ranges()
  if @held.has(company) {
    ranges.holding = look_through.in_target_after(answered, @finding.party, @held, company)
  }

  if @in_doubt.has(company) {
    ranges.controlled = control.control_of(answered, @finding.party).share
  }

  ranges
}

fn Ranges.narrowing_from(self, wider: Ranges) -> Fraction {
  by_holding = width_lost(wider.holding, @holding)
  (some(was), some(now)) = (wider.controlled, @controlled) else return by_holding
  by_holding.plus(width_lost(was, now))
}

fn width_lost(was: Range, now: Range) -> Fraction {
  if was == now { fraction.zero() } else { was.width().minus(now.width()) }
}

fn with_answer(take web: Structure, stake: Stake, answer: Fraction) -> Structure {
  web.parties[stake.company].holdings[stake.position].declared = range.exactly(answer)
  web.parties[stake.company].tighten_shares()
  web
}

fn is_unlisted(web: Structure, holding: Holding) -> Bool {
  web.parties[holding.holder].name.is_others()
}
