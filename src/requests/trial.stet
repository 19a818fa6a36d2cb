// Tries answers to one figure, to see what they would do for the undecided owners. It's only used
// to choose a request, so it has tests but no claims.
import parallel
import ../assessment { Finding }
import ../control
import ../fraction { Fraction }
import ../look_through { footholds_of, in_target, look_through }
import ../party { PartyId, Stake }
import ../range { Range }
import ../structure { Structure }
import ./estimates { control_swings }

// ## Who is undecided

// An owner who possibly crosses the threshold. No answer can bring back a measure that's cleared,
// so what's here for such a measure is empty.
pub data Undecided {
  finding: Finding,
  held: Map<PartyId, Range>,  // How much it holds of each company.
  in_doubt: Set<PartyId>,     // Only these companies' figures can move its controlled share.
  // Roughly how far each holding that it may command could move that.
  swings: Map<Stake, Fraction>,
}

pub fn Undecided.new(web: Structure, finding: Finding, threshold: Fraction) -> Undecided {
  var owner = Undecided { finding, held: Map(), in_doubt: Set(), swings: Map() }
  if not finding.holding.is_below(threshold) {
    owner.held = look_through.holdings_of(web, finding.party)
  }

  if finding.control is some(controlled) and not controlled.share.is_below(threshold) {
    owner.in_doubt = Set.of(controlled.perhaps + [web.target()])
    owner.swings = control_swings(web, finding.party, controlled)
  }

  owner
}

pub fn Undecided.has_on_path(self, web: Structure, stake: Stake) -> Bool {
  @held.has(web.holding(stake).holder) or @swings.has(stake)
}

// ## Trying a figure

pub data Figure {
  stake: Stake,
  bears_on: List<PartyId>,      // These undecided owners depend on it.
  could_settle: List<PartyId>,  // Some answer would give each of these a verdict.
}

// The verdicts gained and the narrowing are totals over all the answers that were tried.
pub data Trial { figure: Figure, verdicts_gained: Int, narrowing: Fraction }

// Tries the middle of each third of the figure's range, as if it were the answer.
pub fn try_answers(
  web: Structure,
  stake: Stake,
  affected: [read Undecided],
  threshold: Fraction,
) -> Trial {
  holding = web.holding(stake)
  answered = parallel.map([1, 3, 5], sixths => {
    answer = holding.share.low.value.plus(holding.share.width().times(fraction.of(sixths, 6)))
    with_answer(web, stake, answer)
  })

  outcomes = parallel.map(affected, owner => {
    answered.map(changed => owner.ranges_after(changed, stake.company))
  })

  var figure = Figure { stake, bears_on: [], could_settle: [] }
  var verdicts_gained = 0, narrowing = fraction.zero()
  for at, owner in affected {
    (party, so_far) = (owner.finding.party, owner.ranges())
    moved = outcomes[at].filter(outcome => outcome != so_far)
    for outcome in moved { narrowing = narrowing.plus(outcome.narrowing_from(so_far)) }

    settled = moved.count(outcome => {
      assessment.judge(outcome.holding, outcome.controlled, threshold) != :possible
    })

    verdicts_gained += settled
    if settled > 0 { figure.could_settle.push(party) }
    if owner.has_on_path(web, stake) or not moved.is_empty() { figure.bears_on.push(party) }
  }

  Trial { figure, verdicts_gained, narrowing }
}

pub fn Trial.beats(self, other: Trial) -> Bool {
  if @verdicts_gained != other.verdicts_gained { return @verdicts_gained > other.verdicts_gained }
  other.narrowing.is_below(@narrowing)
}

pub fn with_answer(take web: Structure, stake: Stake, answer: Fraction) -> Structure {
  web.parties[stake.company].holdings[stake.position].declared = range.exactly(answer)
  web.parties[stake.company].tighten_shares()
  web
}

// ## An owner's ranges after an answer

type Ranges { holding: Range, controlled: Range? }

fn Undecided.ranges(self) -> Ranges {
  Ranges { holding: @finding.holding, controlled: @finding.control?.share }
}

// Works out again whichever ranges an answer from this company could change.
fn Undecided.ranges_after(self, answered: Structure, company: PartyId) -> Ranges {
  var ranges = @ranges()
  if @held.has(company) {
    ranges.holding = in_target_after(answered, @finding.party, @held, company)
  }

  if @in_doubt.has(company) {
    ranges.controlled = control.control_of(answered, @finding.party).share
  }

  ranges
}

// The owner's holding of the target once an answer has narrowed one company's shares, given what it
// `held` before. The answer mustn't make any of them zero, so that the owner keeps its routes.
fn in_target_after(
  answered: Structure,
  owner: PartyId,
  held: Map<PartyId, Range>,
  changed: PartyId,
) -> Range {
  footholds = footholds_of(answered, owner)
  var now_held = copy held

  // This is the loop of holdings_of, from that company on. A company's range only depends on those
  // before it, even in a circle.
  for company in footholds.keys().filter(id => id >= changed).sorted() {
    foothold = footholds.get(company) else panic("a key has a value")
    holding = look_through(answered.parties[company], company, foothold, now_held)
    if company == changed and held.get(company) == holding { break }
    now_held[company] = holding
  }

  in_target(answered, now_held)
}

fn Ranges.narrowing_from(self, wider: Ranges) -> Fraction {
  by_holding = width_lost(wider.holding, @holding)
  (some(was), some(now)) = (wider.controlled, @controlled) else return by_holding
  by_holding.plus(width_lost(was, now))
}

fn width_lost(was: Range, now: Range) -> Fraction {
  if was == now { fraction.zero() } else { was.width().minus(now.width()) }
}
