// A slow model of the whole command, for small webs. It uses none of the program's arithmetic, and
// knows what each wording means without reading it.
//
// To afford rounded figures and open ends, it tries only the splits at the ends of the ranges. The
// smaller model in look_through.tests tries every split, so it doesn't rely on those being enough.
import ./fraction
import ./helpers { determinant }
import ./range { Bound, Range }

// A party is known by its position here. The first three are companies.
pub const names: List<Text> = ["Acme", "A", "B", "Ann", "Bob", "(others)"]
pub const others = 5
const people: List<Int> = [3, 4]

// The companies that a line of a report names, in its order.
pub fn companies_in(line: Str) -> List<Text> {
  words = line.words().map(word => "{word.trim_suffix(",").trim_suffix(".")}")
  words.filter(word => names[..3].has(word))
}

// Every company has this many shares. A declared end is a multiple of eight, so there's room to
// step one share inside each open end.
const issued = 1600

type Holder = Int where 0 <= it <= 5
type Eighths = Int where 0 <= it <= 4

pub type Style = exact | rounded_up | rounded_down | under | over | band | open_band | at_most

// A holder, roughly what it holds, and how that's put. Three of these usually fit in one company.
pub data Row { holder: Holder, eighths: Eighths, style: Style }

pub data Drawn { rows: [[Row; 3]; 3], is_layered: Bool }

type Claimed {
  wording: Text,
  low: Int,
  high: Int,
  is_low_open: Bool = false,
  is_high_open: Bool = false,
}

fn rounded(percent: Int) -> Claimed {
  Claimed { wording: "{percent}%", low: max(percent * 16 - 8, 0), high: percent * 16 + 8 }
}

fn Row.claimed(self) -> Claimed {
  (from, to) = (@eighths, @eighths + 2)
  (low, high) = (from * 200, to * 200)
  match @style {
    :exact => Claimed { wording: "{from}/8", low, high: low }
    :rounded_up => rounded((from * 25 + 1) / 2)
    :rounded_down => rounded(from * 25 / 2)
    :under => Claimed { wording: "under {to}/8", low: 0, high, is_high_open: true }
    :over => Claimed { wording: "over {from}/8", low, high: issued, is_low_open: true }
    :band => Claimed { wording: "between {from}/8 and {to}/8", low, high }
    :at_most => Claimed { wording: "at most {from}/8", low: 0, high: low }
    :open_band => Claimed {
      wording: "more than {from}/8 but less than {to}/8",
      low,
      high,
      is_low_open: true,
      is_high_open: true,
    }
  }
}

const anything = Claimed { wording: "", low: 0, high: issued }

// What each company's holders are said to hold. The unlisted ones are there even if no row is.
pub type Model { companies: List<Map<Int, Claimed>>, pub readonly rows: List<Text> }

pub fn Model.new(drawn: Drawn) -> Model {
  var model = Model { companies: [], rows: [] }
  for company, rows in drawn.rows {
    var claims = Map<Int, Claimed>()
    for row in rows {
      holder = if drawn.is_layered and row.holder <= company { company + 1 } else { row.holder }
      if claims.has(holder) { continue }
      claims[holder] = row.claimed()
      model.rows.push("{names[holder]},{names[company]},{row.claimed().wording}")
    }

    if not claims.has(others) { claims[others] = anything }
    model.companies.push(claims)
  }

  model
}

// Whether a chain of rows leads from the holder to the company. None needs more than three.
fn Model.leads(self, holder: Int, company: Int, rows_left: Int = 3) -> Bool {
  if company > 2 or rows_left == 0 { return false }
  @companies[company].any((next, _) => next == holder or @leads(holder, next, rows_left - 1))
}

fn Model.is_connected(self, party: Int) -> Bool { party == 0 or @leads(party, 0) }

// Those of Ann and Bob that a report on Acme has to name.
pub fn Model.named_owners(self) -> List<Int> { people.filter(person => @is_connected(person)) }

// Every company has unlisted holders, even if they hold nothing.
pub fn Model.all_owners(self) -> List<Int> { @named_owners() + [others] }

// The same, without the rows that say "none". Those of a company in conflict aren't believed.
fn Model.holds(self, holder: Int, company: Int, rows_left: Int = 3) -> Bool {
  if company > 2 or rows_left == 0 { return false }
  @companies[company].any((next, claimed) => {
    (claimed.high > 0 or @is_in_conflict(company))
      and (next == holder or @holds(holder, next, rows_left - 1))
  })
}

fn Model.is_in_conflict(self, company: Int) -> Bool { corners(@companies[company], 1).is_empty() }

// The names in each group of companies that hold one another, all sorted.
pub fn Model.circles(self) -> List<List<Text>> {
  var circles = List<List<Text>>()
  for company in 0..3 {
    members = [0, 1, 2].filter(other => @holds(company, other) and @holds(other, company))
    if not members.is_empty() {
      circles.push_unique(members.map(member => names[member]).sorted())
    }
  }

  circles.sorted()
}

// Whether Acme is in a circle, or a company with a stake in it is.
pub fn Model.has_circle_above(self) -> Bool {
  [0, 1, 2].any(company => (company == 0 or @holds(company, 0)) and @holds(company, company))
}

// The names of the companies that have no possible split, sorted.
pub fn Model.conflicts(self) -> List<Text> {
  [0, 1, 2].filter(company => @is_in_conflict(company)).map(company => names[company]).sorted()
}

// The splits in which all holders but one are at an end of their range, which is where a holding is
// least and most. They keep `step` shares inside each open end.
fn corners(claims: Map<Int, Claimed>, step: Int) -> List<[Int; 6]> {
  var found = List<[Int; 6]>()
  holders = claims.keys()
  lows = claims.map((_, claimed) => claimed.low + step * Int(claimed.is_low_open))
  highs = claims.map((_, claimed) => claimed.high - step * Int(claimed.is_high_open))
  for free in 0..holders.size {
    for ends in 0..1 << holders.size {
      var split = [0; 6]
      for at, holder in holders {
        if at != free {
          split[holder] = if ((ends >> at) & 1) == 0 { lows[at] } else { highs[at] }
        }
      }

      rest = issued - split.sum()
      split[holders[free]] = rest
      if lows[free] <= rest <= highs[free] { found.push_unique(split) }
    }
  }

  found
}

// In a company whose declarations conflict, each holder may have from nothing to everything, even
// if it's the only one.
fn Model.splits(self, company: Int, step: Int) -> List<[Int; 6]> {
  claims = @companies[company]
  if not corners(claims, 1).is_empty() { return corners(claims, step) }
  if claims.size == 1 {
    return corners(Map.of_pairs([(others, anything)]), step) + [[0; 6]]
  }

  corners(Map.of(claims.keys(), holder => (holder, anything)), step)
}

type Quotient { top: Int, bottom: Int }

fn Quotient.is_below(self, other: Quotient) -> Bool {
  i128(@top) * other.bottom < i128(other.top) * @bottom
}

// The least and the most that the owner holds of Acme, by Cramer's rule, which follows any circle
// forever. It's none if some companies always own all of one another.
fn Model.extremes(self, owner: Int, step: Int) -> (Quotient, Quotient)? {
  var found = List<Quotient>()
  (a_splits, b_splits) = (@splits(1, step), @splits(2, step))
  for acme in @splits(0, step) {
    for a in a_splits {
      for b in b_splits {
        by_a = [-acme[1], issued - a[1], -b[1]]
        by_b = [-acme[2], -a[2], issued - b[2]]
        top = determinant([acme[owner], a[owner], b[owner]], by_a, by_b)
        bottom = determinant([issued - acme[0], -a[0], -b[0]], by_a, by_b)
        if bottom != 0 { found.push(Quotient { top, bottom }) }
      }
    }
  }

  var least = try found.first(), most = least
  for each in found {
    if each.is_below(least) { least = each }
    if most.is_below(each) { most = each }
  }

  (least, most)
}

// An end is open if it moves when the splits step inside their open ends.
pub fn Model.holding(self, owner: Int) -> Range? {
  (least, most) = try @extremes(owner, 0)
  (inner_least, inner_most) = try @extremes(owner, 1)
  Range {
    low: Bound {
      value: fraction.of(least.top, least.bottom),
      is_open: least.is_below(inner_least),
    },
    high: Bound { value: fraction.of(most.top, most.bottom), is_open: inner_most.is_below(most) },
  }
}

// The verdict at a threshold of `eighths / 8`, in the report's word. Without circles, it's the only
// right one.
pub fn Model.verdict(self, owner: Int, eighths: Int) -> Str? {
  threshold = Quotient { top: eighths, bottom: 8 }
  (least, most) = try @extremes(owner, 0)
  (_, inner_most) = try @extremes(owner, 1)
  if not least.is_below(threshold) { return "definitely" }
  if inner_most.is_below(threshold) and not threshold.is_below(most) { "never" } else { "possibly" }
}

// The companies are named in order.
pub data Controlled { share: Range, surely: List<Text>, perhaps: List<Text> }

// Which parties vote as the owner says, if the three companies are split in this way.
fn commanded(owner: Int, splits: [[Int; 6]; 3]) -> [Bool; 6] {
  var obeys = [false; 6]
  obeys[owner] = true
  for _ in 0..3 {
    for company, split in splits {
      if 2 * votes(obeys, split) > issued { obeys[company] = true }
    }
  }

  obeys
}

fn votes(obeys: [Bool; 6], split: [Int; 6]) -> Int {
  [0, 1, 2, 3, 4, 5].sum(holder => if obeys[holder] { split[holder] } else { 0 })
}

// An end that's between two multiples of eight has stepped inside an open one.
fn end_near(shares: Int) -> Bound {
  Bound { value: fraction.of((shares + 4) / 8 * 8, issued), is_open: shares % 8 != 0 }
}

// Works out control afresh for each way to split the three companies.
pub fn Model.control(self, owner: Int) -> Controlled {
  var least = issued, most = 0, cases = 0, times_controlled = [0; 3]
  (a_splits, b_splits) = (@splits(1, 1), @splits(2, 1))
  for acme in @splits(0, 1) {
    for a in a_splits {
      for b in b_splits {
        obeys = commanded(owner, [acme, a, b])
        least = min(least, votes(obeys, acme))
        most = max(most, votes(obeys, acme))
        cases += 1
        for company in 0..3 { times_controlled[company] += Int(obeys[company]) }
      }
    }
  }

  companies = [1, 0, 2].filter(id => @is_connected(id) and times_controlled[id] > 0)
  Controlled {
    share: Range { low: end_near(least), high: end_near(most) },
    surely: companies.filter(id => times_controlled[id] == cases).map(id => names[id]),
    perhaps: companies.filter(id => times_controlled[id] < cases).map(id => names[id]),
  }
}

// The verdict by control alone, at a threshold of `eighths / 8`.
pub fn Controlled.verdict(self, eighths: Int) -> Text {
  threshold = fraction.of(eighths, 8)
  if not @share.low.value.is_below(threshold) { return "definitely" }
  is_reached = threshold.is_below(@share.high.value) or @share.high == Bound { value: threshold }
  if is_reached { "possibly" } else { "never" }
}
