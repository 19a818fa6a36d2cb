// Turns a declared share, such as "33.3 percent" or "between a quarter and a half", into a range.
part lemmas/wording

import big { Integer }
import system { no_limit }
import ./fraction { Fraction }
import ./range { Bound, Range }
import ./ratio { Ratio }

pub table Problem | message: Str {
  not_understood  | "isn't understood: write it like 33.3%, exactly 25%, 1/3, 25-50% or under 10%"
  no_unit         | "needs a percent sign"
  above_whole     | "is more than the whole company"
  empty_band      | "has no figure between its limits"
  may_be_split    | `may be a split between partners: write a percentage, or "of" as in 50 of 50`
}

pub fn read_share(text: Str) -> Range {
  claim if succeeds { result.is_possible() }

  var words = Words(text)
  share = words.share()
  if not words.is_done() { fail Problem.not_understood }
  if share.is_empty() { fail Problem.empty_band }
  share
}

// Reads digits with an optional decimal point, as a percentage.
pub fn read_percent(text: Str) -> Fraction? { (try Number.read(text)).percent() }

// The number is `digits / scale`. The scale is a power of ten, and keeps the places that were
// given.
type Number { digits: Integer, scale: Integer }
  claim @digits.value() >= 0 and @scale.value() > 0

spec fn Number.as_percent(self) -> Ratio { ratio.of(@digits.value(), 100 * @scale.value()) }

// Whether the share is at most half a step of the last digit away from this percentage.
spec fn Number.is_nearest_to(self, share: Ratio) -> Bool {
  steps = share.top * 100 * @scale.value()
  (2 * @digits.value() - 1) * share.bottom <= 2 * steps <= (2 * @digits.value() + 1) * share.bottom
}

fn Number.read(text: Str) -> Number? {
  // Every digit counts, and each one after the point makes the last step ten times smaller.
  spec whole = text.cut('.').0
  spec decimals = text.cut('.').1 else ""
  claim if result is some(number) {
    number.digits.value() == value_of_digits(whole + decimals, 10)
      and number.scale.value() == big.power(10, decimals.size)
  }

  (before, after) = text.cut('.')
  places = after else ""
  digits = try big.Nat.parse_decimal("{before}{places}", no_limit)
  Number { digits: digits.to_integer(), scale: Integer.from_int(10).pow(places.size) }
}

fn Number.percent(self) -> Fraction {
  claim result.exact().equals(@as_percent())

  Fraction(@digits, @scale.mul_int(100))
}

// The shares that round to this percentage. Both ends are included, as a tie may go either way.
fn Number.unrounded(self) -> Range {
  claim result.low.value.exact().top >= 0
  claim every share: Ratio {
    result.allows(share.top, share.bottom) == (share.is_within_whole() and @is_nearest_to(share))
  }

  // The harm: however ties were rounded, the share that the figure came from isn't left out.
  claim every share: Ratio, rounding: Round {
    if share.is_within_whole()
        and rounding is :half_up | :half_down | :half_even
        and big.is_rounded_quotient(
          @digits.value(),
          share.top * 100 * @scale.value(),
          share.bottom,
          rounding,
        ) {
      result.allows(share.top, share.bottom)
    }
  }

  middle = @percent()
  half_step = Fraction(Integer.from_int(1), @scale.mul_int(200))
  near = range.between(middle.minus(half_step), middle.plus(half_step))
  whole = range.unknown()
  within = near.intersection(whole)
  prove every share: Ratio {
    within.allows(share.top, share.bottom) == (share.is_within_whole() and @is_nearest_to(share))
  } by {
    half_steps(self, middle.exact(), half_step.exact(), near, share)
  }

  within
}

// A bare number only has a meaning at the start of a band, as in "25 to 50%".
type Amount = percent(Number) | part(Fraction) | bare(Number)

spec fn Amount.is_not_negative(self) -> Bool {
  if self is :part(part) { part.exact().top >= 0 }
}

fn Amount.value(self) -> Fraction {
  claim if succeeds and @is_not_negative() { result.exact().is_within_whole() }

  value = match self {
    :percent(number) => number.percent()
    :part(part) => part
    :bare(_) => fail Problem.no_unit
  }

  if fraction.one().is_below(value) { fail Problem.above_whole }
  value
}

type Relation = plain | at_least | over | at_most | under

// A phrase comes before any other that it starts with. Each symbol is a word of its own.
table Prefix | phrases: [Str]                                      | relation: Relation {
  at_least   | ["at least", "not less than", "no less than", "> =", "≥"] | :at_least
  over       | ["more than", "greater than", "over", "above", ">"] | :over
  at_most    | ["at most", "not more than", "no more than", "up to", "< =", "≤"] | :at_most
  under      | ["less than", "under", "below", "<"]                | :under
}

// One end of a band, or an amount by itself.
type Limit { relation: Relation, amount: Amount }

fn Limit.bound(self) -> Bound {
  Bound { value: @amount.value(), is_open: @relation is :over | :under }
}

fn Limit.by_itself(self) -> Range {
  claim if succeeds and @amount.is_not_negative() { result.low.value.exact().top >= 0 }

  // A percentage with no other words is a rounded figure, and is only refused if it's over 100%.
  claim if @relation == :plain and @amount is :percent(number) {
    fails == ratio.whole(1).is_below(number.as_percent())
  }

  claim if succeeds and @relation == :plain and @amount is :percent(number) {
    every share: Ratio {
      result.allows(share.top, share.bottom)
        == (share.is_within_whole() and number.is_nearest_to(share))
    }
  }

  bound = @bound()
  match @relation {
    :plain => if @amount is :percent(number) {
      number.unrounded()
    } else {
      range.exactly(bound.value)
    }
    :at_least | :over => Range { ..range.unknown(), low: bound }
    :at_most | :under => Range { ..range.unknown(), high: bound }
  }
}

fn band(take low: Limit, high: Limit) -> Range {
  claim if succeeds and (old low).amount.is_not_negative() { result.low.value.exact().top >= 0 }

  if low.relation is :at_most | :under or high.relation is :at_least | :over {
    fail Problem.not_understood
  }

  if low.amount is :bare(number) and high.amount is :percent(_) { low.amount = :percent(number) }
  Range { low: low.bound(), high: high.bound() }
}

const counts: List<Text> = ["one", "two", "three", "four", "five", "six", "seven", "eight", "nine"]

table Part | plural: Str | bottom: Int {
  half     | "halves"    | 2
  third    | "thirds"    | 3
  quarter  | "quarters"  | 4
  fifth    | "fifths"    | 5
  sixth    | "sixths"    | 6
  seventh  | "sevenths"  | 7
  eighth   | "eighths"   | 8
  ninth    | "ninths"    | 9
  tenth    | "tenths"    | 10
}

// The words of a declaration, in lower case, and how many have been read.
type Words { words: List<Text>, at: Size = 0 }

type CharKind = letter | digit | space | symbol

fn kind_of(char: Char) -> CharKind {
  match char {
    'a'..='z' => :letter
    '0'..='9' | '.' => :digit
    else => if char.is_space() { :space } else { :symbol }
  }
}

fn Words.new(text: Str) -> Words {
  var words = List<Text>(), previous = CharKind.space
  chars = text.lower_ascii().char_list()
  for at, char in chars {
    // "25,50%" is one figure, though not one that can be read.
    is_in_figure = char == ',' and previous == :digit and chars.get(at + 1) is some('0'..='9')
    kind = if is_in_figure { CharKind.digit } else { kind_of(char) }
    if kind != :space {
      if kind != previous or kind == :symbol { words.push("") }
      words[words.size - 1].push_char(char)
    }

    previous = kind
  }

  Words { words }
}

fn Words.is_done(self) -> Bool { @at == @words.size }

fn Words.next(edit self) -> Text {
  word = @words.get(@at) else fail Problem.not_understood
  @at += 1
  word
}

// The number of words in the first of the phrases that comes next.
fn Words.peek(self, phrases: [Str]) -> Size? {
  for phrase in phrases {
    wanted: List<Text> = phrase.words().map(word => "{word}")
    if @words[@at..].first_items(wanted.size) == wanted { return wanted.size }
  }

  none
}

// Moves past the first of the phrases that comes next, and says whether there was one.
fn Words.accept(edit self, phrases: [Str]) -> Bool {
  size = @peek(phrases) else return false
  @at += size
  true
}

fn Words.share(edit self) -> Range {
  claim if succeeds { result.low.value.exact().top >= 0 }

  if @accept(["unknown"]) { return range.unknown() }
  if @accept(["exactly"]) { return range.exactly(@amount().value()) }

  is_between = @accept(["between"])
  is_band = is_between or @accept(["from"])
  low = @limit()
  if @is_done() and not is_band { return low.by_itself() }

  if @accept(["to", "up to", "-", "–"]) or (is_between and @accept(["and"])) {
    return band(low, @limit())
  }

  // "1% under half" is a single figure, so only a symbol may follow at once, as in "≥25% <50%".
  if not @accept([", but", ", and", "but", "and", ","]) and @peek(["<", "≤"]) is none {
    fail Problem.not_understood
  }

  // "10% and 20%" may be two holdings, and so may "10% and 20% or less".
  has_prefix = Prefix.all.any(prefix => @peek(prefix.phrases) is not none)
  high = @limit()
  if not has_prefix and (low.relation == :plain or high.relation == :plain) {
    fail Problem.not_understood
  }

  band(low, high)
}

fn Words.limit(edit self) -> Limit {
  claim if succeeds { result.amount.is_not_negative() }

  for prefix in Prefix.all {
    if @accept(prefix.phrases) {
      return Limit { relation: prefix.relation, amount: @amount() }
    }
  }

  amount = @amount()
  if @accept(["or more"]) { return Limit { relation: :at_least, amount } }
  if @accept(["or less"]) { return Limit { relation: :at_most, amount } }
  Limit { relation: :plain, amount }
}

fn Words.amount(edit self) -> Amount {
  claim if succeeds { result.is_not_negative() }

  if @accept(["none"]) { return :part(fraction.zero()) }
  if @accept(["all"]) { return :part(fraction.one()) }
  if @accept(["half"]) { return :part(fraction.of(1, 2)) }

  word = @next()
  if word is "a" | "an" { return :part(@parts(1)) }
  if counts.find(word) is some(position) { return :part(@parts(position + 1)) }

  number = Number.read(word) else fail Problem.not_understood
  if @accept(["%", "percent", "per cent"]) { return :percent(number) }
  has_slash = @accept(["/"])
  if not has_slash and not @accept(["of", "out of"]) { return :bare(number) }

  // A point isn't allowed here, since "1.000" may mean a thousand shares.
  top = big.Nat.parse_decimal(word, no_limit) else fail Problem.not_understood
  bottom = big.Nat.parse_decimal(@next(), no_limit) else fail Problem.not_understood
  if bottom.is_zero() { fail Problem.not_understood }
  if has_slash and may_be_split(top, bottom) { fail Problem.may_be_split }
  :part(Fraction(top.to_integer(), bottom.to_integer()))
}

// People write 50/50 or 49/51 for the percentages of two partners.
fn may_be_split(first: big.Nat, second: big.Nat) -> Bool {
  not first.is_zero() and not second.is_zero() and first.add(second).to_u64() == 100
}

// Reads the rest of "two thirds" or "two-thirds".
fn Words.parts(edit self, count: Int) -> Fraction {
  _ = @accept(["-"])
  word = @next()
  part = Part.all.first_where(each => word == each.name or word == each.plural)
    else fail Problem.not_understood
  fraction.of(count, part.bottom)
}
