import ./helpers { closed, open, percents, span }

fn hundredths(low: Int, high: Int) -> Range {
  range.between(fraction.of(low, 10_000), fraction.of(high, 10_000))
}

test "a percentage stands for every share that rounds to it" {
  expect read_share(each("33.3%", "33.3 percent", " 33.3 Per Cent ")) == hundredths(3325, 3335)
  expect read_share("25%") == hundredths(2450, 2550)
  expect read_share("25.0%") == hundredths(2495, 2505)
  expect read_share("0%") == hundredths(0, 50)
  expect read_share("100%") == hundredths(9950, 10_000)
}

test "fractions and exact figures aren't widened" {
  expect read_share(each("exactly 25%", "a quarter", "1/4", "250 of 1000", "1 out of 4"))
    == percents(25, 25)
  expect read_share(each("two thirds", "Two-Thirds", "exactly 2/3"))
    == range.exactly(fraction.of(2, 3))
  expect read_share(each("half", "a half", "one half", "five tenths")) == percents(50, 50)
  expect read_share("an eighth") == hundredths(1250, 1250)
  expect read_share("all") == percents(100, 100)
  expect read_share("none") == percents(0, 0)
}

test "a band includes its ends, unless it says otherwise" {
  expect read_share(
    each(
      "between a quarter and a half",
      "between 25 and 50 percent",
      "from 25% to 50%",
      "25-50%",
      "25%–50%",
      "one-quarter - 1/2",
      "at least 25% and at most 50%",
    )
  ) == percents(25, 50)
  expect read_share(each("More than 25% but not more than 50%", "over 25%, up to 50%", ">25-50%"))
    == span(open(25), closed(50))
  expect read_share("more than 50% but less than 75%") == span(open(50), open(75))
}

test "a band may have one end, or none" {
  expect read_share(each("under 25%", "less than a quarter", "<25%")) == span(closed(0), open(25))
  expect read_share(each("up to 25%", "25% or less", "<=25%", "≤ 25%")) == percents(0, 25)
  expect read_share(each("over half", "> 50%")) == span(open(50), closed(100))
  expect read_share(each("75% or more", "not less than 75%", ">=75%")) == percents(75, 100)
  expect read_share("unknown") == percents(0, 100)
}

test "what's unclear or impossible is refused" {
  expect read_share(
    each(
      "",
      "about 25%",
      "-5%",
      "10% and 20%",
      "10% 20%",
      "33,3%",
      "1,000 of 4,000",
      "1.000 of 4000",
      "1/0",
      "1.2.3%",
      ".%",
      "between 25%",
      "under 10% to 20%",
      "25% voting",
      "33 1/3%",
      "a",
    )
  ) fails :not_understood
  expect read_share(each("25", "0.25", "25% to 50", "25 to a half", "under 25")) fails :no_unit
  expect read_share(each("100.1%", "3/2", "five quarters", "50-150%")) fails :above_whole
  expect read_share(each("50-25%", "under 0%", "over 100%", "over 5% to 5%")) fails :empty_band
}

test "two figures that may not be the ends of a band are refused" {
  expect read_share(
    each(
      "25,50% or less",
      "over 1,5% or less",
      "1% under half",
      "more than 5% below half",
      "10% and 20% or less",
      "over 25% under 50%",
    )
  ) fails :not_understood
}

test "two figures are a band just if the words between them say so" {
  low = each("10", "10%", "a tenth", "at least 10%", "10% or more", "≥10")
  between = each(" ", ", ", " and ", " but ", ", and ", ", but ", " to ", " up to ", "-")
  high = each("20%", "20% or less", "up to 20%", "not more than 20%", "<=20%", "≤ 20%")
  text = "{low}{between}{high}"

  is_band = match between {
    " to " | " up to " | "-" => true
    " " => high is "up to 20%" | "<=20%" | "≤ 20%"
    else => high != "20%" and (high != "20% or less" or low is not "10" | "10%" | "a tenth")
  }

  if is_band {
    expect read_share(text) == percents(10, 20)
  } else {
    expect read_share(text) fails :not_understood
  }
}

type Reading = read_as(Range) | refused(Problem)

fn reading_of(text: Str) -> Reading {
  share = read_share(text) catch problem { return :refused(problem) }
  :read_as(share)
}

test "\"up to\" between two ends is read or refused just as \"to\" is" {
  start = each("", "from ", "between ", "exactly ")
  low = each("25", "25%", "a quarter", "1 of 4", "none", "over 25%", "25% or more", "up to 25%")
  high = each("50", "50%", "a half", "all", "10%", "150%", "under 50%", "50% or less", "over 50%")
  expect reading_of("{start}{low} {each("up to", "Up  To")} {high}")
    == reading_of("{start}{low} to {high}")
}

// Each is a place for one figure in a declaration.
const places_for_figure: List<Text> = [
  "_",
  "exactly _",
  "over _",
  "up to _",
  "_ or more",
  "_ or less",
  "_ to all",
  "0%-_",
  "between _ and all",
  "from none to _",
  "at least _ but at most all",
  "≥0% <_",
]

test "a slash reads as \"of\" does, unless its numbers could be two partners' percentages" {
  place = places_for_figure[each(0..places_for_figure.size)]
  slash = each("/", " / ", "/0")
  for top in 0..=101 {
    for bottom in max(99 - top, 0)..=101 - top {
      with_slash = reading_of(place.replace("_", "{top}{slash}{bottom}"))
      if 1 <= top <= 99 and bottom == 100 - top {
        expect with_slash is :refused(problem) and problem.message.contains("a split")
      } else {
        expect with_slash == reading_of(place.replace("_", "{top} of {bottom}"))
      }
    }
  }
}

test "\"of\" makes a fraction even of two numbers that total 100" {
  of = each("of", "out of")
  for top in 1..=50 {
    expect read_share("{top} {of} {100 - top}") == range.exactly(fraction.of(top, 100 - top))
  }
}

test "a comma inside a figure never splits it in two" (whole: Hundredths, decimals: Hundredths) {
  before = each("", "over ", "at least ", "between ", "from ", "exactly ", "0-")
  after = each("%", "% or less", "% or more", " percent or less", "% to 100%", " of 10000 or less")
  expect read_share("{before}{whole % 100},{decimals % 100}{after}") fails :not_understood
}

type Hundredths = Int where 0 <= it <= 10_000

test "a share that was rounded is inside the range that's read" (held: Hundredths) {
  tenths = held.mul_div(1, 10, each(Round.half_up, Round.half_down)) else panic("it's small")
  share = read_share("{tenths / 10}.{tenths % 10}%")
  expect not share.intersection(hundredths(held, held)).is_empty()
}

type Places = Int where 1 <= it <= 12

test "a figure with any number of places is read as half a step each way" (
  drawn: u64,
  places: Places,
) {
  scale = 10.pow(places)
  steps = Int(drawn % u64(100 * scale + 1))
  expect read_share("{steps / scale}.{(steps % scale).zero_pad(places)}%") == range.between(
    fraction.of(max(2 * steps - 1, 0), 200 * scale),
    fraction.of(min(2 * steps + 1, 200 * scale), 200 * scale),
  )
}

test "every phrase for a limit is on the right side, and is open or closed" {
  for phrase in "at least,not less than,no less than,>=,≥".split(',') {
    expect read_share("{phrase} 30%") == percents(30, 100)
  }

  for phrase in "more than,greater than,over,above,>".split(',') {
    expect read_share("{phrase} 30%") == span(open(30), closed(100))
  }

  for phrase in "at most,not more than,no more than,up to,<=,≤".split(',') {
    expect read_share("{phrase} 30%") == percents(0, 30)
  }

  for phrase in "less than,under,below,<".split(',') {
    expect read_share("{phrase} 30%") == span(closed(0), open(30))
  }
}

test "every fraction in words has its value" {
  tops = "one two three four five six seven eight nine".words().list()
  bottoms = "halves thirds quarters fifths sixths sevenths eighths ninths tenths".words().list()
  for last, bottom in bottoms {
    for at, top in tops[..=last] {
      expect read_share("{top} {bottom}") == range.exactly(fraction.of(at + 1, last + 2))
    }
  }
}

const vocabulary: List<Text> = [
  "between", "and", "to", "-", "over", "under", "exactly", "or more", "0", "25", "100", "7.5", "%",
  "/", "a", "two", "third", "half", "all", "none", "é",
]

test "whatever is accepted lies within the whole" (choices: List<u8>) {
  text = choices.first_items(6).map(choice => vocabulary[Int(choice) % vocabulary.size]).join(" ")
  share = read_share(text) catch _ { return }
  expect not share.is_empty() and share.intersection(range.unknown()) == share
}
