test "names match whatever their case and spacing" {
  expect Name(" ÉTOILE\u{a0} Holdings") == Name {
    text: "ÉTOILE Holdings",
    key: "e\u{301}toileholdings",
    likeness: "etoileholdings",
    words: "e\u{301}toile holdings",
  }

  expect Name("(Others)").is_others()
  expect Name("Ann\u{1b}[2J").text == "Ann\u{fffd}[2J"
}

// Each row has the ways to type one letter.
const letters: List<List<Text>> = [
  ["a", "A"],
  ["e", "E"],
  ["é", "É", "e\u{301}", "E\u{301}"],
  ["i", "I", "ı", "İ", "I\u{307}"],
  ["í", "Í", "ı\u{301}", "İ\u{301}"],
  ["ß", "ẞ", "SS"],
  ["σ", "ς", "Σ"],
  ["山"],
  ["1"],
  ["."],
]

// None of these can be seen.
pub const gaps: List<Text> = [
  "",
  " ",
  "  ",
  "\t",
  "\n",
  "\u{a0}",
  "\u{3000}",
  "\u{ad}",
  "\u{200b}",
  "\u{200d}",
  "\u{200e}",
  "\u{202c}",
  "\u{2060}",
  "\u{feff}",
]

data Keystroke { letter: u8, form: u8, gap: u8 }

fn Keystroke.forms(self) -> List<Text> { letters[Int(@letter) % letters.size] }

fn Keystroke.typed(self) -> Text {
  @forms()[Int(@form) % @forms().size] + gaps[Int(@gap) % gaps.size]
}

test "two names match exactly if they have the same letters" (
  keystrokes: List<Keystroke>,
  other: List<Keystroke>,
) {
  name = Name(keystrokes.map(each => each.typed()).join(""))
  letters_in_name = keystrokes.map(each => each.forms()[0]).join("")
  letters_in_other = other.map(each => each.forms()[0]).join("")
  expect name.key == Name(letters_in_name).key
  expect (name.key == Name(letters_in_other).key) == (letters_in_name == letters_in_other)
}

test "every letter matches its other cases" {
  for code in 0..0x1_f000 {
    letter = Char.of(u32(code)) else continue
    if not unicode.is_lower(letter) and not unicode.is_upper(letter) { continue }
    for other in [unicode.upper("{letter}"), unicode.lower("{letter}")] {
      expect Name(other).key == Name("{letter}").key
    }
  }
}

test "a name's words change with a space, but not with case or invisible characters" (
  keystrokes: List<Keystroke>,
) {
  plainly = keystrokes.map(each => {
    each.forms()[0] + if each.typed().chars.any(char => char.is_space()) { " " } else { "" }
  })

  words = Name(keystrokes.map(each => each.typed()).join("")).words
  expect words == plainly.join("").words().map(word => Name(word).key).join(" ")
}

test "a likeness leaves out every accent, and each kind of punctuation" {
  for code in 0x300..=0x36f {
    accent = Char.of(u32(code)) else panic("it's a character")
    expect Name("Jo{accent}se").likeness == "jose"
  }

  for mark in "_-–([)]«’.,'&/@、".chars { expect Name("Jo{mark}se {mark}").likeness == "jose" }

  (accented, plain) = each(("Nguyễn", "NGUYEN"), ("IŞIK", "ısık"), ("Θρᾴκη", "ΘΡΑΚΗ"))
  expect Name(accented).likeness == Name(plain).likeness
}

test "a likeness keeps other marks, symbols and digits" {
  (name, other) =
    each(("ø", "o"), ("が", "か"), ("कु", "क"), ("A+B", "AB"), ("O´N", "ON"), ("A1", "A"))
  expect Name(name).likeness != Name(other).likeness
}
