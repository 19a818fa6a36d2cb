// Reads the CSV file of declarations.
import csv
import printf
import unicode
import ./range { Range }
import ./wording

// Two names are the same party if they have the same key. The text is safe to print.
pub data Name { text: Text, key: Text }

pub fn Name.new(typed: Str) -> Name {
  var spaced = ""
  for char in typed.chars {
    spaced.push_char(if char.is_space() { ' ' } else { char })
  }

  text = spaced.words().list().join(" ")
  Name { text: printf.replace_control_chars(text), key: key_of(text) }
}

// What's left of some text without its case, its spaces and its invisible characters.
fn key_of(text: Str) -> Text {
  var visible = ""
  for char in text.chars {
    if is_visible(char) { visible.push_char(char) }
  }

  // Turkish pairs I with ı and İ with i, so all four have to count as one letter.
  unicode.nfd(unicode.name_key(visible)).replace("ı", "i").replace("i\u{307}", "i")
}

fn is_visible(char: Char) -> Bool {
  not char.is_space() and not unicode.is_default_ignorable(char)
}

fn looks_blank(cell: Str) -> Bool { not cell.chars.any(char => is_visible(char)) }

// The name that stands for all of a company's holders who aren't listed.
pub const others = "(others)"

pub fn Name.is_others(self) -> Bool { @key == others }

pub data Declaration { owner: Name, company: Name, wording: Text, share: Range }

pub data Mistake { line: Int, message: Text }

// No owner has two rows for one company.
pub spec fn are_distinct(rows: [Declaration]) -> Bool {
  every later in 0..rows.size {
    every at in 0..later {
      rows[at].owner.key != rows[later].owner.key or rows[at].company.key != rows[later].company.key
    }
  }
}

// Fails with the first mistake, since a report that left a row out could clear the wrong owner.
pub fn parse(text: Str) -> List<Declaration> {
  claim if succeeds {
    are_distinct(result) and every row in result { row.share.is_possible() }
  }

  // A row or a share that isn't understood is never passed over.
  claim if succeeds {
    csv.Reader.next never failed and wording.read_share never failed
  }

  parse_rows(text) catch csv.ParseError(e) {
    fail Mistake { line: e.line, message: "{e.kind.message()}" }
  }
}

fn parse_rows(text: Str) -> List<Declaration> {
  claim if succeeds {
    are_distinct(result) and every row in result { row.share.is_possible() }
  }

  claim if succeeds {
    csv.Reader.next never failed and wording.read_share never failed
  }

  var reader = csv.named_reader(text, ',')
  reader.rename_columns(name => name.trim().lower_ascii())
  if not ["owner", "company", "share"].all(column => reader.names.has(column)) {
    fail Mistake { line: 1, message: "the header needs the columns owner, company and share" }
  }

  var declarations = List<Declaration>(), lines = Map<(Text, Text), Int>()
  while reader.next() {
    invariant every row in declarations {
      row.share.is_possible() and lines.has((row.owner.key, row.company.key))
    }

    if reader.row.all(cell => cell.is_blank()) { continue }
    declaration = parse_row(reader)

    // A second row might add to the first or replace it, and only its author knows which.
    (owner, company) = (declaration.owner, declaration.company)
    if lines.get((owner.key, company.key)) is some(first) {
      message = "{owner.text}'s share of {company.text} is already declared on line {first}"
      fail Mistake { line: reader.line, message }
    }

    lines[(owner.key, company.key)] = reader.line
    declarations.push(declaration)
  }

  declarations
}

fn parse_row(reader: csv.Reader) -> Declaration {
  claim if succeeds {
    result.share.is_possible() and wording.read_share never failed
  }

  owner = Name(required_cell(reader, "owner"))
  company = Name(required_cell(reader, "company"))
  if company.is_others() {
    fail Mistake { line: reader.line, message: "{others} isn't a company" }
  }

  declared = required_cell(reader, "share")
  share = wording.read_share(declared) catch problem {
    fail Mistake { line: reader.line, message: "the share \"{declared}\" {problem.message}" }
  }

  Declaration { owner, company, wording: declared, share }
}

fn required_cell(reader: csv.Reader, column: Str) -> Text {
  cell = unicode.trim(reader.get(column) else panic("the header has this column"))
  if looks_blank(cell) {
    fail Mistake { line: reader.line, message: "the {column} is blank" }
  }

  cell
}
