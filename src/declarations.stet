// Reads the CSV file of declarations.
import csv
import unicode
import ./names { Name, looks_blank }
import ./range { Range }
import ./wording

pub data Declaration { owner: Name, company: Name, wording: Text, share: Range }

pub data Mistake { line: Int, message: Text }

// No owner has two rows for one company.
pub spec fn are_distinct(rows: [Declaration]) -> Bool {
  every later in 0..rows.size {
    every at in 0..later {
      rows[at].owner.key != rows[later].owner.key or rows[at].company.key != rows[later].company.key
    }
  }
}

// Fails with the first mistake, since a report that left a row out could clear the wrong owner.
pub fn parse(text: Str) -> List<Declaration> {
  claim if succeeds {
    are_distinct(result) and every row in result { row.share.is_possible() }
  }

  // A row or a share that isn't understood is never passed over.
  claim if succeeds {
    csv.Reader.next never failed and wording.read_share never failed
  }

  var reader = csv.reader(text, ',')
  columns = read_header(edit reader)
  var declarations = List<Declaration>(), lines = Map<(Text, Text), Int>()
  while next_filled_row(edit reader) {
    invariant every row in declarations {
      row.share.is_possible() and lines.has((row.owner.key, row.company.key))
    }

    declaration = parse_row(reader, columns)

    // A second row might add to the first or replace it, and only its author knows which.
    (owner, company) = (declaration.owner, declaration.company)
    if lines.get((owner.key, company.key)) is some(first) {
      message = "{owner.text}'s share of {company.text} is already declared on line {first}"
      fail Mistake { line: reader.line, message }
    }

    lines[(owner.key, company.key)] = reader.line
    declarations.push(declaration)
  }

  declarations
}

// Moves to the next row that isn't blank, and says whether there was one.
fn next_filled_row(edit reader: csv.Reader) -> Bool {
  claim if succeeds { csv.Reader.next never failed }

  while next_row(edit reader) {
    if not reader.row.all(cell => looks_blank(cell)) { return true }
  }

  false
}

// Reads one row, which has to end on its own line. Two stray quotes, such as ditto marks, would
// make one cell of all the rows between them.
fn next_row(edit reader: csv.Reader) -> Bool {
  claim if succeeds { csv.Reader.next never failed }

  has_row = reader.next() catch e {
    if e.kind == :unclosed_quote or e.line > reader.line { fail spans_lines(reader) }
    fail Mistake { line: e.line, message: "{e.kind.message()}" }
  }

  if has_row and reader.row.any(cell => cell.has('\n') or cell.has('\r')) {
    fail spans_lines(reader)
  }

  has_row
}

// The first cell of a row to span lines begins on the same line as the row.
fn spans_lines(reader: csv.Reader) -> Mistake {
  advice = "look for a stray quote, or take out the line break"
  Mistake { line: reader.line, message: "a quoted cell doesn't end on this line: {advice}" }
}

// Returns the names of the columns, in lower case.
fn read_header(edit reader: csv.Reader) -> List<Text> {
  claim if succeeds { csv.Reader.next never failed }

  missing = "the header needs the columns owner, company and share"
  if not next_filled_row(edit reader) { fail Mistake { line: 1, message: missing } }

  columns = reader.row.map(name => name.trim().lower_ascii())
  for needed in ["owner", "company", "share"] {
    match columns.count(column => column == needed) {
      0 => fail Mistake { line: reader.line, message: missing }
      1 => {}
      else => fail Mistake { line: reader.line, message: "the header has {needed} more than once" }
    }
  }

  columns
}

fn parse_row(reader: csv.Reader, columns: [Text]) -> Declaration {
  claim if succeeds {
    result.share.is_possible() and wording.read_share never failed
  }

  if reader.row.size != columns.size {
    fail Mistake {
      line: reader.line,
      message: "the row and the header have different numbers of cells",
    }
  }

  owner = Name(required_cell(reader, columns, "owner"))
  company = Name(required_cell(reader, columns, "company"))
  if company.is_others() {
    fail Mistake { line: reader.line, message: "{names.others} isn't a company" }
  }

  declared = required_cell(reader, columns, "share")
  share = wording.read_share(declared) catch problem {
    fail Mistake { line: reader.line, message: "the share \"{declared}\" {problem.message}" }
  }

  Declaration { owner, company, wording: declared, share }
}

fn required_cell(reader: csv.Reader, columns: [Text], column: Str) -> Text {
  position = columns.find_where(name => name == column) else panic("the header has this column")
  cell = unicode.trim(reader.row[position])
  if looks_blank(cell) {
    fail Mistake { line: reader.line, message: "the {column} is blank" }
  }

  cell
}
