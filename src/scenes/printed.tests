// Takes a printed report apart, for the tests that don't compare the whole of its text.
import server/scenarios { CommandResult }

pub data OwnerRow { name: Text, verdict: Text, ranges: List<Text>, is_marked: Bool }

// All that was printed is here, except for how wide the owners' table is.
pub data Report {
  columns: List<Text>,  // These are the headings of the owners' table, if there is one.
  owners: List<OwnerRow>,
  paragraphs: List<List<Text>>,  // The second has just the lines that come after that table.
}

const mark = " (see review)"

pub fn Report.new(result: CommandResult) -> Report {
  text = result.stdout.strip_suffix("\n") else panic("a report ends its last line")
  var paragraphs = text.split_text("\n\n").map(each => each.split('\n').map(line => "{line}"))

  // Two spaces in a row only come between cells.
  table_size = paragraphs[1].find_where(line => not line.contains("  ")) else paragraphs[1].size
  lines = copy paragraphs[1][..table_size]
  paragraphs[1].remove_range(0, table_size)
  headings = lines.first() else return Report { columns: [], owners: [], paragraphs }
  Report { columns: cells_of(headings), owners: lines[1..].map(line => OwnerRow(line)), paragraphs }
}

fn OwnerRow.new(line: Str) -> OwnerRow {
  cells = cells_of(line.trim_suffix(mark))
  OwnerRow {
    name: cells[0],
    verdict: cells[1],
    ranges: cells[2..],
    is_marked: line.ends_with(mark),
  }
}

fn cells_of(line: Str) -> List<Text> {
  line.split_text("  ").filter(cell => not cell.is_blank()).map(cell => "{cell.trim()}")
}

pub fn Report.owner(self, name: Str) -> OwnerRow {
  @owners.first_where(row => row.name == name) else panic("the owner has a row")
}

// The owner's row, with single spaces.
pub fn Report.row_of(self, name: Str) -> Text {
  row = @owner(name)
  "{row.name} {row.verdict} {row.ranges.join(" ")}{if row.is_marked { mark } else { "" }}"
}

// Unlisted holders have a sentence in place of a row, and it never says "definitely".
pub fn Report.verdict_on(self, name: Str) -> Text {
  if name != "(others)" { return @owner(name).verdict }
  is_enough =
    @lines_starting("Unlisted holders").any(line => line.contains("which is enough to hide"))
  if is_enough { "possibly" } else { "never" }
}

pub fn Report.lines_starting(self, prefix: Str) -> List<Text> {
  @paragraphs.flat_map(lines => lines.filter(line => line.starts_with(prefix)))
}

// This is empty if there's no such heading.
pub fn Report.lines_under(self, heading: Str) -> List<Text> {
  lines = @paragraphs.first_where(each => each.first() == heading) else return []
  lines[1..]
}
