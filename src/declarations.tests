import ./helpers { percents }
import ./names { gaps }

fn mistake_in(rows: Str) -> Text {
  _ = parse("owner,company,share\n{rows}") catch e { return "{e.line}: {e.message}" }
  "none"
}

test "columns are found by name, as a spreadsheet saves them" {
  text = "\u{feff}Share, Note, Company, Owner\r\n 25-50% ,x,Acme,\"Lee, Ann\"\r\n,,,\r\n"
  expected = Declaration {
    owner: Name("Lee, Ann"),
    company: Name("Acme"),
    wording: "25-50%",
    share: percents(25, 50),
  }

  expect parse(text) == [expected]
}

test "a line of spaces, and two extra columns with one name, are ignored" {
  text = each(
    "owner,company,share\nAnn,Acme,5%\n  \n",
    "owner,note,company,note,share\nAnn,x,Acme,y,5%\n",
  )

  expect parse(text) == parse("owner,company,share\nAnn,Acme,5%")
}

test "a name with nothing to see is blank" {
  gap = gaps[each(0..gaps.size)]
  (row, column) = each(("\"{gap}\",Acme,5%", "owner"), ("Ann,\"{gap}\",5%", "company"))
  if gap == "\n" {
    expect mistake_in(row).starts_with("2: a quoted cell doesn't end on this line")
  } else {
    expect mistake_in(row) == "2: the {column} is blank"
  }
}

test "a mistake is refused, with its line" {
  expect mistake_in("Ann,Acme,5%\n\nBob,Acme,25") == `4: the share "25" needs a percent sign`
  expect mistake_in("Ann,Acme,5%\nann,ACME,6%")
    == "3: ann's share of ACME is already declared on line 2"
  expect mistake_in(" ,Acme,5%") == "2: the owner is blank"
  expect mistake_in("Ann,Acme,") == "2: the share is blank"
  expect mistake_in("Ann,(others),5%") == "2: (others) isn't a company"
  expect mistake_in(each("Ann,Acme,33,3%", "Ann,Acme", "\"Ann,Acme,5%")).starts_with("2: ")
  expect parse(each("", "Ann,Acme,5%\n")) fails Mistake { line: 1, .. }
}

type Few = Int where 0 <= it <= 5

// A blank row goes above the row at `above`, and has `width` commas.
data BlankRow { above: Few, width: Few, gap: u8 }

test "blank rows and extra columns change nothing" (
  blanks: List<BlankRow>,
  columns: List<(Few, Bool)>,
) {
  var rows: List<List<Text>> = [
    ["owner", "company", "share"],
    ["Ann", "Acme", "5%"],
    ["Bob", "Acme", "half"],
  ]
  expected = parse(rows.map(row => row.join(",")).join("\n"))
  for (position, is_named) in columns {
    for edit row in rows {
      row.insert(min(position, row.size), if is_named { "note" } else { "" })
    }
  }

  for blank in blanks {
    rows.insert(
      min(blank.above, rows.size),
      List.filled(blank.width + 1, gaps[Int(blank.gap) % gaps.size]),
    )
  }

  expect parse(rows.map(row => row.join(",")).join("\n")) == expected
}

test "a column that's needed has to be there just once" {
  header = each("owner,company", "owner,company,share,Share", "Owner,owner,company,share")
  expect parse("{header}\n") fails Mistake { line: 1, .. }
}

type Line = plain | blank | commas | no_owner | no_company | no_share | no_unit | unclear

test "each row that isn't blank is read, or else the file is refused there" (drawn: List<Line>) {
  var rows = List<Text>(), owners = List<Text>(), first_mistake: Int? = none
  for at, line in drawn {
    rows.push(match line {
      :plain => "Owner {at},Acme,5%"
      :blank => ""
      :commas => " , ,"
      :no_owner => ",Acme,5%"
      :no_company => "Owner {at},,5%"
      :no_share => "Owner {at},Acme,"
      :no_unit => "Owner {at},Acme,5"
      :unclear => "Owner {at},Acme,5% or so"
    })

    if line == :plain { owners.push("Owner {at}") }
    if line is not :plain | :blank | :commas and first_mistake is none { first_mistake = at + 2 }
  }

  if first_mistake is some(line) {
    expect mistake_in(rows.join("\n")).starts_with("{line}: ")
  } else {
    expect parse("owner,company,share\n{rows.join("\n")}").map(row => row.owner.text) == owners
  }
}

type Column = Int where 0 <= it <= 3

// What's typed over one cell of a good file, whose first line is the header.
data Slip { line: Few, column: Column, typed: Typed }

table Typed | text: Str {
  ditto     | `"`
  opening   | `"1 High Street`
  closing   | `London"`
  quoted    | `"x, y"`
  escaped   | `""""`
  nothing   | ""
}

// Whether a quote is still open at the end of the line.
fn runs_on(line: Str) -> Bool {
  _ = csv.rows(line, ',') catch e { return e.kind == :unclosed_quote }
  false
}

test "each line is read as it would be by itself, wherever quotes are typed" (
  slips: [Slip; 3],
  has_crlf: Bool,
) {
  var cells: List<List<Text>> = [["owner", "company", "share", "note"]]
  for at in 1..=5 {
    cells.push(if at == 3 { ["", "", "", ""] } else { ["Owner {at}", "Firm {at}", "5%", "note"] })
  }

  for slip in slips { cells[slip.line][slip.column] = slip.typed.text }
  lines = cells.map(row => row.join(","))
  text = lines.join(if has_crlf { "\r\n" } else { "\n" })

  var expected = List<Declaration>()
  for at, line in lines {
    if runs_on(line) {
      expect parse(text) fails Mistake { line: refused, message }
        and refused == at + 1
        and message.contains("stray quote")
      return
    }

    by_itself = parse(if at == 0 { line } else { "{lines[0]}\n{line}" }) catch e {
      expect parse(text) fails Mistake { line: refused, message }
        and refused == at + 1
        and message == e.message
      return
    }

    expected.append(by_itself)
  }

  expect parse(text) == expected
}

test "a cell that spans lines is refused where it begins, in any column of any row" {
  var cells: List<List<Text>> = [
    ["owner", "company", "share", "note"],
    ["", "", "", ""],
    ["Ann", "Acme", "5%", "1 High Street"],
  ]

  (line, column, line_break) = (each(0..3), each(0..4), each("\n", "\r\n", "\r", "\n\n"))
  cells[line][column] = "\"{cells[line][column]}{line_break}\""
  expect parse(cells.map(row => row.join(",")).join("\n")) fails Mistake { line: refused, message }
    and refused == line + 1
    and message.contains("take out the line break")
}
