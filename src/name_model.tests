// A model of what's said about names, for small files. It knows who is who without reading a name.

// Spellings with the same party match. Parties of the same family are alike. The parties are
// numbered in the order in which the program takes them, and the companies' spellings come first.
// The split is how many letters come before a second word, or 0 if there's only one word.
table Spelling  | typed: Str          | family: Int | party: Int | split: Int {
  acme          | "Acme"              | 0           | 11         | 0
  acme_split    | "AC ME"             | 0           | 11         | 2
  hold          | "Hold Co"           | 1           | 14         | 4
  hold_capitals | "HOLD \u{a0}CO"     | 1           | 14         | 4
  hold_joined   | "HoldCo"            | 1           | 14         | 0
  hold_stop     | "Hold Co."          | 1           | 15         | 4
  hold_dash     | "hold–co"           | 1           | 16         | 0
  top           | "Top"               | 2           | 23         | 0
  side          | "Side"              | 3           | 22         | 0
  acme_accent   | "Acmé"              | 0           | 12         | 0
  jose          | "Jose\u{200e} Ruiz" | 4           | 17         | 4
  jose_accent   | "José Ruiz"         | 4           | 18         | 4
  jose_capitals | "JOSE\u{301} RUİZ"  | 4           | 18         | 4
  li_na         | "Li Na"             | 5           | 19         | 2
  li_na_hidden  | "LI \u{200b} NA"    | 5           | 19         | 2
  lina          | "Li\u{200b}na"      | 5           | 19         | 0
  lin_a         | "Lin A"             | 5           | 19         | 3
  bob           | "Bob"               | 6           | 13         | 0
  others        | "Others"            | 7           | 20         | 0
  others_stop   | "Others."           | 7           | 21         | 0
  unlisted      | "(others)"          | 8           | 10         | 0
}

// Spaces are tidied, and a direction mark isn't safe to print.
fn Spelling.printed(self) -> Text {
  @typed.replace(" \u{a0}", " ").replace("\u{200e}", "\u{fffd}")
}

type Company = Int where 0 <= it <= 9
type Steps = Int where 0 <= it <= 2

pub data DrawnRow { owner: Spelling, company: Company, low: Steps, width: Steps }

// The share is a band of percentages, which may be 0-0%.
type Row { owner: Spelling, company: Spelling, low: Int, high: Int }

fn Row.pair(self) -> (Int, Int) { (@owner.party, @company.party) }

pub type NameModel { rows: List<Row> }

// The first three rows are Acme's, so that most files have several owners.
pub fn NameModel.new(drawn: [DrawnRow]) -> NameModel {
  var rows = List<Row>()
  for at, each in drawn {
    company = if at < 3 { Spelling.acme } else { Spelling.all[each.company] }
    low = each.low * 6
    row = Row { owner: each.owner, company, low, high: low + each.width * 44 }
    if not rows.any(earlier => earlier.pair() == row.pair()) { rows.push(row) }
  }

  NameModel { rows }
}

fn NameModel.rows_with(self, name: fn(Spelling) -> Text) -> List<Text> {
  @rows.map(row => "{name(row.owner)},{name(row.company)},{row.low}-{row.high}%")
}

pub fn NameModel.as_typed(self) -> List<Text> { @rows_with(spelling => "{spelling.typed}") }

// The same rows with a number for each party's name, so that there's nothing to point out.
pub fn NameModel.as_numbered(self) -> List<Text> {
  @rows_with(spelling => if spelling == :unlisted { "(others)" } else { "{spelling.party}" })
}

pub const acme_number = "11"

// The rows as they would be if alike parties were one, with their shares of a company added up.
pub fn NameModel.as_merged(self) -> List<Text> {
  var rows = Map<(Int, Int), Row>()
  for row in @rows {
    empty = Row { owner: @merged(row.owner), company: @merged(row.company), low: 0, high: 0 }
    edit total = rows.get_or_insert(empty.pair(), empty)
    (total.low, total.high) = (total.low + row.low, min(total.high + row.high, 100))
  }

  NameModel { rows: rows.values() }.as_typed()
}

fn NameModel.merged(self, spelling: Spelling) -> Spelling {
  ([Spelling.acme] + @written()).filter(each => each.family == spelling.family)[0]
}

fn NameModel.written(self) -> List<Spelling> { @rows.flat_map(row => [row.owner, row.company]) }

// Each party, as it was first written.
fn NameModel.parties(self) -> List<Spelling> {
  @written().group_by(each => each.party).map((_, spellings) => spellings[0])
}

fn NameModel.is_alike(self, spelling: Spelling) -> Bool {
  @written().any(other => other.family == spelling.family and other.party != spelling.party)
}

// The owners of Acme who are alike to another party, or have a chain of rows to a company that is.
pub fn NameModel.marked(self) -> List<Text> {
  @parties()
    .filter(party => party != :unlisted and @rows.all(row => row.company.party != party.party))
    .filter(owner => @reached(owner).any(each => each.party == Spelling.acme.party))
    .filter(owner => @reached(owner).any(each => @is_alike(each)))
    .map(owner => owner.printed())
    .sorted()
}

// The owner, and each company that a chain of rows leads to from it.
fn NameModel.reached(self, owner: Spelling) -> List<Spelling> {
  var reached: List<Spelling> = [owner]
  for _ in @rows {
    for row in @rows {
      if reached.any(each => each.party == row.owner.party) { reached.push_unique(row.company) }
    }
  }

  reached
}

pub fn NameModel.alike_lines(self) -> List<Text> {
  listed(@parties().group_by(party => party.family).values())
    .map(names => "- Names alike: {names} were counted apart, but may be one party.")
}

pub fn NameModel.read_as_one_lines(self) -> List<Text> {
  ways = @written().group_by(each => (each.party, each.split)).map((_, spellings) => spellings[0])
  listed(ways.group_by(each => each.party).values()).map(names => "Read as one party: {names}")
}

// The names in each group that has several, in quotes and in order.
fn listed(groups: [List<Spelling>]) -> List<Text> {
  groups
    .filter(group => group.size > 1)
    .map(group => group.map(each => each.printed()).sorted_by(name => name.char_list()))
    .sorted_by(names => names[0].char_list())
    .map(names => "\"{names[..names.size - 1].join(`", "`)}\" and \"{names[names.size - 1]}\"")
}
