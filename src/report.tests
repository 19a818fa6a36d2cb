import ./declarations
import ./fraction
import ./helpers { above_acme }
import ./names { Name }

const parties: List<Text> = ["Acme", "A", "B", "C", "Ann", "Bob", "(others)"]

const shares: List<Text> = [
  "none", "all", "25%", "1/3", "under half", "over 10%", "20-60%", "unknown",
]

fn report_on(web: Structure, follows_control: Bool = false) -> Text {
  write(web, assessment.assess(web, fraction.of(1, 4), follows_control))
}

test "the order of the rows changes nothing" (choices: List<(u8, u8, u8)>) {
  var share_by_pair = Map<Text, Text>()
  share_by_pair["A,Acme"] = "20-60%"
  for (owner, company, share) in choices.first_items(12) {
    pair = "{parties[Int(owner) % parties.size]},{parties[company % 4]}"
    share_by_pair[pair] = shares[Int(share) % shares.size]
  }

  rows: List<Text> = share_by_pair.map((pair, share) => "{pair},{share}")
  for follows_control in [false, true] {
    expect report_on(above_acme(rows), follows_control)
      == report_on(above_acme(rows.reversed()), follows_control)
  }
}

const example: [u8] = embed "../examples/acme.csv"

test "a damaged file is refused or reported on, and never crashes" (changes: [(u16, u8); 2]) {
  var contents = copy example
  for (position, byte) in changes { contents[Int(position) % contents.size] = byte }
  rows = declarations.parse(contents.utf8_lossy()) catch _ { return }
  web = structure.build(rows, Name("Acme Ltd")) else return
  expect report_on(web).starts_with("Who holds 25% or more of ")
}
