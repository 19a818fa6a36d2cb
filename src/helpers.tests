// Short ways to write ranges and webs of companies in tests, and the sums that the models share.
import ./declarations
import ./fraction
import ./names { Name }
import ./range { Bound, Range }
import ./structure { Structure }

pub fn closed(percent: Int) -> Bound { Bound { value: fraction.of(percent, 100) } }

pub fn open(percent: Int) -> Bound { Bound { value: fraction.of(percent, 100), is_open: true } }

pub fn span(low: Bound, high: Bound) -> Range { Range { low, high } }

pub fn percents(low: Int, high: Int) -> Range { span(closed(low), closed(high)) }

// The structure above a company, from rows of owner, company and share.
pub fn above(company: Str, rows: [Text]) -> Structure {
  parsed = declarations.parse("owner,company,share\n{rows.join("\n")}")
  structure.build(parsed, Name(company)) else panic("somebody holds the company")
}

pub fn above_acme(rows: [Text]) -> Structure { above("Acme", rows) }

pub fn id_named(web: Structure, name: Str) -> Int {
  web.parties.find_where(party => party.name.text == name) else panic("the party is there")
}

pub type Quarters = Int where 0 <= it <= 4

pub data Band { low: Quarters, high: Quarters, is_low_open: Bool, is_high_open: Bool }
  where low < high or (low == high and not is_low_open and not is_high_open)

fn Band.has(self, sixteenths: Int) -> Bool {
  @low * 4 + Int(@is_low_open) <= sixteenths <= @high * 4 - Int(@is_high_open)
}

pub fn Band.to_range(self) -> Range {
  span(
    Bound { value: fraction.of(@low, 4), is_open: @is_low_open },
    Bound { value: fraction.of(@high, 4), is_open: @is_high_open },
  )
}

// Every way to split sixteen shares among three holders, within their bands.
pub fn splits_of_sixteen(bands: [Band; 3]) -> List<[Int; 3]> {
  var splits = List<[Int; 3]>()
  for a in 0..=16 {
    for b in 0..=16 - a {
      c = 16 - a - b
      if bands[0].has(a) and bands[1].has(b) and bands[2].has(c) { splits.push([a, b, c]) }
    }
  }

  splits
}

// Both models of a web solve for a holding with this. The program has no use for one.
pub fn determinant(a: [Int; 3], b: [Int; 3], c: [Int; 3]) -> Int {
  a[0] * (b[1] * c[2] - b[2] * c[1])
    - a[1] * (b[0] * c[2] - b[2] * c[0])
    + a[2] * (b[0] * c[1] - b[1] * c[0])
}
