// Short ways to write ranges and webs of companies in tests.
import ./declarations { Name }
import ./fraction
import ./range { Bound, Range }
import ./structure { Structure }

pub fn closed(percent: Int) -> Bound { Bound { value: fraction.of(percent, 100) } }

pub fn open(percent: Int) -> Bound { Bound { value: fraction.of(percent, 100), is_open: true } }

pub fn span(low: Bound, high: Bound) -> Range { Range { low, high } }

pub fn percents(low: Int, high: Int) -> Range { span(closed(low), closed(high)) }

// The structure above Acme, from rows of owner, company and share.
pub fn above_acme(rows: [Str]) -> Structure {
  parsed = declarations.parse("owner,company,share\n{rows.join("\n")}")
  structure.build(parsed, Name("Acme")) else panic("somebody holds Acme")
}

pub fn id_named(web: Structure, name: Str) -> Int {
  web.parties.find_where(party => party.name.text == name) else panic("the party is there")
}
