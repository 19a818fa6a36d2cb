// owners FILE COMPANY [--threshold PERCENT] [--control] [--hide-under PERCENT]
import cli
import io
import system
import ./assessment
import ./declarations { Declaration }
import ./fraction { Fraction }
import ./names { Name }
import ./party { Party }
import ./report
import ./structure { Structure }
import ./wording

// Finds who definitely, possibly or never crosses an ownership threshold.
data Options {
  file: cli.FileOrDash,  // a CSV file with the columns owner, company and share, or - for stdin
  company: Text,  // the company whose ultimate owners you want
  threshold: Text = "25",  // an owner crosses it by holding this percentage or more
  control: Bool,  // also count the shares that an owner controls through majorities
  hide_under: Text?,  // count cleared owners who hold under this percentage, and don't list them
}

Options is cli.Cli {
  file as "FILE",
  company as "COMPANY",
  threshold as "-t --threshold PERCENT",
  hide_under as "--hide-under PERCENT"
}

const needs_review: u8 = 1
const bad_input: u8 = 2
const lost_output: u8 = 3

type Refusal { message: Text }

fn read_percentage(option: Str, text: Str) -> Fraction {
  if wording.read_percent(text.trim_suffix("%")) is some(share)
      and not share.is_zero()
      and not fraction.one().is_below(share) {
    return share
  }

  fail Refusal { message: "{option} needs a percentage above 0 and at most 100, such as 12.5" }
}

spec fn are_possible(parties: [Party]) -> Bool {
  opaque
  every party in parties {
    every holding in party.holdings { holding.declared.is_possible() }
  }
}

proof fn stay_possible(web: Structure, rows: [Declaration], company: Name) {
  require web.follows(rows, company), web.register.follows(rows)
  require every row in rows { row.share.is_possible() }
  claim are_possible(web.parties)
  claim are_possible(web.register.parties)
}

fn read_structure(options: Options) -> Structure {
  claim if succeeds { result.is_ready() and result.has_all_problems() }
  claim if succeeds { result.register.has_all_problems() }
  claim if succeeds {
    any declarations.parse returned rows {
      result.follows(rows, Name(options.company))
        and result.register.follows(rows)
        and result.register.has_all_alike(rows)
    }
  }

  // This is the condition under which no conflict is missed.
  claim if succeeds {
    are_possible(result.parties) and are_possible(result.register.parties)
  }

  contents = io.reader_or_stdin(options.file.path()).read_all() catch e {
    fail Refusal { message: "{e}" }
  }

  text = contents.utf8() else fail Refusal { message: "the file isn't UTF-8: save it as CSV UTF-8" }
  rows = declarations.parse(text) catch e { fail Refusal { message: "line {e.line}: {e.message}" } }
  company = Name(options.company)
  web = structure.build(rows, company)
    else fail Refusal { message: "no row has \"{company.text}\" as its company" }
  proof stay_possible(web, rows, company)
  web
}

fn run(options: Options) -> u8 {
  // Unless the report is lost, it lists every circle, conflict and group of alike names, and the
  // exit code says if it did.
  claim if succeeds and result != 3 {
    any read_structure returned web {
      result == Int(web.register.needs_review())
        and any io.write_stdout(text) returned _ { report.lists_problems(text, web.register) }
    }
  }

  claim if succeeds and result == 3 { io.write_stdout failed _ }

  // The report is about the web that was read, by the threshold and measures that were asked for.
  claim before report.write(web, found, _) {
    (any read_structure returned read_web { identical(read_web, web) })
      and found.follows_control == options.control
      and any read_percentage(_, text) returned threshold {
        text == options.threshold and threshold == found.threshold
      }
  }

  // Owners are hidden only under the percentage that was given, and it has no part in the findings.
  claim before report.write(_, found, limit) {
    (any assessment.assess returned assessed { identical(assessed, found) })
      and match options.hide_under {
        some(given) => any read_percentage(_, text) returned share {
          text == given and limit == share
        }
        none => limit is none
      }
  }

  // A refusal comes with no report.
  claim if fails { io.write_stdout never called }

  threshold = read_percentage("--threshold", options.threshold)
  hide_under = options.hide_under.map(text => read_percentage("--hide-under", text))
  web = read_structure(options)
  found = assessment.assess(web, threshold, options.control)
  io.write_stdout(report.write(web, found, hide_under)) catch e {
    return io.report(lost_output, "owners: the report is incomplete: {e}")
  }

  if web.register.needs_review() { needs_review } else { 0 }
}

fn main() -> u8 {
  claim every run returned code { result == code }
  claim if run failed _ { result == 2 }

  options = cli.read<Options>("owners") catch e { return cli.report(e) }
  run(options) catch e {
    io.report(bad_input, "owners: {system.unquoted_line(e.message)}")
  }
}
