// Writes the report. Each section is a paragraph, or is empty if it has nothing to say.
part rules/report, lemmas/report

import unicode
import ./assessment { Assessment, Finding }
import ./fraction { Fraction }
import ./hiding
import ./party { Party, PartyId }
import ./percent
import ./register { Register }
import ./requests
import ./requests/missing_holders
import ./requests/trial { Figure }
import ./structure { Structure }

pub fn write(web: Structure, found: Assessment, hide_under: Fraction? = none) -> Text {
  proved require found.is_right_about(web)
  claim lists_problems(result, web.register)

  // The table and the count come from one selection, which hides nobody who matters.
  claim before owners(_, _, listed) {
    any hiding.select returned chosen {
      identical(listed, chosen.shown)
        and chosen.divides(found.owners, hide_under)
        and if hide_under is some(limit) { chosen.keeps_all_who_matter(web, found, limit) }
    }
  }

  claim before hidden_line(count, limit) {
    limit == hide_under and any hiding.select returned chosen { count == chosen.hidden_count }
  }

  // Requests are chosen from all that was found, whoever is hidden.
  claim before next_requests(whole_web, all_found) {
    identical(whole_web, web) and identical(all_found, found)
  }

  threshold = percent.show_decimal(found.threshold)
  has = if found.follows_control { "holds or controls" } else { "holds" }
  selection = hiding.select(found, hide_under)
  for_review = review(web.register)
  spec problems = for_review
  sections: List<Text> = [
    "Who {has} {threshold} or more of {name(web, web.target())}?\n",
    owners(web, found, selection.shown) + hidden_line(selection.hidden_count, hide_under),
    who_controls(web, selection.shown),
    unlisted(found),
    for_review,
    next_requests(web, found),
    declarations(web),
    unconnected(web),
    read_as_one(web.register),
  ]
  shown = sections.filter(section => not section.is_empty())
  text = shown.join("\n")
  proof join_says_each(shown, "\n", problems)
  proof still_lists_problems(text, problems, web.register)
  text
}

fn name(web: Structure, party: PartyId) -> Text { web.parties[party].name.text }

fn owners(web: Structure, found: Assessment, shown: [Finding]) -> Text {
  if found.owners.is_empty() { return "No ultimate owner is named.\n" }
  if shown.is_empty() { return "" }

  var rows: List<List<Text>> = [["Owner", "Verdict", "Holding"]]
  if found.follows_control { rows[0].push("Controls") }
  for owner in shown {
    holding = percent.show_holding(owner.holding, found.threshold)
    var row: List<Text> = [name(web, owner.party), owner.verdict.word, holding]
    if owner.control is some(control) {
      row.push(percent.show_holding(control.share, found.threshold))
    }

    if owner.is_under_review { row[row.size - 1].add(" (see review)") }
    rows.push(row)
  }

  unicode.format_table(rows, [])
}

fn hidden_line(count: Int, hide_under: Fraction?) -> Text {
  limit = percent.show_decimal(hide_under else return "")
  match count {
    0 => ""
    1 => "Cleared and not shown: 1 owner with under {limit}.\n"
    else => "Cleared and not shown: {count} owners with under {limit} each.\n"
  }
}

fn who_controls(web: Structure, shown: [Finding]) -> Text {
  lines = shown.filter_map(owner => control_line(web, owner))
  if lines.is_empty() { "" } else { "Control\n{lines.join("")}" }
}

fn control_line(web: Structure, owner: Finding) -> Text? {
  control = try owner.control
  var halves = List<Text>()
  if not control.surely.is_empty() { halves.push("controls {list_of(web, control.surely)}") }
  if not control.perhaps.is_empty() { halves.push("may control {list_of(web, control.perhaps)}") }
  if halves.is_empty() { return none }

  "- {name(web, owner.party)} {halves.join(", and ")}.\n"
}

fn unlisted(found: Assessment) -> Text {
  if found.unlisted.holding.is_nothing() { return "" }

  holding = percent.show_holding(found.unlisted.holding, found.threshold)
  controlled = match found.unlisted.control {
    some(control) =>
      ", and as one owner would control {percent.show_holding(control.share, found.threshold)}"
    none => ""
  }

  risk = if found.unlisted.verdict == :cleared { "too little" } else { "enough" }
  """
    Unlisted holders have {holding}{controlled}, which is {risk} to hide another such owner.
    The verdicts count declared holdings only. A named owner could have some of this too.

    """
}

fn review(register: Register) -> Text {
  claim lists_problems(result, register)

  if not register.needs_review() { return "" }

  conflicts = register.parties.map(party => conflict_line(party))
  circles = register.circles.map(circle => circle_line(register, circle))
  alike_names = register.alike.map(group => names_of(register.parties, group))
  alike = alike_names.sorted().map(names => alike_line(names))
  var lines: List<Text> = ["For review\n"]
  lines.extend(conflicts)
  lines.extend(circles)
  lines.extend(alike)
  text = lines.join("")
  prove every id, party in register.parties { lists_conflict(text, party) } by {
    join_says_each(lines, "", conflicts[id])
  }

  prove every at, circle in register.circles { lists_circle(text, register, circle) } by {
    prove lines[1 + conflicts.size + at] == circles[at]
  }

  text
}

// This is empty for a party that has no conflict.
fn conflict_line(party: Party) -> Text {
  claim lists_conflict(result, party)

  (problem, total) = match party.conflict {
    some(:exceeds_whole(total)) => (" must exceed the whole", total)
    some(:falls_short(total)) => (" can't make up the whole", total)
    none => return ""
  }

  "- The shares of {party.name.text}{problem}: they total {percent.show_miss(total)}.\n"
}

fn circle_line(register: Register, circle: [PartyId]) -> Text {
  claim lists_circle(result, register, circle)

  names = names_of(register.parties, circle)
  whom = if circle.size == 1 { "holds shares in itself" } else { "hold shares in one another" }
  "- Circular holding: {in_a_list(names)} {whom}.\n"
}

fn alike_line(names: [Text]) -> Text {
  claim says_alike(result, names)

  "- Names alike: {in_quotes(names)} were counted apart, but may be one party.\n"
}

fn next_requests(web: Structure, found: Assessment) -> Text {
  var text = ""
  if requests.next_figure(web, found) is some(figure) {
    text.add("- {ask_for(web, figure)}\n")
  } else if found.owners.any(owner => owner.verdict == :possible) {
    text.add("- No exact figure was found that would help. Do the review first.\n")
  }

  if missing_holders.next_list_of_holders(web, found) is some(company) {
    text.add("- Ask {name(web, company)} who holds the rest of its shares.\n")
  }

  if text.is_empty() { "" } else { "What to request next\n{text}" }
}

fn ask_for(web: Structure, figure: Figure) -> Text {
  company = name(web, figure.stake.company)
  holder = name(web, web.holding(figure.stake).holder)
  effect = if figure.could_settle.is_empty() {
    "That bears on {list_of(web, figure.bears_on)}, though more figures may be needed."
  } else {
    "That could settle {list_of(web, figure.could_settle)}."
  }

  "Ask {company} for the exact share held by {holder}. {effect}"
}

fn declarations(web: Structure) -> Text {
  var rows: List<List<Text>> = [["Company", "Holder", "Declared", "Read as", "Tightened to"]]
  for company in reverse web.parties {
    for holding in company.holdings {
      // What no row mentions is only worth a line if something is left for it.
      if holding.wording is none and (holding.share.is_nothing() or company.conflict is not none) {
        continue
      }

      rows.push([
        company.name.text,
        name(web, holding.holder),
        holding.wording else "-",
        if holding.wording is none { "-" } else { percent.show_range(holding.declared) },
        if company.conflict is none { percent.show_range(holding.share) } else { "(see review)" },
      ])
    }
  }

  unicode.format_table(rows, [])
}

// A misspelled name cuts a company off from the rest, so those that were left out are listed.
fn unconnected(web: Structure) -> Text {
  if web.unconnected.is_empty() { return "" }

  names = web.unconnected.map(company => company.text)
  "Left out, having no declared stake in {name(web, web.target())}: {in_a_list(names)}\n"
}

// Names match without their spaces, which could make two real parties one.
fn read_as_one(register: Register) -> Text {
  groups = register.read_as_one.map(spellings => spellings.sorted()).sorted()
  groups.map(names => "Read as one party: {in_quotes(names)}\n").join("")
}

fn list_of(web: Structure, ids: [PartyId]) -> Text { in_a_list(names_of(web.parties, ids)) }

fn names_of(parties: [Party], ids: [PartyId]) -> List<Text> {
  claim are_names_of(result, parties, ids)

  ids.map(id => parties[id].name.text).sorted()
}

fn in_a_list(names: [Text]) -> Text {
  claim result == in_words(names)

  last = names.last() else panic("there's a name to list")
  if names.size == 1 { last } else { "{names[..names.size - 1].join(", ")} and {last}" }
}

fn in_quotes(names: [Text]) -> Text { in_a_list(names.map(each => "\"{each}\"")) }
