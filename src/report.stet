// Writes the report. Each section is a paragraph, or is empty if it has nothing to say.
import unicode
import ./assessment { Assessment }
import ./percent
import ./requests
import ./structure { PartyId, Structure }

pub fn write(web: Structure, found: Assessment) -> Text {
  proved require found.is_right_about(web)

  threshold = percent.show_decimal(found.threshold)
  sections: List<Text> = [
    "Who holds {threshold} or more of {name(web, web.target())}?\n",
    owners(web, found),
    unlisted(found),
    review(web),
    next_requests(web, found),
    declarations(web),
    unconnected(web),
  ]
  sections.filter(section => not section.is_empty()).join("\n")
}

fn name(web: Structure, party: PartyId) -> Text { web.parties[party].name.text }

fn owners(web: Structure, found: Assessment) -> Text {
  if found.owners.is_empty() { return "No ultimate owner is named.\n" }

  var rows: List<List<Text>> = [["Owner", "Verdict", "Holding"]]
  for owner in found.owners {
    holding = percent.show_holding(owner.holding, found.threshold)
    note = if owner.is_under_review { " (see review)" } else { "" }
    rows.push([name(web, owner.party), owner.verdict.word, "{holding}{note}"])
  }

  unicode.format_table(rows, [])
}

fn unlisted(found: Assessment) -> Text {
  if found.unlisted.holding.is_nothing() { return "" }

  holding = percent.show_holding(found.unlisted.holding, found.threshold)
  risk = if found.unlisted.verdict == :cleared { "too little" } else { "enough" }
  """
    Unlisted holders have {holding}, which is {risk} to hide another such owner.
    The verdicts count declared holdings only. A named owner could have some of this too.

    """
}

fn review(web: Structure) -> Text {
  if not web.needs_review() { return "" }

  var text = "For review\n"
  for party in reverse web.parties {
    problem = match party.conflict {
      some(:exceeds_whole(total)) => "must exceed the whole: they total {percent.show_miss(total)}"
      some(:falls_short(total)) => "can't make up the whole: they total {percent.show_miss(total)}"
      none => continue
    }

    text.add("- The shares of {party.name.text} {problem}.\n")
  }

  for circle in web.circles {
    whom = if circle.size == 1 { "holds shares in itself" } else { "hold shares in one another" }
    text.add("- Circular holding: {list_of(web, circle)} {whom}.\n")
  }

  text
}

fn next_requests(web: Structure, found: Assessment) -> Text {
  var text = ""
  if requests.next_figure(web, found) is some(figure) {
    text.add("- {ask_for(web, figure)}\n")
  } else if found.owners.any(owner => owner.verdict == :possible) {
    text.add("- No exact figure can help until the review is done.\n")
  }

  if requests.next_list_of_holders(web, found) is some(company) {
    text.add("- Ask {name(web, company)} who holds the rest of its shares.\n")
  }

  if text.is_empty() { "" } else { "What to request next\n{text}" }
}

fn ask_for(web: Structure, figure: requests.Figure) -> Text {
  company = name(web, figure.stake.company)
  holder = name(web, web.holding(figure.stake).holder)
  effect = if figure.could_settle.is_empty() {
    "That bears on {list_of(web, figure.bears_on)}, though more figures may be needed."
  } else {
    "That could settle {list_of(web, figure.could_settle)}."
  }

  "Ask {company} for the exact share held by {holder}. {effect}"
}

fn declarations(web: Structure) -> Text {
  var rows: List<List<Text>> = [["Company", "Holder", "Declared", "Read as", "Tightened to"]]
  for company in reverse web.parties {
    for holding in company.holdings {
      // What no row mentions is only worth a line if something is left for it.
      if holding.wording is none and (holding.share.is_nothing() or company.conflict is not none) {
        continue
      }

      rows.push([
        company.name.text,
        name(web, holding.holder),
        holding.wording else "-",
        if holding.wording is none { "-" } else { percent.show_range(holding.declared) },
        if company.conflict is none { percent.show_range(holding.share) } else { "(see review)" },
      ])
    }
  }

  unicode.format_table(rows, [])
}

// A misspelled name cuts a company off from the rest, so those that were left out are listed.
fn unconnected(web: Structure) -> Text {
  if web.unconnected.is_empty() { return "" }

  names = web.unconnected.map(company => company.text)
  "Left out, having no declared stake in {name(web, web.target())}: {in_a_list(names)}\n"
}

fn list_of(web: Structure, parties: [PartyId]) -> Text {
  in_a_list(parties.map(party => name(web, party)).sorted())
}

fn in_a_list(names: [Text]) -> Text {
  last = names.last() else panic("there's a name to list")
  if names.size == 1 { last } else { "{names[..names.size - 1].join(", ")} and {last}" }
}
