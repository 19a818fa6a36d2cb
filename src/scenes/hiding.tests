// Reports with --hide-under.
import server/scenarios { run_command }
import ../model { Drawn, Model }
import ../name_model { DrawnRow, NameModel }
import ./printed { Report }
import ./tool { Threshold, as_percentage, refusal, run_on, with_tool }

type Limit = Int where 1 <= it <= 8

// Does what a clerk would do by hand to hide these owners.
fn without(take report: Report, hidden: [Text], percent: Str) -> Report {
  if hidden.is_empty() { return report }

  report.owners.retain(row => not hidden.has(row.name))
  if report.owners.is_empty() { report.columns.clear() }

  edit paragraphs = report.paragraphs
  (noun, ending) = if hidden.size == 1 { ("owner", ".") } else { ("owners", " each.") }
  paragraphs[1].push("Cleared and not shown: {hidden.size} {noun} with under {percent}{ending}")

  if paragraphs[2][0] == "Control" {
    paragraphs[2].retain(line => not hidden.any(name => line.starts_with("- {name} ")))
    if paragraphs[2].size == 1 { _ = paragraphs.remove(2) }
  }

  report
}

test "small owners are counted under the table, which is only as wide as the rest need"
    with scenarios {
  with_tool(() => {
    result = run_on(
      [
        "Ann,Acme,exactly 60%",
        "Bob,Acme,20-30%",
        "Cy,Acme,exactly 8%",
        "Dee,Acme,1.5%",
        "Evangeline Fairweather,Acme,under 2%",
        "Flo,Acme,exactly 0.4%",
      ],
      "--hide-under 5",
    )
    expect result.exit_code == 0
    expect result.stdout == """
      Who holds 25% or more of Acme?

      Owner  Verdict     Holding
      Ann    definitely  exactly 60%
      Bob    possibly    20% to 30%
      Cy     never       exactly 8%
      Cleared and not shown: 3 owners with under 5% each.

      Unlisted holders have 0% to 10.15%, which is too little to hide another such owner.
      The verdicts count declared holdings only. A named owner could have some of this too.

      What to request next
      - Ask Acme for the exact share held by Bob. That could settle Bob.

      Company  Holder                  Declared      Read as         Tightened to
      Acme     Ann                     exactly 60%   exactly 60%     exactly 60%
      Acme     Bob                     20-30%        20% to 30%      20% to 30%
      Acme     Cy                      exactly 8%    exactly 8%      exactly 8%
      Acme     Dee                     1.5%          1.45% to 1.55%  1.45% to 1.55%
      Acme     Evangeline Fairweather  under 2%      0% to under 2%  0% to under 2%
      Acme     Flo                     exactly 0.4%  exactly 0.4%    exactly 0.4%
      Acme     (others)                -             -               0% to 10.15%

      """
  })
}

test "an owner who could hold exactly the percentage isn't small" with scenarios {
  with_tool(() => {
    result = run_on(
      [
        "Ann,Acme,exactly 70%",
        "Bob,Acme,exactly 5%",
        "Cy,Acme,under 5%",
        "Dee,Acme,5%",
        "Eve,Acme,up to 5%",
      ],
      "--hide-under 5",
    )
    expect result.exit_code == 0
    expect result.stdout == """
      Who holds 25% or more of Acme?

      Owner  Verdict     Holding
      Ann    definitely  exactly 70%
      Dee    never       4.5% to 5.5%
      Bob    never       exactly 5%
      Eve    never       0% to 5%
      Cleared and not shown: 1 owner with under 5%.

      Unlisted holders have over 9.5% to 20.5%, which is too little to hide another such owner.
      The verdicts count declared holdings only. A named owner could have some of this too.

      Company  Holder    Declared     Read as         Tightened to
      Acme     Ann       exactly 70%  exactly 70%     exactly 70%
      Acme     Bob       exactly 5%   exactly 5%      exactly 5%
      Acme     Cy        under 5%     0% to under 5%  0% to under 5%
      Acme     Dee       5%           4.5% to 5.5%    4.5% to 5.5%
      Acme     Eve       up to 5%     0% to 5%        0% to 5%
      Acme     (others)  -            -               over 9.5% to 20.5%

      """
  })
}

test "an owner is small by all of its paths together" with scenarios {
  with_tool(() => {
    result = run_on(
      [
        "Ann,Acme,exactly 67%",
        "Hold,Acme,exactly 30%",
        "Bob,Acme,exactly 3%",
        "Ann,Hold,exactly 80%",
        "Bob,Hold,exactly 10%",
        "Cy,Hold,exactly 10%",
      ],
      "--hide-under 5",
    )
    expect result.exit_code == 0
    expect result.stdout == """
      Who holds 25% or more of Acme?

      Owner  Verdict     Holding
      Ann    definitely  exactly 91%
      Bob    never       exactly 6%
      Cleared and not shown: 1 owner with under 5%.

      Company  Holder  Declared     Read as      Tightened to
      Acme     Ann     exactly 67%  exactly 67%  exactly 67%
      Acme     Bob     exactly 3%   exactly 3%   exactly 3%
      Acme     Hold    exactly 30%  exactly 30%  exactly 30%
      Hold     Ann     exactly 80%  exactly 80%  exactly 80%
      Hold     Bob     exactly 10%  exactly 10%  exactly 10%
      Hold     Cy      exactly 10%  exactly 10%  exactly 10%

      """
  })
}

test "there's no count if nobody is hidden, and unlisted holders never are" with scenarios {
  with_tool(() => {
    result = run_on(["Ann,Acme,exactly 90%", "Bob,Acme,exactly 9.5%"], "--hide-under 1")
    expect result.exit_code == 0
    expect result.stdout == """
      Who holds 25% or more of Acme?

      Owner  Verdict     Holding
      Ann    definitely  exactly 90%
      Bob    never       exactly 9.5%

      Unlisted holders have exactly 0.5%, which is too little to hide another such owner.
      The verdicts count declared holdings only. A named owner could have some of this too.

      Company  Holder    Declared      Read as       Tightened to
      Acme     Ann       exactly 90%   exactly 90%   exactly 90%
      Acme     Bob       exactly 9.5%  exactly 9.5%  exactly 9.5%
      Acme     (others)  -             -             exactly 0.5%

      """
  })
}

test "the count takes the place of a table that has no rows left" with scenarios {
  with_tool(() => {
    result = run_on(["Ann,Acme,exactly 2%", "Bob,Acme,1-3%"], "--hide-under 5")
    expect result.exit_code == 0
    expect result.stdout == """
      Who holds 25% or more of Acme?

      Cleared and not shown: 2 owners with under 5% each.

      Unlisted holders have 95% to 97%, which is enough to hide another such owner.
      The verdicts count declared holdings only. A named owner could have some of this too.

      What to request next
      - Ask Acme who holds the rest of its shares.

      Company  Holder    Declared    Read as     Tightened to
      Acme     Ann       exactly 2%  exactly 2%  exactly 2%
      Acme     Bob       1-3%        1% to 3%    1% to 3%
      Acme     (others)  -           -           95% to 97%

      """
  })
}

test "with no owner to hide, the report still says that none is named" with scenarios {
  with_tool(() => {
    expect run_on(["(others),Acme,all"], "--hide-under 5") == run_on(["(others),Acme,all"])
  })
}

test "a hidden owner has no line on control" with scenarios {
  with_tool(() => {
    result = run_on(
      [
        "Ann,Acme,exactly 88%",
        "Bob,Acme,exactly 10%",
        "Tiny,Acme,exactly 2%",
        "Dee,Tiny,exactly 60%",
        "Eve,Tiny,exactly 40%",
      ],
      "--control --hide-under 5",
    )
    expect result.exit_code == 0
    expect result.stdout == """
      Who holds or controls 25% or more of Acme?

      Owner  Verdict     Holding      Controls
      Ann    definitely  exactly 88%  exactly 88%
      Bob    never       exactly 10%  exactly 10%
      Cleared and not shown: 2 owners with under 5% each.

      Control
      - Ann controls Acme.

      Company  Holder  Declared     Read as      Tightened to
      Acme     Ann     exactly 88%  exactly 88%  exactly 88%
      Acme     Bob     exactly 10%  exactly 10%  exactly 10%
      Acme     Tiny    exactly 2%   exactly 2%   exactly 2%
      Tiny     Dee     exactly 60%  exactly 60%  exactly 60%
      Tiny     Eve     exactly 40%  exactly 40%  exactly 40%

      """
  })
}

test "the paragraph on control goes with its last line" with scenarios {
  with_tool(() => {
    result = run_on(
      [
        "Ann,Acme,exactly 48%",
        "Bob,Acme,exactly 47%",
        "Cy,Acme,exactly 3%",
        "Tiny,Acme,exactly 2%",
        "Dee,Tiny,all",
      ],
      "--control -t 10 --hide-under 2.50%",
    )
    expect result.exit_code == 0
    expect result.stdout == """
      Who holds or controls 10% or more of Acme?

      Owner  Verdict     Holding      Controls
      Ann    definitely  exactly 48%  exactly 48%
      Bob    definitely  exactly 47%  exactly 47%
      Cy     never       exactly 3%   exactly 3%
      Cleared and not shown: 1 owner with under 2.5%.

      Company  Holder  Declared     Read as       Tightened to
      Acme     Ann     exactly 48%  exactly 48%   exactly 48%
      Acme     Bob     exactly 47%  exactly 47%   exactly 47%
      Acme     Cy      exactly 3%   exactly 3%    exactly 3%
      Acme     Tiny    exactly 2%   exactly 2%    exactly 2%
      Tiny     Dee     all          exactly 100%  exactly 100%

      """
  })
}

test "a small owner who isn't cleared, or has an alike name, keeps its row" with scenarios {
  with_tool(() => {
    result = run_on(
      [
        "Hold,Acme,exactly 30%",
        "Bob,Acme,exactly 61%",
        "Cy,Acme,exactly 3%",
        "Jose,Acme,exactly 3%",
        "José,Acme,exactly 3%",
        "Ann,Hold,exactly 60%",
        "Dee,Hold,exactly 40%",
      ],
      "--control --hide-under 20",
    )
    expect result.exit_code == 1
    expect result.stdout.starts_with("""
      Who holds or controls 25% or more of Acme?

      Owner  Verdict     Holding      Controls
      Bob    definitely  exactly 61%  exactly 61%
      Ann    definitely  exactly 18%  exactly 30%
      Jose   never       exactly 3%   exactly 3% (see review)
      José   never       exactly 3%   exactly 3% (see review)
      Cleared and not shown: 2 owners with under 20% each.

      Control
      - Bob controls Acme.
      - Ann controls Hold.

      For review
      """)
  })
}

test "a small owner who controls the threshold share through two companies keeps its row"
    with scenarios {
  with_tool(() => {
    result = run_on(
      [
        "A,Acme,exactly 30%",
        "Bob,Acme,exactly 70%",
        "B,A,exactly 51%",
        "Cy,A,exactly 49%",
        "Ann,B,exactly 51%",
        "Dee,B,exactly 49%",
      ],
      "--control --hide-under 10",
    )
    expect result.exit_code == 0
    expect result.stdout == """
      Who holds or controls 25% or more of Acme?

      Owner  Verdict     Holding         Controls
      Bob    definitely  exactly 70%     exactly 70%
      Ann    definitely  exactly 7.803%  exactly 30%
      Cy     never       exactly 14.7%   exactly 0%
      Cleared and not shown: 1 owner with under 10%.

      Control
      - Bob controls Acme.
      - Ann controls A and B.

      Company  Holder  Declared     Read as      Tightened to
      Acme     A       exactly 30%  exactly 30%  exactly 30%
      Acme     Bob     exactly 70%  exactly 70%  exactly 70%
      A        B       exactly 51%  exactly 51%  exactly 51%
      A        Cy      exactly 49%  exactly 49%  exactly 49%
      B        Ann     exactly 51%  exactly 51%  exactly 51%
      B        Dee     exactly 49%  exactly 49%  exactly 49%

      """
  })
}

test "a percentage to hide under has to be above 0 and at most 100" with scenarios {
  with_tool(() => {
    expect run_on(["Ann,Acme,all"], "--hide-under {each("0", "0.0%", "100.1", "-5", "half", "''")}")
      == refusal("--hide-under needs a percentage above 0 and at most 100, such as 12.5")
    expect run_on(["Ann,Acme,all"], "--hide-under 100") == run_on(["Ann,Acme,all"])
  })
}

test "the help describes --hide-under" with scenarios {
  with_tool(() => {
    expect run_command("--help").stdout.contains("--hide-under PERCENT")
  })
}

test "the hidden owners are the model's, and the rest of the report is as it was" (
  drawn: Drawn,
  threshold: Threshold,
  limit: Limit,
  follows_control: Bool,
) with scenarios {
  set_time_limit(120s)
  expected = Model(drawn)
  with_tool(() => {
    options = "-t {as_percentage(threshold)} {if follows_control { "--control" } else { "" }}"
    percent = "{as_percentage(limit)}%"
    plain = run_on(expected.rows, options)
    result = run_on(expected.rows, "{options} --hide-under {percent}")

    (plain_report, report) = (Report(plain), Report(result))
    var hidden = List<Text>()
    for owner in expected.named_owners() {
      name = model.names[owner]
      is_hidden = not report.owners.any(row => row.name == name)
      if is_hidden { hidden.push(name) }

      // An owner is small if it would be cleared with the limit as the threshold. A circle may
      // widen its range, and so leave it in the table.
      is_small = (expected.verdict(owner, limit) else continue) == "never"
      if not is_hidden and expected.has_circle_above() { continue }
      expect is_hidden == (is_small and plain_report.verdict_on(name) == "never")
    }

    expect result.exit_code == plain.exit_code
    expect report == without(plain_report, hidden, percent)
  })
}

test "hiding loses no mark for an alike name" (drawn: [DrawnRow; 8]) with scenarios {
  expected = NameModel(drawn)
  with_tool(() => {
    report = Report(run_on(expected.as_typed(), "-t 100 --hide-under 100"))
    for name in expected.marked() { expect report.owner(name).is_marked }
  })
}
