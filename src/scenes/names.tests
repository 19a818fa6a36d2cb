// Names that match, and names that are only alike.
import server/scenarios
import ../name_model { DrawnRow, NameModel }
import ./printed { Report }
import ./tool { run_on, with_tool }

test "one owner's paths are added up, however its name is typed" with scenarios {
  (name, retyped) =
    each(("Ann Lee", "Ann Lee\u{200b}"), ("J. P. Lee", "J.P. Lee"), ("Işık Kaya", "IŞIK KAYA"))

  with_tool(() => {
    result = run_on(["{name},Acme,3/20", "Hold,Acme,3/20", "{retyped},Hold,all"])
    expect Report(result).row_of(name) == "{name} definitely exactly 30%"
  })
}

test "a company that a misspelling cut off is pointed out" with scenarios {
  with_tool(() => {
    expect run_on(["Hold Ltd,Acme,all", "Ann,Hold Limited,all"]).stdout
      .ends_with("Left out, having no declared stake in Acme: Hold Limited\n")
  })
}

test "owners whose names differ by an accent are counted apart, and reported" with scenarios {
  with_tool(() => {
    result = run_on([
      "José Ruiz,Acme,exactly 15%",
      "Hold,Acme,exactly 15%",
      "Jose Ruiz,Hold,all",
      "Bob,Acme,exactly 70%",
    ])
    expect result.exit_code == 1
    expect result.stdout == """
      Who holds 25% or more of Acme?

      Owner      Verdict     Holding
      Bob        definitely  exactly 70%
      Jose Ruiz  never       exactly 15% (see review)
      José Ruiz  never       exactly 15% (see review)

      For review
      - Names alike: "Jose Ruiz" and "José Ruiz" were counted apart, but may be one party.

      Company  Holder     Declared     Read as       Tightened to
      Acme     Bob        exactly 70%  exactly 70%   exactly 70%
      Acme     Hold       exactly 15%  exactly 15%   exactly 15%
      Acme     José Ruiz  exactly 15%  exactly 15%   exactly 15%
      Hold     Jose Ruiz  all          exactly 100%  exactly 100%

      """
  })
}

test "a full stop that cuts a path is reported, and marks the owner behind it" with scenarios {
  with_tool(() => {
    result = run_on([
      "Ann,Acme,exactly 15%",
      "Hold Ltd,Acme,exactly 15%",
      "Top,Hold Ltd.,all",
      "Ann,Top,all",
      "Bob,Acme,20-30%",
    ])
    expect result.exit_code == 1
    expect result.stdout == """
      Who holds 25% or more of Acme?

      Owner     Verdict   Holding
      Bob       possibly  20% to 30%
      Ann       never     exactly 15% (see review)
      Hold Ltd  never     exactly 15% (see review)

      Unlisted holders have 40% to 50%, which is enough to hide another such owner.
      The verdicts count declared holdings only. A named owner could have some of this too.

      For review
      - Names alike: "Hold Ltd" and "Hold Ltd." were counted apart, but may be one party.

      What to request next
      - Ask Acme for the exact share held by Bob. That could settle Bob.
      - Ask Acme who holds the rest of its shares.

      Company  Holder    Declared     Read as      Tightened to
      Acme     Ann       exactly 15%  exactly 15%  exactly 15%
      Acme     Bob       20-30%       20% to 30%   20% to 30%
      Acme     Hold Ltd  exactly 15%  exactly 15%  exactly 15%
      Acme     (others)  -            -            40% to 50%

      Left out, having no declared stake in Acme: Hold Ltd. and Top

      """
  })
}

test "alike names anywhere in the file come after the conflicts and circles" with scenarios {
  with_tool(() => {
    result = run_on([
      "Ann,Acme,all",
      "O’Neil,Other,exactly 60%",
      "O'Neil,Other,exactly 60%",
      "ONeil,Loop,half",
      "Loop,Loop,exactly 10%",
      "JP Lee,Loop,exactly 5%",
      "J.P. Lee,Loop,exactly 5%",
    ])
    expect result.exit_code == 1
    expect result.stdout == """
      Who holds 25% or more of Acme?

      Owner  Verdict     Holding
      Ann    definitely  exactly 100%

      For review
      - The shares of Other must exceed the whole: they total at least 120%.
      - Circular holding: Loop holds shares in itself.
      - Names alike: "J.P. Lee" and "JP Lee" were counted apart, but may be one party.
      - Names alike: "O'Neil", "ONeil" and "O’Neil" were counted apart, but may be one party.

      Company  Holder  Declared  Read as       Tightened to
      Acme     Ann     all       exactly 100%  exactly 100%

      Left out, having no declared stake in Acme: Loop and Other

      """
  })
}

test "names that differ in other ways aren't pointed out" with scenarios {
  with_tool(() => {
    result = run_on([
      "Søren,Acme,exactly 30%",
      "Soren,Acme,exactly 24%",
      "Fund Ltd,Acme,exactly 20%",
      "Fund Limited,Acme,exactly 16%",
      "Others,Acme,exactly 10%",
      "(others),Acme,none",
    ])
    expect result.exit_code == 0
    expect result.stdout == """
      Who holds 25% or more of Acme?

      Owner         Verdict     Holding
      Søren         definitely  exactly 30%
      Soren         never       exactly 24%
      Fund Ltd      never       exactly 20%
      Fund Limited  never       exactly 16%
      Others        never       exactly 10%

      Company  Holder        Declared     Read as      Tightened to
      Acme     Fund Limited  exactly 16%  exactly 16%  exactly 16%
      Acme     Fund Ltd      exactly 20%  exactly 20%  exactly 20%
      Acme     Others        exactly 10%  exactly 10%  exactly 10%
      Acme     Soren         exactly 24%  exactly 24%  exactly 24%
      Acme     Søren         exactly 30%  exactly 30%  exactly 30%
      Acme     (others)      none         exactly 0%   exactly 0%

      """
  })
}

test "names that match though their words differ are shown at the end" with scenarios {
  with_tool(() => {
    result = run_on([
      "Li Na,Acme,exactly 15%",
      "Hold Co,Acme,exactly 15%",
      "Lina,HOLD  CO,all",
      "Bob,ACME,exactly 70%",
      "LINA,SideCo,half",
      "bob,Side Co,half",
    ])
    expect result.exit_code == 0
    expect result.stdout == """
      Who holds 25% or more of Acme?

      Owner  Verdict     Holding
      Bob    definitely  exactly 70%
      Li Na  definitely  exactly 30%

      Company  Holder   Declared     Read as       Tightened to
      Acme     Bob      exactly 70%  exactly 70%   exactly 70%
      Acme     Hold Co  exactly 15%  exactly 15%   exactly 15%
      Acme     Li Na    exactly 15%  exactly 15%   exactly 15%
      Hold Co  Li Na    all          exactly 100%  exactly 100%

      Left out, having no declared stake in Acme: SideCo

      Read as one party: "Li Na" and "Lina"
      Read as one party: "Side Co" and "SideCo"

      """
  })
}

test "the names that are pointed out, the marks and the exit code are the model's" (
  drawn: [DrawnRow; 8],
) with scenarios {
  expected = NameModel(drawn)
  with_tool(() => {
    result = run_on(expected.as_typed())
    report = Report(result)
    expect report.lines_starting("- Names alike") == expected.alike_lines()

    read_as_one = expected.read_as_one_lines()
    expect report.lines_starting("Read as one") == read_as_one
    if not read_as_one.is_empty() { expect report.paragraphs.last() == read_as_one }

    marked = report.owners.filter(row => row.is_marked).map(row => row.name).sorted()
    other_problems = report.lines_starting("- Circular") + report.lines_starting("- The shares of")
    if not other_problems.is_empty() {
      expect result.exit_code == 1 and expected.marked().all(owner => marked.has(owner))
    } else {
      expect result.exit_code == Int(not expected.alike_lines().is_empty())
      expect marked == expected.marked()
    }
  })
}
