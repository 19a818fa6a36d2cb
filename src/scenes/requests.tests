// What the report says to request next.
import server/scenarios { CommandResult }
import ../model { Drawn, Model }
import ./printed { Report }
import ./tool { run_on, with_tool }

const none_found = "- No exact figure was found that would help. Do the review first."

test "the report says what to request, or that no figure was found" with scenarios {
  with_tool(() => {
    expect run_on(["A,Acme,30-90%", "B,A,30-90%", "C,B,30-100%", "Ann,C,80-100%"]).stdout
      .contains("That bears on Ann, though more figures may be needed.")
    expect run_on(["Ann,Acme,half"]).stdout
      .contains("What to request next\n- Ask Acme who holds the rest of its shares.\n\n")
    expect run_on(["Ann,Acme,60%", "Bob,Acme,60%"]).stdout
      .contains("What to request next\n{none_found}\n\n")
    expect not run_on(["Ann,Acme,all"]).stdout.contains("What to request next")
  })
}

test "a figure is requested even if no one answer could settle an owner" with scenarios {
  with_tool(() => {
    result = run_on(["A,Acme,30-90%", "B,A,30-90%", "C,B,30-100%", "Ann,C,80-100%"])
    expect result.exit_code == 0
    expect result.stdout == """
      Who holds 25% or more of Acme?

      Owner  Verdict   Holding
      Ann    possibly  2.16% to 81%

      Unlisted holders have 19% to 97.84%, which is enough to hide another such owner.
      The verdicts count declared holdings only. A named owner could have some of this too.

      What to request next
      - Ask B for the exact share held by C. That bears on Ann, though more figures may be needed.
      - Ask Acme who holds the rest of its shares.

      Company  Holder    Declared  Read as      Tightened to
      Acme     A         30-90%    30% to 90%   30% to 90%
      Acme     (others)  -         -            10% to 70%
      A        B         30-90%    30% to 90%   30% to 90%
      A        (others)  -         -            10% to 70%
      B        C         30-100%   30% to 100%  30% to 100%
      B        (others)  -         -            0% to 70%
      C        Ann       80-100%   80% to 100%  80% to 100%
      C        (others)  -         -            0% to 20%

      """
  })
}

test "a company whose owners are unknown is asked for them" with scenarios {
  with_tool(() => {
    result = run_on(["Opaque,Acme,all", "(others),Opaque,unknown"])
    expect result.exit_code == 0
    expect result.stdout == """
      Who holds 25% or more of Acme?

      No ultimate owner is named.

      Unlisted holders have exactly 100%, which is enough to hide another such owner.
      The verdicts count declared holdings only. A named owner could have some of this too.

      What to request next
      - Ask Opaque who holds the rest of its shares.

      Company  Holder    Declared  Read as       Tightened to
      Acme     Opaque    all       exactly 100%  exactly 100%
      Opaque   (others)  unknown   0% to 100%    exactly 100%

      """
  })
}

test "the report doesn't deny that a figure could help" with scenarios {
  with_tool(() => {
    rows: List<Text> = ["A,T,unknown", "B,T,all", "A,B,9/10", "B,A,1/100"]
    expect Report(run_on(rows + ["Ann,A,none"], company: "T")).row_of("Ann")
      == "Ann never exactly 0%"
    expect run_on(rows + ["Ann,A,unknown"], company: "T") == CommandResult {
      exit_code: 1,
      stdout: """
        Who holds 25% or more of T?

        Owner  Verdict   Holding
        Ann    possibly  0% to 90% (see review)

        Unlisted holders have 10% to 100%, which is enough to hide another such owner.
        The verdicts count declared holdings only. A named owner could have some of this too.

        For review
        - Circular holding: A and B hold shares in one another.

        What to request next
        - No exact figure was found that would help. Do the review first.
        - Ask B who holds the rest of its shares.

        Company  Holder    Declared  Read as       Tightened to
        T        A         unknown   0% to 100%    exactly 0%
        T        B         all       exactly 100%  exactly 100%
        A        Ann       unknown   0% to 100%    0% to 99%
        A        B         1/100     exactly 1%    exactly 1%
        A        (others)  -         -             0% to 99%
        B        A         9/10      exactly 90%   exactly 90%
        B        (others)  -         -             exactly 10%

        """,
    }
  })
}

test "with no figure to ask for, the report says just what it knows" (
  drawn: Drawn,
  follows_control: Bool,
) with scenarios {
  with_tool(() => {
    result = run_on(Model(drawn).rows, if follows_control { "--control" } else { "" })
    report = Report(result)
    lines = report.lines_under("What to request next")
    remarks = lines.filter(line => not line.starts_with("- Ask "))
    is_undecided = report.owners.any(row => row.verdict == "possibly")
    if is_undecided and not lines.any(line => line.contains("the exact share")) {
      // There has to be a review to do first.
      expect remarks == [none_found] and not report.lines_under("For review").is_empty()
    } else {
      expect remarks.is_empty()
    }
  })
}
