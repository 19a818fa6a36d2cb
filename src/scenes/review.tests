// Conflicts and circles.
import server/scenarios
import ./printed { Report }
import ./tool { run_on, with_tool }

test "conflicts and circles are reported for review" with scenarios {
  with_tool(() => {
    result = run_on([
      "A,Acme,3/10", "B,Acme,3/10", "C,Acme,3/10", "Di,Acme,1/10",
      "Ann,A,over half", "Bob,A,half",
      "Cy,B,60%", "(others),B,none",
      "C,C,5%", "D,C,10%", "C,D,10%",
      "E,D,half", "E,E,1%",
    ])
    expect result.exit_code == 1
    expect Report(result).row_of("Ann") == "Ann possibly 0% to 30% (see review)"
    expect Report(result).row_of("Di") == "Di never exactly 10%"
    expect result.stdout.contains("""
      For review
      - The shares of A must exceed the whole: they total over 100%.
      - The shares of B can't make up the whole: they total at most 60.5%.
      - Circular holding: C and D hold shares in one another.
      - Circular holding: E holds shares in itself.

      """)
  })
}

test "a list that falls short is for review, and its holders may have anything" with scenarios {
  with_tool(() => {
    result = run_on([
      "Hold,Acme,exactly 20%",
      "Bob,Acme,exactly 80%",
      "Ann,Hold,60%",
      "(others),Hold,none",
    ])
    expect result.exit_code == 1
    expect result.stdout == """
      Who holds 25% or more of Acme?

      Owner  Verdict     Holding
      Bob    definitely  exactly 80%
      Ann    never       0% to 20% (see review)

      Unlisted holders have 0% to 20%, which is too little to hide another such owner.
      The verdicts count declared holdings only. A named owner could have some of this too.

      For review
      - The shares of Hold can't make up the whole: they total at most 60.5%.

      Company  Holder    Declared     Read as         Tightened to
      Acme     Bob       exactly 80%  exactly 80%     exactly 80%
      Acme     Hold      exactly 20%  exactly 20%     exactly 20%
      Hold     Ann       60%          59.5% to 60.5%  (see review)
      Hold     (others)  none         exactly 0%      (see review)

      """
  })
}

test "a conflict or a circle is reported even if it has no stake in the company" with scenarios {
  with_tool(() => {
    result = run_on(["Ann,Acme,all", "Acme,Sub,3/5", "Ann,Sub,3/5", "X,Y,half", "Y,X,half"])
    expect result.exit_code == 1
    expect Report(result).row_of("Ann") == "Ann definitely exactly 100%"
    expect result.stdout.contains("""
      For review
      - The shares of Sub must exceed the whole: they total at least 120%.
      - Circular holding: X and Y hold shares in one another.

      """)
  })
}

test "a row that declares no holding doesn't close a circle" with scenarios {
  with_tool(() => {
    result = run_on([
      "A,Acme,1/5",
      "B,Acme,4/5",
      "A,B,all",
      "Ann,A,all",
      each("B,A,none", "Acme,Acme,none"),
    ])
    expect Report(result).row_of("Ann") == "Ann definitely exactly 100%"
    expect result.exit_code == 0
  })
}
