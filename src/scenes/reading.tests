// Wordings and files that are accepted.
import server/scenarios { CommandResult, run_command }
import ./printed { Report }
import ./tool { run_on, with_tool }

test "a band may be written with \"up to\"" with scenarios {
  with_tool(() => {
    result = run_on([
      "Ann,Acme,more than 25% up to 50%",
      "Hold,Acme,a quarter up to a half",
      "Bob,Hold,from 10% up to 40%",
      "Cy,Hold,5% up to 20%",
    ])
    expect result.exit_code == 0
    expect result.stdout == """
      Who holds 25% or more of Acme?

      Owner  Verdict     Holding
      Ann    definitely  over 25% to 50%
      Bob    never       2.5% to 20%
      Cy     never       1.25% to 10%

      Unlisted holders have 20% to under 71.25%, which is enough to hide another such owner.
      The verdicts count declared holdings only. A named owner could have some of this too.

      What to request next
      - Ask Acme who holds the rest of its shares.

      Company  Holder    Declared                 Read as          Tightened to
      Acme     Ann       more than 25% up to 50%  over 25% to 50%  over 25% to 50%
      Acme     Hold      a quarter up to a half   25% to 50%       25% to 50%
      Acme     (others)  -                        -                0% to under 50%
      Hold     Bob       from 10% up to 40%       10% to 40%       10% to 40%
      Hold     Cy        5% up to 20%             5% to 20%        5% to 20%
      Hold     (others)  -                        -                40% to 85%

      """
  })
}

test "a fraction that isn't a split is read" with scenarios {
  with_tool(() => {
    rows: List<Text> = ["Hold,T,20 out of 80", "Bob,T,75/100", "Cy,T,0/100", "Ann,Hold,50 of 50"]
    expect run_on(rows, company: "T") == CommandResult {
      stdout: """
        Who holds 25% or more of T?

        Owner  Verdict     Holding
        Bob    definitely  exactly 75%
        Ann    definitely  exactly 25%
        Cy     never       exactly 0%

        Company  Holder  Declared      Read as       Tightened to
        T        Bob     75/100        exactly 75%   exactly 75%
        T        Cy      0/100         exactly 0%    exactly 0%
        T        Hold    20 out of 80  exactly 25%   exactly 25%
        Hold     Ann     50 of 50      exactly 100%  exactly 100%

        """,
    }
  })
}

test "a spreadsheet's file is read by its columns' names, and its thirds add up exactly"
    with scenarios {
  with_tool(() => {
    scenarios.write_file(
      "rows.csv",
      """
        \u{feff}Share,Company,Owner
        two thirds,Acme,Hold
        1/12,Acme,Ann
        a quarter,Acme,Bob
        a quarter,Hold,Ann
        three quarters,Hold,Cy

        """,
    )
    result = run_command("rows.csv acme")
    expect result.exit_code == 0
    expect result.stdout == """
      Who holds 25% or more of Acme?

      Owner  Verdict     Holding
      Cy     definitely  exactly 50%
      Ann    definitely  exactly 25%
      Bob    definitely  exactly 25%

      Company  Holder  Declared        Read as               Tightened to
      Acme     Ann     1/12            8.3333% to 8.3334%    8.3333% to 8.3334%
      Acme     Bob     a quarter       exactly 25%           exactly 25%
      Acme     Hold    two thirds      66.6666% to 66.6667%  66.6666% to 66.6667%
      Hold     Ann     a quarter       exactly 25%           exactly 25%
      Hold     Cy      three quarters  exactly 75%           exactly 75%

      """
  })
}

test "quoted cells within one line are read" with scenarios {
  rows: List<Text> = [`"Lee, Ann",T,"exactly 80%","register, page 2"`, `Bob,T,1/5,""""`, ""]
  with_tool(() => {
    result = run_on(rows, company: "T", header: "owner,company,share,source", line_end: "\r\n")
    expect result == CommandResult {
      stdout: """
        Who holds 25% or more of T?

        Owner     Verdict     Holding
        Lee, Ann  definitely  exactly 80%
        Bob       never       exactly 20%

        Company  Holder    Declared     Read as      Tightened to
        T        Bob       1/5          exactly 20%  exactly 20%
        T        Lee, Ann  exactly 80%  exactly 80%  exactly 80%

        """,
    }
  })
}

test "only (others) stands for unlisted holders" with scenarios {
  name = each("Others", "Free float", "Total")
  with_tool(() => {
    expect Report(run_on(["{name},Acme,all"])).row_of(name) == "{name} definitely exactly 100%"
  })
}
