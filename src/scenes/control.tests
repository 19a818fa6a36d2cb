// Reports with --control.
import server/scenarios
import ../model { Drawn, Model }
import ./printed { Report }
import ./tool { Threshold, as_percentage, run_on, with_tool }

test "an owner who controls a company commands all of its share" with scenarios {
  with_tool(() => {
    result = run_on(
      [
        "Hold,Acme,exactly 30%",
        "Bob,Acme,exactly 70%",
        "Ann,Hold,exactly 30%",
        "Top,Hold,exactly 25%",
        "Cy,Hold,exactly 45%",
        "Ann,Top,exactly 60%",
        "Dee,Top,exactly 40%",
      ],
      "--control",
    )
    expect result.exit_code == 0
    expect result.stdout == """
      Who holds or controls 25% or more of Acme?

      Owner  Verdict     Holding        Controls
      Bob    definitely  exactly 70%    exactly 70%
      Ann    definitely  exactly 13.5%  exactly 30%
      Cy     never       exactly 13.5%  exactly 0%
      Dee    never       exactly 3%     exactly 0%

      Control
      - Bob controls Acme.
      - Ann controls Hold and Top.

      Company  Holder  Declared     Read as      Tightened to
      Acme     Bob     exactly 70%  exactly 70%  exactly 70%
      Acme     Hold    exactly 30%  exactly 30%  exactly 30%
      Hold     Ann     exactly 30%  exactly 30%  exactly 30%
      Hold     Cy      exactly 45%  exactly 45%  exactly 45%
      Hold     Top     exactly 25%  exactly 25%  exactly 25%
      Top      Ann     exactly 60%  exactly 60%  exactly 60%
      Top      Dee     exactly 40%  exactly 40%  exactly 40%

      """
  })
}

test "control isn't followed unless it's asked for" with scenarios {
  with_tool(() => {
    result = run_on([
      "Hold,Acme,exactly 30%",
      "Bob,Acme,exactly 70%",
      "Ann,Hold,exactly 60%",
      "Cy,Hold,exactly 40%",
    ])
    expect result.exit_code == 0
    expect result.stdout == """
      Who holds 25% or more of Acme?

      Owner  Verdict     Holding
      Bob    definitely  exactly 70%
      Ann    never       exactly 18%
      Cy     never       exactly 12%

      Company  Holder  Declared     Read as      Tightened to
      Acme     Bob     exactly 70%  exactly 70%  exactly 70%
      Acme     Hold    exactly 30%  exactly 30%  exactly 30%
      Hold     Ann     exactly 60%  exactly 60%  exactly 60%
      Hold     Cy      exactly 40%  exactly 40%  exactly 40%

      """
  })
}

test "there's no paragraph on control if nobody may control a company" with scenarios {
  with_tool(() => {
    result =
      run_on(["Ann,Acme,exactly 40%", "Bob,Acme,exactly 36%", "Cy,Acme,exactly 24%"], "--control")
    expect result.exit_code == 0
    expect result.stdout == """
      Who holds or controls 25% or more of Acme?

      Owner  Verdict     Holding      Controls
      Ann    definitely  exactly 40%  exactly 40%
      Bob    definitely  exactly 36%  exactly 36%
      Cy     never       exactly 24%  exactly 24%

      Company  Holder  Declared     Read as      Tightened to
      Acme     Ann     exactly 40%  exactly 40%  exactly 40%
      Acme     Bob     exactly 36%  exactly 36%  exactly 36%
      Acme     Cy      exactly 24%  exactly 24%  exactly 24%

      """
  })
}

test "controlled shares total no more than the other holders leave" with scenarios {
  with_tool(() => {
    result = run_on(
      [
        "North,Acme,10-20%",
        "South,Acme,10-20%",
        "Bob,Acme,over 75%",
        "(others),Acme,none",
        "Ann,North,unknown",
        "Cy,North,under half",
        "(others),North,none",
        "Ann,South,all",
      ],
      "--control",
    )
    expect result.exit_code == 0
    expect result.stdout == """
      Who holds or controls 25% or more of Acme?

      Owner  Verdict     Holding                Controls
      Bob    definitely  over 75% to 80%        over 75% to 80%
      Ann    never       over 15% to under 25%  20% to under 25%
      Cy     never       0% to under 7.5%       exactly 0%

      Control
      - Bob controls Acme.
      - Ann controls North and South.

      Company  Holder    Declared    Read as           Tightened to
      Acme     Bob       over 75%    over 75% to 100%  over 75% to 80%
      Acme     North     10-20%      10% to 20%        10% to under 15%
      Acme     South     10-20%      10% to 20%        10% to under 15%
      Acme     (others)  none        exactly 0%        exactly 0%
      South    Ann       all         exactly 100%      exactly 100%
      North    Ann       unknown     0% to 100%        over 50% to 100%
      North    Cy        under half  0% to under 50%   0% to under 50%
      North    (others)  none        exactly 0%        exactly 0%

      """
  })
}

test "the least that's controlled can reach the threshold where the holding may not"
    with scenarios {
  with_tool(() => {
    result = run_on(
      [
        "Big,Acme,exactly 80%",
        "North,Acme,exactly 6%",
        "South,Acme,exactly 10%",
        "Ann,Acme,exactly 4%",
        "Bob,Big,exactly 40%",
        "Cy,Big,exactly 35%",
        "Dee,Big,exactly 25%",
        "Ann,North,exactly 60%",
        "Eve,North,exactly 40%",
        "Ann,South,10-55%",
        "Eve,South,exactly 45%",
      ],
      "--control -t 10",
    )
    expect result.exit_code == 0
    expect result.stdout == """
      Who holds or controls 10% or more of Acme?

      Owner  Verdict     Holding        Controls
      Bob    definitely  exactly 32%    exactly 0%
      Cy     definitely  exactly 28%    exactly 0%
      Dee    definitely  exactly 20%    exactly 0%
      Ann    definitely  8.6% to 13.1%  10% to 20%
      Eve    never       exactly 6.9%   exactly 0%

      Control
      - Ann controls North, and may control South.

      Unlisted holders have 0% to 4.5%, and as one owner would control exactly 0%, which is too little to hide another such owner.
      The verdicts count declared holdings only. A named owner could have some of this too.

      Company  Holder    Declared     Read as      Tightened to
      Acme     Ann       exactly 4%   exactly 4%   exactly 4%
      Acme     Big       exactly 80%  exactly 80%  exactly 80%
      Acme     North     exactly 6%   exactly 6%   exactly 6%
      Acme     South     exactly 10%  exactly 10%  exactly 10%
      South    Ann       10-55%       10% to 55%   10% to 55%
      South    Eve       exactly 45%  exactly 45%  exactly 45%
      South    (others)  -            -            0% to 45%
      North    Ann       exactly 60%  exactly 60%  exactly 60%
      North    Eve       exactly 40%  exactly 40%  exactly 40%
      Big      Bob       exactly 40%  exactly 40%  exactly 40%
      Big      Cy        exactly 35%  exactly 35%  exactly 35%
      Big      Dee       exactly 25%  exactly 25%  exactly 25%

      """
  })
}

test "control that depends on a rounded figure is \"possibly\", and brings a request"
    with scenarios {
  with_tool(() => {
    result = run_on(
      [
        "North,Acme,exactly 30%",
        "South,Acme,exactly 40%",
        "West,Acme,exactly 30%",
        "Ann,North,over half",
        "Bob,South,half",
        "Cy,South,half",
        "Dee,West,50%",
      ],
      "--control",
    )
    expect result.exit_code == 0
    expect result.stdout == """
      Who holds or controls 25% or more of Acme?

      Owner  Verdict     Holding           Controls
      Ann    definitely  over 15% to 30%   exactly 30%
      Dee    possibly    14.85% to 15.15%  0% to 30%
      Bob    never       exactly 20%       exactly 0%
      Cy     never       exactly 20%       exactly 0%

      Control
      - Ann controls North.
      - Dee may control West.

      Unlisted holders have 14.85% to under 30.15%, and as one owner would control 0% to 30%, which is enough to hide another such owner.
      The verdicts count declared holdings only. A named owner could have some of this too.

      What to request next
      - Ask West for the exact share held by Dee. That could settle Dee.
      - Ask West who holds the rest of its shares.

      Company  Holder    Declared     Read as           Tightened to
      Acme     North     exactly 30%  exactly 30%       exactly 30%
      Acme     South     exactly 40%  exactly 40%       exactly 40%
      Acme     West      exactly 30%  exactly 30%       exactly 30%
      West     Dee       50%          49.5% to 50.5%    49.5% to 50.5%
      West     (others)  -            -                 49.5% to 50.5%
      South    Bob       half         exactly 50%       exactly 50%
      South    Cy        half         exactly 50%       exactly 50%
      North    Ann       over half    over 50% to 100%  over 50% to 100%
      North    (others)  -            -                 0% to under 50%

      """
  })
}

test "unlisted holders are judged as one owner, by control too" with scenarios {
  with_tool(() => {
    result = run_on(
      ["Hold,Acme,exactly 30%", "Bob,Acme,exactly 70%", "Cy,Hold,exactly 40%", "Cy,Other,all"],
      "--control",
    )
    expect result.exit_code == 0
    expect result.stdout == """
      Who holds or controls 25% or more of Acme?

      Owner  Verdict     Holding      Controls
      Bob    definitely  exactly 70%  exactly 70%
      Cy     never       exactly 12%  exactly 0%

      Control
      - Bob controls Acme.

      Unlisted holders have exactly 18%, and as one owner would control exactly 30%, which is enough to hide another such owner.
      The verdicts count declared holdings only. A named owner could have some of this too.

      What to request next
      - Ask Hold who holds the rest of its shares.

      Company  Holder    Declared     Read as      Tightened to
      Acme     Bob       exactly 70%  exactly 70%  exactly 70%
      Acme     Hold      exactly 30%  exactly 30%  exactly 30%
      Hold     Cy        exactly 40%  exactly 40%  exactly 40%
      Hold     (others)  -            -            exactly 60%

      Left out, having no declared stake in Acme: Other

      """
  })
}

test "control is followed into circles and conflicts" with scenarios {
  with_tool(() => {
    result = run_on(
      [
        "Loop,Acme,exactly 20%",
        "Odd,Acme,exactly 30%",
        "Bob,Acme,half",
        "Ann,Loop,exactly 30%",
        "Sub,Loop,exactly 30%",
        "Cy,Loop,exactly 40%",
        "Loop,Sub,all",
        "Dee,Odd,exactly 10%",
        "Eve,Odd,exactly 95%",
      ],
      "--control",
    )
    expect result.exit_code == 1
    expect result.stdout == """
      Who holds or controls 25% or more of Acme?

      Owner  Verdict     Holding      Controls
      Bob    definitely  exactly 50%  exactly 50%
      Dee    possibly    0% to 30%    0% to 30% (see review)
      Eve    possibly    0% to 30%    0% to 30% (see review)
      Cy     never       8% to 14%    exactly 0% (see review)
      Ann    never       6% to 12%    exactly 0% (see review)

      Control
      - Dee may control Odd.
      - Eve may control Odd.

      Unlisted holders have 0% to 30%, and as one owner would control 0% to 30%, which is enough to hide another such owner.
      The verdicts count declared holdings only. A named owner could have some of this too.

      For review
      - The shares of Odd must exceed the whole: they total at least 105%.
      - Circular holding: Loop and Sub hold shares in one another.

      What to request next
      - No exact figure was found that would help. Do the review first.

      Company  Holder  Declared     Read as       Tightened to
      Acme     Bob     half         exactly 50%   exactly 50%
      Acme     Loop    exactly 20%  exactly 20%   exactly 20%
      Acme     Odd     exactly 30%  exactly 30%   exactly 30%
      Odd      Dee     exactly 10%  exactly 10%   (see review)
      Odd      Eve     exactly 95%  exactly 95%   (see review)
      Loop     Ann     exactly 30%  exactly 30%   exactly 30%
      Loop     Cy      exactly 40%  exactly 40%   exactly 40%
      Loop     Sub     exactly 30%  exactly 30%   exactly 30%
      Sub      Loop    all          exactly 100%  exactly 100%

      """
  })
}

test "a company's shares in itself count as votes" with scenarios {
  with_tool(() => {
    result = run_on(
      [
        "Hold,Acme,exactly 30%",
        "Cy,Acme,exactly 70%",
        "Hold,Hold,exactly 20%",
        "Ann,Hold,exactly 45%",
        "Bob,Hold,exactly 35%",
      ],
      "--control",
    )
    expect result.exit_code == 1
    expect result.stdout == """
      Who holds or controls 25% or more of Acme?

      Owner  Verdict     Holding         Controls
      Cy     definitely  exactly 70%     exactly 70%
      Ann    never       13.5% to 19.5%  exactly 0% (see review)
      Bob    never       10.5% to 16.5%  exactly 0% (see review)

      Control
      - Cy controls Acme.

      For review
      - Circular holding: Hold holds shares in itself.

      Company  Holder  Declared     Read as      Tightened to
      Acme     Cy      exactly 70%  exactly 70%  exactly 70%
      Acme     Hold    exactly 30%  exactly 30%  exactly 30%
      Hold     Ann     exactly 45%  exactly 45%  exactly 45%
      Hold     Bob     exactly 35%  exactly 35%  exactly 35%
      Hold     Hold    exactly 20%  exactly 20%  exactly 20%

      """
  })
}

test "a controlled share is printed to as many places as its verdict needs" with scenarios {
  with_tool(() => {
    result = run_on(["A,Acme,exactly 24.99999%", "Ann,A,2/3"], "--control")
    expect Report(result).row_of("Ann") == "Ann never 16.6666% to 16.6667% exactly 24.99999%"
  })
}

test "a company that only a row of \"none\" links can be controlled too" with scenarios {
  with_tool(() => {
    expect run_on(["A,Acme,none", "Ann,A,all"], "--control").stdout
      .contains("\nControl\n- Ann controls A.\n\n")
  })
}

test "with control, the verdicts and who controls what are the model's" (
  drawn: Drawn,
  threshold: Threshold,
) with scenarios {
  expected = Model(drawn)
  with_tool(() => {
    option = "-t {as_percentage(threshold)}"
    plain = run_on(expected.rows, option)
    result = run_on(expected.rows, "{option} --control")
    expect result.exit_code == plain.exit_code

    (plain_report, report) = (Report(plain), Report(result))
    for owner in expected.all_owners() {
      (name, right) = (model.names[owner], expected.control(owner))
      words = [plain_report.verdict_on(name), right.verdict(threshold)]
      expect report.verdict_on(name)
        == if words.all(word => word == "never") {
          "never"
        } else if words.has("definitely") and owner != model.others {
          "definitely"
        } else {
          "possibly"
        }

      line = report.lines_starting("- {name} ").join("")
      (sure_half, unsure_half) = line.cut_text("may control")
      if owner == model.others {
        expect line == ""
        continue
      }

      expect model.companies_in(sure_half) == right.surely
      expect model.companies_in(unsure_half else "") == right.perhaps

      // The holding and the mark are as they are without control.
      (was, now) = (plain_report.owner(name), report.owner(name))
      expect now.is_marked == was.is_marked
      expect now.ranges is [holding, _] and was.ranges == [holding]
    }
  })
}
