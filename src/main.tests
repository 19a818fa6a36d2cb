// The command's main job, run on a simulated machine. The tests in scenes/ take up each other
// topic.
import server/scenarios { CommandResult, run_command, start_command }
import ./model { Drawn, Model }
import ./scenes/printed { Report }
import ./scenes/tool { Threshold, as_percentage, run_on, with_tool }

const example_report: [u8] = embed "../examples/acme.txt"

test "the example's report" with scenarios {
  with_tool(() => {
    expect run_command("acme.csv 'acme ltd'")
      == CommandResult { stdout: example_report.utf8_lossy() }
  })
}

test "an owner is cleared only below the threshold" with scenarios {
  with_tool(() => {
    result =
      run_on(["Ann,Acme,a quarter", "Bob,Acme,25%", "Cy,Acme,under 25%", "Di,Acme,up to 25%"])
    expect Report(result).row_of("Ann") == "Ann definitely exactly 25%"
    expect Report(result).row_of("Bob") == "Bob possibly 24.5% to 25.5%"
    expect Report(result).row_of("Cy") == "Cy never 0% to under 25%"
    expect Report(result).row_of("Di") == "Di possibly 0% to 25%"
  })
}

test "the threshold can be chosen" with scenarios {
  with_tool(() => {
    expect Report(run_on(["Ann,Acme,1/8"], "-t 12.5")).row_of("Ann")
      == "Ann definitely exactly 12.5%"
    expect Report(run_on(["Ann,Acme,1/8"], "-t 12.51%")).row_of("Ann") == "Ann never exactly 12.5%"
    expect run_on(["Ann,Acme,1/4"], "-t 25.0") == run_on(["Ann,Acme,1/4"])
    expect Report(run_on(["Ann,Acme,all"], "-t 100")).row_of("Ann") == "Ann definitely exactly 100%"
  })
}

test "a company whose owners are unknown counts as unlisted, and not as an owner" with scenarios {
  with_tool(() => {
    report = run_on(["Opaque,Acme,all", "(others),Opaque,unknown"]).stdout
    expect report.contains("No ultimate owner is named.")
    expect report.contains("Unlisted holders have exactly 100%, which is enough to hide")
  })
}

test "a report that can't be written is a failure" with scenarios {
  with_tool(() => {
    process = start_command("acme.csv 'Acme Ltd'")
    process.close_output()
    expect process.wait_for_exit(1m) == 3
  })
}

test "the verdicts, the review and the exit code are the model's" (
  drawn: Drawn,
  threshold: Threshold,
) with scenarios {
  expected = Model(drawn)
  with_tool(() => {
    result = run_on(expected.rows, "-t {as_percentage(threshold)}")
    (circles, conflicts) = (expected.circles(), expected.conflicts())
    expect result.exit_code == if circles.is_empty() and conflicts.is_empty() { 0 } else { 1 }

    report = Report(result)
    circle_lines = report.lines_starting("- Circular holding: ")
    conflict_lines = report.lines_starting("- The shares of ")
    expect circle_lines.map(line => model.companies_in(line)).sorted() == circles
    expect conflict_lines.flat_map(line => model.companies_in(line)).sorted() == conflicts

    for owner in expected.all_owners() {
      right = expected.verdict(owner, threshold) else continue
      given = report.verdict_on(model.names[owner])

      // A circle may leave an owner undecided who needn't be. Unlisted holders are never
      // "definitely".
      if given == "possibly" and expected.has_circle_above() { continue }
      expect given == if owner == model.others and right != "never" { "possibly" } else { right }
    }
  })
}

test "only an owner's holding gets the extra places that its verdict needs" with scenarios {
  with_tool(() => {
    result = run_on(["Ann,Acme,exactly 24.99999%", "Bob,Acme,exactly 75.00001%"])
    expect result.exit_code == 0
    expect result.stdout == """
      Who holds 25% or more of Acme?

      Owner  Verdict     Holding
      Bob    definitely  75% to 75.0001%
      Ann    never       exactly 24.99999%

      Company  Holder  Declared           Read as          Tightened to
      Acme     Ann     exactly 24.99999%  24.9999% to 25%  24.9999% to 25%
      Acme     Bob     exactly 75.00001%  75% to 75.0001%  75% to 75.0001%

      """
  })
}
