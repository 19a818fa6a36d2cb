// Runs the real main on a simulated machine, for main.tests and the tests in this folder.
import server/scenarios { CommandResult, run_command }
import ../main

const example: [u8] = embed "../../examples/acme.csv"

pub fn with_tool(scene: fn()) {
  scenarios.run(main.main, autostart: false, () => {
    scenarios.write_file("acme.csv", example)
    scene()
  })
}

// Gives the rows to the tool on standard input. To end the last line too, add an empty row.
pub fn run_on(
  rows: [Text],
  options: Str = "",
  company: Str = "Acme",
  header: Str = "owner,company,share",
  line_end: Str = "\n",
) -> CommandResult {
  run_command("- {company} {options}", input: "{header}{line_end}{rows.join(line_end)}")
}

pub fn refusal(message: Str) -> CommandResult {
  CommandResult { exit_code: 2, stderr: "owners: {message}\n" }
}

// A threshold in eighths of the whole, which is how the model counts.
pub type Threshold = Int where 1 <= it <= 4

// This is written as a report would print it, such as 12.5 or 25.
pub fn as_percentage(eighths: Int) -> Text { "{F64(eighths) * 12.5}" }
