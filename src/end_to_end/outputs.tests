// Runs the command, and says what to expect of it.
import server/scenarios { CommandResult, run_command }
import ../drawing { legend }
import ../main { with_tool }
import ../printed { PrintedReport }
import ./inputs { baseline_for, file_of, large_packs, small_packs }

// The report of a run that has to succeed.
pub fn run_report(options: Str, input: Str) -> PrintedReport {
  result = run_command("- {options}", input: input)
  expect result.exit_code == 0
  PrintedReport(result.stdout)
}

// Twenty 500g packs and then twenty 750g ones, with a baseline for each name.
pub fn run_on_packs(changes: Str) -> CommandResult {
  run_command(
    "- {baseline_for("500g", 0, 39)} {baseline_for("750g", 0, 39)} {changes}",
    input: file_of("value", small_packs() + large_packs()),
  )
}

pub fn refused_with(message: Str) -> CommandResult {
  CommandResult { exit_code: 1, stderr: "spc: {message}\n" }
}

// The limits in these files were checked by hand. test/run.sh has the individuals chart's output.
const golden = embed "golden/"

// The command succeeds, and its whole output is the file of that name.
pub fn golden_result(name: Str) -> CommandResult {
  (_, expected) = golden.first_where(file => file.0 == name) else panic("there's no {name}")
  CommandResult { exit_code: 0, stdout: expected.utf8_lossy() }
}

pub fn check_golden(name: Str, input: Str, options: Str) {
  with_tool(() => {
    expect run_command("- {options}", input: input) == golden_result(name)
  })
}

pub const baseline_caution =
  "Caution: the baseline has warnings of its own, so its limits may not be trustworthy"

pub const one_unit = "Each row counts as one unit, since no column is named inspected"

// What follows a report's sections.
pub fn ending(warnings: [Text], unjudged: Int) -> Text {
  count = if warnings.is_empty() { "No warnings" } else { warnings.size.with_noun("warning") }
  note = if unjudged == 0 { "" } else { " ({unjudged.with_noun("sample")} not judged)" }
  var text = "{legend}\n\n{count}{note}\n"
  for at, warning in warnings { text.add("\n{at + 1}. {warning}\n") }
  text
}
