// A model of the report of several products, made from runs without names.
import server/scenarios { CommandResult, run_command }
import ../drawing { legend }
import ../helpers { minute }
import ../model { product_in_force }
import ../trials { MixedTrial, Row, Trial }
import ./outputs { ending, refused_with }

// Puts the report together from a run for each product, as a supervisor would have to by hand.
pub fn split_by_hand(mixed: MixedTrial) -> CommandResult {
  var text = "", warnings = List<Text>(), unjudged = 0
  for product, period in mixed.baselines {
    text.add("== p{product} ==\n")
    rows = mixed.rows.filter(row => product_in_force(mixed, row.minute) == product)
    (first, last) = period else {
      samples = Set.of(rows.map(row => row.minute)).size
      text.add("Not judged: {rows.size} readings in {samples} samples\n\n")
      unjudged += samples
      continue
    }

    result = run_alone(mixed, rows, first, last)
    if result.exit_code != 0 {
      return refused_with("p{product}: {result.stderr.trim_prefix("spc: ").trim_end()}")
    }

    (chart, some(list)) = result.stdout.cut_text(legend) else panic("a report has a key")
    others = mixed.changes.filter(change => product_in_force(mixed, change.0) != product)
    left_out = others.map(change => "Process change: {minute(change.0)}")
    for line in chart.lines() {
      if not left_out.has(line) { text.add("{line}\n") }
    }

    for entry in list.trim().split_text("\n\n")[1..] {
      warnings.push("p{product}: {entry[entry.find_or_end(' ') + 1..]}")
    }
  }

  warnings.sort_by(warning => warning.cut('\n').0.cut_text("began at ").1 else "")
  CommandResult { exit_code: 0, stdout: text + ending(warnings, unjudged) }
}

// Charts just these rows, with no names. The others are left blank, so that no line's number moves.
fn run_alone(mixed: MixedTrial, rows: [Row], first: Int, last: Int) -> CommandResult {
  alone = Trial { kind: mixed.kind, rows, first, last, changes: mixed.changes.map(each => each.0) }
  written = alone.file().lines().map(line => "{line}")
  var lines = [written[0]] + List.filled(mixed.rows.size, "")
  for at, row in rows { lines[row.line - 1] = written[at + 1] }
  run_command("- {alone.options()}", input: lines.join("\n"))
}
