// A file of defects that doesn't say how much was inspected.
import random
import server/scenarios { run_command }
import ../charts { Chart }
import ../helpers { alternating, minute }
import ../main { with_tool }
import ../trials { MixedTrial }
import ./inputs { baseline, baseline_for, change_to, file_of, since }
import ./outputs { baseline_caution, ending, one_unit, run_report }

test "a column that's named a little differently isn't ignored without a word" with scenarios {
  input = file_of("defects,units inspected", List.filled(20, "5,100"[..]) + ["9,10"])
  with_tool(() => {
    expect run_report(baseline, input).remarks() == [[one_unit]]
    expect run_report(baseline, input).warnings.is_empty()
  })
}

test "defects that are logged by kind aren't taken for units without a word" with scenarios {
  samples = alternating("1"[..], "3"[..]) + ["4;4;4"] + alternating("2"[..], "4"[..]) + ["7"]
  options = [
    baseline_for("cans", 0, 19),
    baseline_for("jars", 21, 40),
    "--baseline tubs=none",
    change_to("jars", 21),
    change_to("tubs", 41),
  ].join(" ")
  input = file_of("defects", samples)
  with_tool(() => {
    expect run_report(options, input).remarks()
      == [[one_unit], [one_unit, "Process change: {minute(21)}"]]
    expect run_command("- {options}", input: input).stdout
      .ends_with("== tubs ==\nNot judged: 1 reading in 1 sample\n\n{ending([], 1)}")
  })
}

test "nothing is assumed if the column is there, even with every amount 1" with scenarios {
  input = file_of("defects,Inspected", alternating("1,1"[..], "3,1"[..]) + ["12,1"])
  with_tool(() => {
    expect run_report(baseline, input).remarks() == [[]]
    expect run_report(baseline, input).warning_summaries() == [
      "1. Defects: high outlier, began at {minute(20)}:  12.00 is above the upper limit of 6.24",
    ]
  })
}

// Puts the line about units in each heading, after its Baseline: line and any caution.
fn with_one_unit(report: Str) -> Text {
  lines = report.lines()
  var text = ""
  for at, line in lines {
    text.add("{line}\n")
    is_before = line.starts_with("Baseline: ") or line == baseline_caution
    if is_before and lines[at + 1] != baseline_caution { text.add("{one_unit}\n") }
  }

  text
}

// A file of defective units is refused without the column.
type MayLackAmounts = Chart where it is not :np | :p

test "a file without amounts is charted as with amounts of 1, and says so if it has defects" (
  chart: MayLackAmounts,
  seed: u64,
) with scenarios {
  var mixed = MixedTrial(chart, seed), rng = random.new(seed)
  for edit row in mixed.rows { row.units = 10 }
  name = ["units inspected", "inspected units", "inspect", "n", ""][rng.below(5)]
  handover = if rng.below(2) == 0 { since(mixed.rows[0].minute) } else { "" }
  options = "- {mixed.options()} {handover}"
  with_tool(() => {
    var expected = run_command(options, input: mixed.file())
    expect not expected.stdout.contains(one_unit)
    if mixed.kind is :defects { expected.stdout = with_one_unit(expected.stdout) }
    expect run_command(options, input: mixed.file().replace("inspected", name)) == expected
  })
}
