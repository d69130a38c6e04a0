// Which warnings a report has, and how they're listed and marked.
import server/scenarios { run_command }
import ../charts { Chart }
import ../helpers { alternating, minute }
import ../main { with_tool }
import ../model { Model }
import ../readings { Kind }
import ../trials { Row, Trial, decimal }
import ./inputs { baseline, file_of, weights }
import ./outline_model { expected_outline, outline }
import ./outputs { baseline_caution, check_golden, run_report }

test "ordinary variation raises no warning" with scenarios {
  with_tool(() => {
    result = run_command("- {baseline}", input: weights(["12", "9"]))
    expect result.exit_code == 0 and result.stdout.ends_with("\nNo warnings\n")
    expect result.stdout.starts_with("""
      Individuals chart (I-MR), for single measurements
      Baseline: 20 readings in 20 samples, from 2027-01-04T00:00 to 2027-01-04T00:19
      """)
  })
}

test "warnings come in order, each with its pattern, start and readings" with scenarios {
  input = weights(["9", "9.5", "10", "11", "12", "13", "7"])
  with_tool(() => {
    expect run_command("- {baseline}", input: input).stdout.cut_text("\n3 warnings\n\n").1 == """
      1. Value: steady climb, began at 2027-01-04T00:20
        6 points in a row keep rising
        line 22  2027-01-04T00:20  9
        line 23  2027-01-04T00:21  9.5
        line 24  2027-01-04T00:22  10
        line 25  2027-01-04T00:23  11
        line 26  2027-01-04T00:24  12
        line 27  2027-01-04T00:25  13

      2. Value: low outlier, began at 2027-01-04T00:26
        7.00 is below the lower limit of 7.84
        line 28  2027-01-04T00:26  7

      3. Moving range: high outlier, began at 2027-01-04T00:26
        6.00 is above the upper limit of 3.27
        line 27  2027-01-04T00:25  13
        line 28  2027-01-04T00:26  7

      """
  })
}

test "an outlier's sentence gives its farthest reading" with scenarios {
  with_tool(() => {
    output = run_command("- {baseline}", input: weights(["7;5;6;14;17;15"])).stdout
    expect output.contains("\n  17.00 is above the upper limit of 13.16\n")
    expect output.contains("\n  5.00 is below the lower limit of 7.84\n")
  })
}

test "an outlier that's barely past a limit gets the digits that show it" with scenarios {
  with_tool(() => {
    output = run_command("- {baseline}", input: weights(["13.16", "10.5", "7.84"])).stdout
    expect output.contains("\n  13.160 is above the upper limit of 13.159\n")
    expect output.contains("\n  7.840 is below the lower limit of 7.841\n")
  })
}

test "a second reading in the same minute doesn't hide an outlier" with scenarios {
  with_tool(() => {
    output = run_command("- {baseline}", input: weights(["16;10"])).stdout
    expect output.contains(
      "\n2027-01-04T00:20  13.00         :           |          o:      X> high outlier\n"
    )
    expect output.cut_text("\n1 warning\n\n").1 == """
      1. Value: high outlier, began at 2027-01-04T00:20
        16.00 is above the upper limit of 13.16
        line 22  2027-01-04T00:20  16

      """
  })
}

test "a sample gets an outlier for each limit, with just the readings beyond it" with scenarios {
  with_tool(() => {
    output = run_command("- {baseline}", input: weights(["14;6;10;16", "13;9", "20;14"])).stdout
    expect output.contains("""
      2027-01-04T00:20  11.50 X       :           |    o      :      X> high outlier, low outlier
      2027-01-04T00:21  11.00         :           | o         :
      2027-01-04T00:22  17.00         :           |           :      X> high outlier

      """)
    expect output.cut_text("\n4 warnings\n\n").1 == """
      1. Value: high outlier, began at 2027-01-04T00:20
        16.00 is above the upper limit of 13.16
        line 22  2027-01-04T00:20  14
        line 25  2027-01-04T00:20  16

      2. Value: low outlier, began at 2027-01-04T00:20
        6.00 is below the lower limit of 7.84
        line 23  2027-01-04T00:20  6

      3. Value: high outlier, began at 2027-01-04T00:22
        20.00 is above the upper limit of 13.16
        line 28  2027-01-04T00:22  20
        line 29  2027-01-04T00:22  14

      4. Moving range: high outlier, began at 2027-01-04T00:22
        6.00 is above the upper limit of 3.27
        line 26  2027-01-04T00:21  13
        line 27  2027-01-04T00:21  9
        line 28  2027-01-04T00:22  20
        line 29  2027-01-04T00:22  14

      """
  })
}

test "a warning about a count says how much was inspected" with scenarios {
  input = file_of("defective,inspected", alternating("40,100"[..], "60,400"[..]) + ["50,100"])
  with_tool(() => {
    expect run_command("- {baseline}", input: input).stdout.ends_with("""
      Defective units per 100: high outlier, began at 2027-01-04T00:20
        50.00 is above the upper limit of 32.00
        line 22  2027-01-04T00:20  50 of 100

      """)
  })
}

test "a declared change ends a shift" with scenarios {
  input = weights(List.filled(12, "10"[..]))
  changes = "--change 2027-01-05 --change 2027-01-04T00:25:30"
  with_tool(() => {
    expect run_command("- {baseline}", input: input).stdout
      .contains("sustained shift down, began at 2027-01-04T00:20\n  12 points in a row are below")
    expect run_command("- {baseline} {changes}", input: input).stdout.ends_with("No warnings\n")
  })
}

test "a climb and a fall may share a point, and a change ends a climb" with scenarios {
  before = "9 9.6 10.1 10.7 11.2 11.8 11.3 10.8 10.2 9.7 9.1 9.4 9.9"
  after = "10.9 11.4 11.9 11.4 10.9 10.9 10.2 9.6"
  input = weights(before.words().list() + after.words().list())
  check_golden("climb-and-fall.txt", input, "{baseline} --change {minute(33)}")
}

// A baseline with 6 defects in 20 samples, and then these.
fn rare_defects(later: [Str]) -> Text {
  has_defect = [1, 5, 8, 12, 15, 19]
  file_of(
    "defects",
    List.filled_by(20, at => if has_defect.has(at) { "1"[..] } else { "0" }) + later,
  )
}

test "twelve clean samples aren't a shift if defects are rare" with scenarios {
  with_tool(() => {
    output = run_command("- {baseline}", input: rare_defects(List.filled(12, "0"[..]))).stdout
    expect output.ends_with("\nNo warnings\n") and not output.contains(" S |")
  })
}

test "at 0.3 defects a sample, a shift down takes 50 clean samples" with scenarios {
  input = rare_defects(List.filled(49, "0"[..]) + ["1"] + List.filled(50, "0"[..]))
  with_tool(() => {
    expect run_report(baseline, input).warning_summaries() == [
      "1. Defects: sustained shift down, began at 2027-01-04T01:10:  "
        + "50 points in a row are below the center",
    ]
  })
}

test "a shift down goes by how much was inspected, and a shift up doesn't" with scenarios {
  // The baseline has 22 defective in 2,000, so the three runs expect 9.9, 9.9 and 19.8.
  cycle: List<Str> = ["0,50", "2,150", "1,50", "1,150"]
  samples = cycle.repeat(5)[..19]
    + ["3,150"]
    + List.filled(9, "0,100"[..])
    + List.filled(9, "2,100"[..])
    + List.filled(9, "1,200"[..])
  input = file_of("defective,inspected", samples)
  with_tool(() => {
    expect run_report(baseline, input).warning_summaries() == [
      "1. Defective units per 100: sustained shift up, began at 2027-01-04T00:29:  "
        + "9 points in a row are above the center",
      "2. Defective units per 100: sustained shift down, began at 2027-01-04T00:38:  "
        + "9 points in a row are below the center",
    ]
  })
}

fn as_listed(kind: Kind, row: Row) -> Text {
  amount = match kind {
    :defectives => " of {decimal(row.units)}"
    :defects if row.units != 10 => " in {decimal(row.units)}"
    else => ""
  }

  "line {row.line} {minute(row.minute)} {decimal(row.value)}{amount}"
}

test "each warning is printed once, with its start and just its readings" (chart: Chart, seed: u64)
    with scenarios {
  trial = Trial(chart, seed)
  expected = Model(trial)
  with_tool(() => {
    report = run_report(trial.options(), trial.file())
    [section] = report.sections else panic("a run without names has one section")
    expect section.panels.size == expected.panels.size
    var entries = List<(Int, Text, List<Text>)>()
    for at, panel in expected.panels {
      name = section.panels[at].heading.cut(':').0
      for warning in panel.warnings {
        began = minute(expected.minutes[warning.start])
        rows = warning.rows.map(row => as_listed(trial.kind, row))
        entries.push((warning.start, "{name}: {warning.pattern.title}, began at {began}", rows))
      }
    }

    expect report.warnings.size == entries.size
    for at, (_, title, rows) in entries.sorted_by(entry => entry.0) {
      warning = report.warnings[at]
      expect warning.title == "{at + 1}. {title}"
      expect warning.readings.map(line => line.words().list().join(" ")) == rows
    }

    alone = Model(trial.baseline_alone())
    has_own_warning = alone.panels.any(panel => not panel.warnings.is_empty())
    expect section.heading.filter(line => line.starts_with("Caution: "))
      == if has_own_warning { [baseline_caution] } else { [] }
  })
}

test "each warning's points are marked, with where it began" (chart: Chart, seed: u64)
    with scenarios {
  trial = Trial(chart, seed)
  expected = Model(trial)
  with_tool(() => {
    section = run_report(trial.options(), trial.file()).sections[0]
    for at, panel in expected.panels {
      has_columns = expected.chart is :individuals and panel.measure is :level
      expect outline(section.panels[at].rows, has_columns)
        == expected_outline(trial, expected.minutes, panel, has_columns)
    }
  })
}
