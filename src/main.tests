// These tests run the real main, and the real Python, on a simulated machine.
import random
import server/scenarios { CommandResult, run_command }
import ./charts { Chart }
import ./helpers { alternating, minute }
import ./model { Model }
import ./printed { PrintedReport }
import ./trials { MixedTrial, Row, Trial, decimal }
import ./end_to_end/inputs {
  baseline, baseline_for, change_to, file_of, large_packs, since, small_packs, two_outliers,
  weights,
}
import ./end_to_end/outline_model { expected_outline, outline }
import ./end_to_end/outputs {
  baseline_caution, check_golden, ending, one_unit, refused_with, run_report,
}

pub fn with_tool(scene: fn()) { scenarios.run(main, autostart: false, scene) }

test "ordinary variation raises no warning" with scenarios {
  with_tool(() => {
    result = run_command("- {baseline}", input: weights(["12", "9"]))
    expect result.exit_code == 0 and result.stdout.ends_with("\nNo warnings\n")
    expect result.stdout.starts_with("""
      Individuals chart (I-MR), for single measurements
      Baseline: 20 readings in 20 samples, from 2027-01-04T00:00 to 2027-01-04T00:19
      """)
  })
}

test "warnings come in order, each with its pattern, start and readings" with scenarios {
  input = weights(["9", "9.5", "10", "11", "12", "13", "7"])
  with_tool(() => {
    expect run_command("- {baseline}", input: input).stdout.cut_text("\n3 warnings\n\n").1 == """
      1. Value: steady climb, began at 2027-01-04T00:20
        6 points in a row keep rising
        line 22  2027-01-04T00:20  9
        line 23  2027-01-04T00:21  9.5
        line 24  2027-01-04T00:22  10
        line 25  2027-01-04T00:23  11
        line 26  2027-01-04T00:24  12
        line 27  2027-01-04T00:25  13

      2. Value: low outlier, began at 2027-01-04T00:26
        7.00 is below the lower limit of 7.84
        line 28  2027-01-04T00:26  7

      3. Moving range: high outlier, began at 2027-01-04T00:26
        6.00 is above the upper limit of 3.27
        line 27  2027-01-04T00:25  13
        line 28  2027-01-04T00:26  7

      """
  })
}

test "an outlier's sentence gives its farthest reading" with scenarios {
  with_tool(() => {
    output = run_command("- {baseline}", input: weights(["7;5;6;14;17;15"])).stdout
    expect output.contains("\n  17.00 is above the upper limit of 13.16\n")
    expect output.contains("\n  5.00 is below the lower limit of 7.84\n")
  })
}

test "an outlier that's barely past a limit gets the digits that show it" with scenarios {
  with_tool(() => {
    output = run_command("- {baseline}", input: weights(["13.16", "10.5", "7.84"])).stdout
    expect output.contains("\n  13.160 is above the upper limit of 13.159\n")
    expect output.contains("\n  7.840 is below the lower limit of 7.841\n")
  })
}

test "a second reading in the same minute doesn't hide an outlier" with scenarios {
  with_tool(() => {
    output = run_command("- {baseline}", input: weights(["16;10"])).stdout
    expect output.contains(
      "\n2027-01-04T00:20  13.00         :           |          o:      X> high outlier\n"
    )
    expect output.cut_text("\n1 warning\n\n").1 == """
      1. Value: high outlier, began at 2027-01-04T00:20
        16.00 is above the upper limit of 13.16
        line 22  2027-01-04T00:20  16

      """
  })
}

test "a sample gets an outlier for each limit, with just the readings beyond it" with scenarios {
  with_tool(() => {
    output = run_command("- {baseline}", input: weights(["14;6;10;16", "13;9", "20;14"])).stdout
    expect output.contains("""
      2027-01-04T00:20  11.50 X       :           |    o      :      X> high outlier, low outlier
      2027-01-04T00:21  11.00         :           | o         :
      2027-01-04T00:22  17.00         :           |           :      X> high outlier

      """)
    expect output.cut_text("\n4 warnings\n\n").1 == """
      1. Value: high outlier, began at 2027-01-04T00:20
        16.00 is above the upper limit of 13.16
        line 22  2027-01-04T00:20  14
        line 25  2027-01-04T00:20  16

      2. Value: low outlier, began at 2027-01-04T00:20
        6.00 is below the lower limit of 7.84
        line 23  2027-01-04T00:20  6

      3. Value: high outlier, began at 2027-01-04T00:22
        20.00 is above the upper limit of 13.16
        line 28  2027-01-04T00:22  20
        line 29  2027-01-04T00:22  14

      4. Moving range: high outlier, began at 2027-01-04T00:22
        6.00 is above the upper limit of 3.27
        line 26  2027-01-04T00:21  13
        line 27  2027-01-04T00:21  9
        line 28  2027-01-04T00:22  20
        line 29  2027-01-04T00:22  14

      """
  })
}

test "a warning about a count says how much was inspected" with scenarios {
  input = file_of("defective,inspected", alternating("40,100"[..], "60,400"[..]) + ["50,100"])
  with_tool(() => {
    expect run_command("- {baseline}", input: input).stdout.ends_with("""
      Defective units per 100: high outlier, began at 2027-01-04T00:20
        50.00 is above the upper limit of 32.00
        line 22  2027-01-04T00:20  50 of 100

      """)
  })
}

test "the whole output of an X-bar and S chart" with scenarios {
  samples = alternating("9;10;11"[..], "10;11;12"[..]) + ["13;14", "5;10;15", "10"]
  check_golden("means.txt", file_of("value", samples), baseline)
}

test "the whole output of an np chart" with scenarios {
  samples = alternating("8,100"[..], "12,100"[..])
    + ["12,100", "11,100", "10,100", "9,100", "8,100", "4,200"]
  check_golden("np.txt", file_of("defective,inspected", samples), baseline)
}

test "the whole output of a p chart" with scenarios {
  samples = alternating("24,100"[..], "76,400"[..]) + List.filled(8, "38,200"[..]) + ["0,1"]
  check_golden(
    "p.txt",
    file_of("defective,inspected", samples),
    "{baseline} --change 2027-01-04T00:28",
  )
}

test "the whole output of a c chart" with scenarios {
  check_golden(
    "c.txt",
    file_of("defects", alternating("12"[..], "20"[..]) + ["28", "29", "3"]),
    baseline,
  )
}

test "the whole output of a u chart" with scenarios {
  samples = alternating("6,1"[..], "34,9"[..]) + ["11,1", "20,2;10,0.5", "0,9"]
  check_golden("u.txt", file_of("defects,inspected", samples), baseline)
}

test "a heading goes by the baseline's median size, or the larger of the middle two"
    with scenarios {
  // There are 4 defects to the unit. The later samples would make the median 400.
  samples: List<Str> = List.filled(9, "400,100"[..]) + ["16,4", "36,9"] + List.filled(9, "4,1"[..])
  input = file_of("defects,inspected", samples + List.filled(30, "1600,400"[..]))
  with_tool(() => {
    expect run_report(baseline, input).panel_headings()
      == ["Defects per unit: center 4.00, limits 2.00 to 6.00 for a sample of 9"]
  })
}

test "the S panel has a heading even if half of the samples are single readings" with scenarios {
  input = file_of("value", alternating("10"[..], "9;10;11"[..]))
  with_tool(() => {
    expect run_report(baseline, input).panel_headings() == [
      "Group mean: center 10.00, limits 8.05 to 11.95 for a sample of 3",
      "Group deviation: center 1.00, limits 0.00 to 2.57 for a sample of 3",
    ]
  })
}

test "a c chart's heading names the amount inspected, as it is on paper" with scenarios {
  input = file_of("defects,inspected", alternating("4,0.1;8,0.2"[..], "20,0.3"[..]))
  with_tool(() => {
    expect run_report(baseline, input).panel_headings()
      == ["Defects per 0.3: center 16.0, limits 4.0 to 28.0 for a sample of 0.3"]
  })
}

fn as_listed(kind: readings.Kind, row: Row) -> Text {
  amount = match kind {
    :defectives => " of {decimal(row.units)}"
    :defects if row.units != 10 => " in {decimal(row.units)}"
    else => ""
  }

  "line {row.line} {minute(row.minute)} {decimal(row.value)}{amount}"
}

test "each warning is printed once, with its start and just its readings" (chart: Chart, seed: u64)
    with scenarios {
  trial = Trial(chart, seed)
  expected = Model(trial)
  with_tool(() => {
    report = run_report(trial.options(), trial.file())
    [section] = report.sections else panic("a run without names has one section")
    expect section.panels.size == expected.panels.size
    var entries = List<(Int, Text, List<Text>)>()
    for at, panel in expected.panels {
      name = section.panels[at].heading.cut(':').0
      for warning in panel.warnings {
        began = minute(expected.minutes[warning.start])
        rows = warning.rows.map(row => as_listed(trial.kind, row))
        entries.push((warning.start, "{name}: {warning.pattern.title}, began at {began}", rows))
      }
    }

    expect report.warnings.size == entries.size
    for at, (_, title, rows) in entries.sorted_by(entry => entry.0) {
      warning = report.warnings[at]
      expect warning.title == "{at + 1}. {title}"
      expect warning.readings.map(line => line.words().list().join(" ")) == rows
    }

    alone = Model(trial.baseline_alone())
    has_own_warning = alone.panels.any(panel => not panel.warnings.is_empty())
    expect section.heading.filter(line => line.starts_with("Caution: "))
      == if has_own_warning { [baseline_caution] } else { [] }
  })
}

test "each warning's points are marked, with where it began" (chart: Chart, seed: u64)
    with scenarios {
  trial = Trial(chart, seed)
  expected = Model(trial)
  with_tool(() => {
    section = run_report(trial.options(), trial.file()).sections[0]
    for at, panel in expected.panels {
      has_columns = expected.chart is :individuals and panel.measure is :level
      expect outline(section.panels[at].rows, has_columns)
        == expected_outline(trial, expected.minutes, panel, has_columns)
    }
  })
}

// A baseline with 6 defects in 20 samples, and then these.
fn rare_defects(later: [Str]) -> Text {
  has_defect = [1, 5, 8, 12, 15, 19]
  file_of(
    "defects",
    List.filled_by(20, at => if has_defect.has(at) { "1"[..] } else { "0" }) + later,
  )
}

test "twelve clean samples aren't a shift if defects are rare" with scenarios {
  with_tool(() => {
    output = run_command("- {baseline}", input: rare_defects(List.filled(12, "0"[..]))).stdout
    expect output.ends_with("\nNo warnings\n") and not output.contains(" S |")
  })
}

test "at 0.3 defects a sample, a shift down takes 50 clean samples" with scenarios {
  input = rare_defects(List.filled(49, "0"[..]) + ["1"] + List.filled(50, "0"[..]))
  with_tool(() => {
    expect run_report(baseline, input).warning_summaries() == [
      "1. Defects: sustained shift down, began at 2027-01-04T01:10:  "
        + "50 points in a row are below the center",
    ]
  })
}

test "a shift down goes by how much was inspected, and a shift up doesn't" with scenarios {
  // The baseline has 22 defective in 2,000, so the three runs expect 9.9, 9.9 and 19.8.
  cycle: List<Str> = ["0,50", "2,150", "1,50", "1,150"]
  samples = cycle.repeat(5)[..19]
    + ["3,150"]
    + List.filled(9, "0,100"[..])
    + List.filled(9, "2,100"[..])
    + List.filled(9, "1,200"[..])
  input = file_of("defective,inspected", samples)
  with_tool(() => {
    expect run_report(baseline, input).warning_summaries() == [
      "1. Defective units per 100: sustained shift up, began at 2027-01-04T00:29:  "
        + "9 points in a row are above the center",
      "2. Defective units per 100: sustained shift down, began at 2027-01-04T00:38:  "
        + "9 points in a row are below the center",
    ]
  })
}

test "only the baseline's part of a shift down counts toward a caution" with scenarios {
  // The baseline's mean is 1.5, and it ends with 9 or 10 clean samples of a longer run.
  clean = each(9, 10)
  samples = List.filled(10 - clean, "0"[..]) + ["3"; 10] + List.filled(clean + 5, "0"[..])
  with_tool(() => {
    output = run_command(
      "- {baseline} --change 2027-01-04T00:05",
      input: file_of("defects", samples),
    ).stdout
    expect output.contains("\n  {clean + 5} points in a row are below the center\n")
    cautions: List<Text> = if clean == 10 { [baseline_caution] } else { [] }
    expect PrintedReport(output).remarks() == [cautions + [one_unit, "Process change: {minute(5)}"]]
  })
}

test "a declared change ends a shift" with scenarios {
  input = weights(List.filled(12, "10"[..]))
  changes = "--change 2027-01-05 --change 2027-01-04T00:25:30"
  with_tool(() => {
    expect run_command("- {baseline}", input: input).stdout
      .contains("sustained shift down, began at 2027-01-04T00:20\n  12 points in a row are below")
    expect run_command("- {baseline} {changes}", input: input).stdout.ends_with("No warnings\n")
  })
}

test "the heading lists the changes in time order" with scenarios {
  changes = "--change 2027-01-06 --change 2027-01-07 --change 2027-01-05"
  with_tool(() => {
    expect run_command("- {baseline} {changes}", input: weights([])).stdout.contains("""
      Process change: 2027-01-05
      Process change: 2027-01-06
      Process change: 2027-01-07
      """)
  })
}

test "a baseline with a warning of its own gets a caution" with scenarios {
  input = weights(["20"])
  with_tool(() => {
    expect run_report("--baseline 2027-01-04..2027-01-04", input).remarks() == [[baseline_caution]]
    after_baseline = run_command("- {baseline}", input: input).stdout
    expect after_baseline.contains("high outlier") and not after_baseline.contains("Caution")
  })
}

test "a baseline's climb still gets a caution when it goes on afterward" with scenarios {
  climb: List<Str> = ["9", "9.5", "10", "10.5", "11", "11.5"]
  with_tool(() => {
    options = "--baseline 2027-01-04T00:00..2027-01-04T00:25"
    expect run_report(options, weights(climb)).remarks() == [[baseline_caution]]
    expect run_report(options, weights(climb + ["12"])).remarks() == [[baseline_caution]]
  })
}

test "data that can't be charted is refused" with scenarios {
  with_tool(() => {
    expect run_command("- --baseline 2027-01-04T00:01..2027-01-04", input: weights([]))
      == refused_with(
        "the baseline has too few readings: it needs them at 20 different times, and has them at 19"
      )
    expect run_command("- {baseline}", input: file_of("defects", List.filled(20, "0"[..])))
      == refused_with("the baseline shows no variation to set limits from")
    expect run_command("- {baseline}", input: weights(["x"]))
      == refused_with(`line 22: value must be a number from -1e100 to 1e100, not "x"`)
  })
}

test "an individuals chart is refused with 9 moving ranges, and drawn with 10" with scenarios {
  changes = List.filled_by(10, at => "--change {minute(at + 1)}")
  with_tool(() => {
    expect run_command("- {baseline} {changes.join(" ")}", input: weights([])) == refused_with(
      "the baseline has too few readings: it needs 10 moving ranges, "
        + "and its process changes leave 9"
    )

    // The count of samples is checked first.
    short = "- --baseline 2027-01-04T00:01..2027-01-04 {changes.join(" ")}"
    expect run_command(short, input: weights([])).stderr.ends_with(" and has them at 19\n")

    result = run_command("- {baseline} {changes[..9].join(" ")}", input: weights([]))
    expect result.exit_code == 0 and result.stdout.ends_with("\nNo warnings\n")
    expect result.stdout.contains("\nValue: center 10.50, limits 7.84 to 13.16\n")
  })
}

test "a baseline that varies isn't told that it shows no variation at all" with scenarios {
  with_tool(() => {
    expect run_command(
      "- {baseline}",
      input: file_of("value", alternating("10;10"[..], "11;11"[..])),
    ) == refused_with("the baseline shows no variation within its groups to set limits from")

    step = file_of("value", List.filled(10, "10"[..]) + List.filled(10, "11"[..]))
    expect run_command("- {baseline} --change 2027-01-04T00:10", input: step) == refused_with(
      "the baseline shows no variation between samples of one process to set limits from"
    )
  })
}

test "times with and without an offset aren't mixed" with scenarios {
  mixed = refused_with(
    "2027-01-04T01:00Z and 2027-01-04T00:00 can't be compared: "
      + "give every time a UTC offset, or none"
  )
  with_tool(() => {
    expect run_command("- {baseline}", input: weights([]) + "2027-01-04T01:00Z,10\n") == mixed
    expect run_command("- {baseline} --change 2027-01-04T01:00Z", input: weights([])) == mixed
  })
}

test "a wrong command line or a missing file exits with 2" with scenarios {
  with_tool(() => {
    expect run_command("x {baseline}")
      == CommandResult { exit_code: 2, stderr: "spc: \"x\": no such file or folder\n" }
    for options in [
      "",
      "--baseline 2027-01-04",
      "{baseline} --change noon",
      "{baseline} {baseline}",
    ] {
      expect run_command("- {options}").exit_code == 2
    }
  })
}

fn run_on_packs(changes: Str) -> CommandResult {
  run_command(
    "- {baseline_for("500g", 0, 39)} {baseline_for("750g", 0, 39)} {changes}",
    input: file_of("value", small_packs() + large_packs()),
  )
}

test "one name's short baseline refuses the whole file" with scenarios {
  with_tool(() => {
    expect run_on_packs(change_to("750g", 21)) == refused_with(
      "750g: the baseline has too few readings: it needs them at 20 different times, "
        + "and has them at 19"
    )
  })
}

fn wrong_option(message: Str) -> CommandResult {
  CommandResult { exit_code: 2, stderr: "spc: {message} (see --help)\n" }
}

test "names that don't fit together exit with 2" with scenarios {
  with_tool(() => {
    expect run_on_packs(change_to("750G", 20))
      == wrong_option("--change names 750G, which has no --baseline")
    expect run_on_packs("{change_to("750g", 20)} {change_to("500g", 20)}") == wrong_option(
      "two names are put in force at one moment: 750g=2027-01-04T00:20 and 500g=2027-01-04T00:20"
    )
  })
}

test "a malformed name is given in the message, even if it begins with a dash" with scenarios {
  name = each("_a", "a=b", "", "-a", "--a")
  option = each("--baseline {name}=none", change_to(name, 20))
  with_tool(() => {
    result = run_on_packs(option)
    expect result.exit_code == 2 and result.stderr.starts_with("spc: \"{name}\" isn't a name: ")
  })
}

test "a forgotten value isn't taken for a name" with scenarios {
  next = each("--change", "--since")
  with_tool(() => {
    expect run_on_packs("--change {next}=2027-01-04").stderr
      .starts_with("spc: --change needs a value after it")
  })
}

test "the help has the named forms" with scenarios {
  form = each("--baseline NAME=FROM..TO", "--baseline NAME=none", "--change NAME=TIME")
  with_tool(() => { expect run_command("--help").stdout.contains(form) })
}

test "a malformed or repeated --since exits with 2" with scenarios {
  options = each(
    "--since yesterday",
    "--since 2027-02-30",
    "--since a=2027-01-04",
    "--since=",
    "--since",
    "{since(5)} {since(5)}",
  )
  with_tool(() => {
    result = run_command("- {baseline} {options}", input: two_outliers())
    expect result.exit_code == 2 and result.stdout == "" and result.stderr.contains("--since")
  })
}

test "the help has --since" with scenarios {
  with_tool(() => { expect run_command("--help").stdout.contains("--since TIME") })
}

fn noted_weights(later: [Str]) -> Text {
  file_of("value,note", alternating("10,"[..], "11,"[..]) + later)
}

test "ditto marks that would lose a reading refuse the file" with scenarios {
  in_the_middle =
    file_of("note,value", alternating(",10"[..], ",11"[..]) + ["\"new\nroll\",10", `" ,99`, `",11`])
  with_tool(() => {
    expect run_command("- {baseline}", input: noted_weights(["10,new roll", `11,"`, `99,"`]))
      == refused_with("line 23: a lone quote joins this row to a later line")
    expect run_command("- {baseline}", input: in_the_middle)
      == refused_with("line 24: a lone quote joins this row to a later line")
  })
}

test "other quoted cells are read, even over several lines" with scenarios {
  input = noted_weights(["10,\"new roll,\nfrom the store\"", `11,", and more"`, `99,""""`])
  with_tool(() => {
    expect run_command("- {baseline}", input: input).stdout.contains("""
      1. Value: high outlier, began at 2027-01-04T00:22
        99.00 is above the upper limit of 13.16
        line 25  2027-01-04T00:22  99

      """)
  })
}

fn size_caution(samples: Str) -> Text {
  "Caution: a high outlier is impossible in {samples}, with so few units inspected"
}

test "a pass/fail log that can't raise a high outlier says so" with scenarios {
  good = List.filled(9, "0,1"[..]) + ["1,1"]
  bad = List.filled(8, "1,1"[..]) + ["0,1"]
  (runs, samples) = each((10, "111 samples"), (110, "1,011 samples"))
  input = file_of("defective,inspected", good.repeat(2) + ["0,1"] + bad.repeat(runs))
  with_tool(() => {
    expect run_report(baseline, input).remarks() == [[size_caution(samples)]]
  })
}

test "--since keeps the count of samples that are too small, wherever the heading goes"
    with scenarios {
  start: List<Str> = ["12,20", "1,20", "3,20", "4,20"]
  samples = start + alternating("6,20"[..], "4,20"[..])[4..] + ["3,3", "5,20", "4,4"]
  input = file_of("defective,inspected", samples)
  with_tool(() => {
    expect run_report("{baseline} --change {minute(22)} {since(21)}", input).remarks()
      == [[baseline_caution, size_caution("1 sample"), "Process change: {minute(22)}"]]
    expect not run_command("- {baseline} {since(23)}", input: input).stdout.contains("Caution")
  })
}

// A product's samples as defective and inspected, so small that some can't be a high outlier. The
// first 20 suit this chart, and have both good and defective units.
fn small_samples(edit rng: random.Rng, chart: Chart) -> List<(Int, Int)> {
  (usual, percent) = (1 + rng.below(12), rng.below(101))
  var samples = List<(Int, Int)>()
  for at in 0..20 + rng.below(10) {
    units = if chart is :np and at < 20 { usual } else { 1 + rng.below(2 * usual) }
    samples.push((List.filled_by(units, _ => rng.below(100)).count(n => n < percent), units))
  }

  (samples[0].0, samples[1].0) = (0, 1)
  samples
}

fn file_of_defectives(samples: [(Int, Int)]) -> Text {
  rows = samples.map(((defective, units)) => "{defective},{units}")
  file_of("defective,inspected", rows.map(row => row[..]))
}

// Charts each sample again after the last, with every unit defective, and counts those that pass.
fn missed_at_worst(samples: [(Int, Int)]) -> Int {
  input = file_of_defectives(samples + samples.map(((_, units)) => (units, units)))
  raised = run_report(baseline, input).warnings
  List.filled_by(samples.size, at => minute(samples.size + at)).count(time => {
    not raised.any(warning => warning.title.contains("high outlier, began at {time}"))
  })
}

test "each heading counts the samples that would pass with every unit defective" (seed: u64)
    with scenarios {
  var rng = random.new(seed)
  (first, second) = (small_samples(edit rng, :np), small_samples(edit rng, :p))
  options = [
    baseline_for("a", 0, 19),
    baseline_for("b", first.size, first.size + 19),
    change_to("b", first.size),
  ]
  with_tool(() => {
    headings = run_report(options.join(" "), file_of_defectives(first + second)).remarks()
    for at, samples in [first, second] {
      missed = missed_at_worst(samples)
      expect headings[at].filter(line => line.contains("impossible"))
        == List.filled(min(missed, 1), size_caution(missed.with_noun("sample")))
    }
  })
}

type Units = Int where 2 <= it <= 100_000

test "a sample that would be just on its limit is too small, and a larger one isn't" (units: Units)
    with scenarios {
  // With `units` defective for every 9 good, that many out of that many are exactly three sigmas
  // up.
  usual = "{units},{units + 9}"
  other = each(usual, "{2 * units},{2 * units + 18}")
  later = ["0,{units}", "1,1;0,{units - 1}", "0,{units + 1}", "1,1;0,{units}"]
  samples = alternating(usual[..], other[..]) + later.map(sample => sample[..])
  with_tool(() => {
    expect run_report(baseline, file_of("defective,inspected", samples)).remarks()
      == [[size_caution("2 samples")]]
  })
}

test "a column that's named a little differently isn't ignored without a word" with scenarios {
  input = file_of("defects,units inspected", List.filled(20, "5,100"[..]) + ["9,10"])
  with_tool(() => {
    expect run_report(baseline, input).remarks() == [[one_unit]]
    expect run_report(baseline, input).warnings.is_empty()
  })
}

test "defects that are logged by kind aren't taken for units without a word" with scenarios {
  samples = alternating("1"[..], "3"[..]) + ["4;4;4"] + alternating("2"[..], "4"[..]) + ["7"]
  options = [
    baseline_for("cans", 0, 19),
    baseline_for("jars", 21, 40),
    "--baseline tubs=none",
    change_to("jars", 21),
    change_to("tubs", 41),
  ].join(" ")
  input = file_of("defects", samples)
  with_tool(() => {
    expect run_report(options, input).remarks()
      == [[one_unit], [one_unit, "Process change: {minute(21)}"]]
    expect run_command("- {options}", input: input).stdout
      .ends_with("== tubs ==\nNot judged: 1 reading in 1 sample\n\n{ending([], 1)}")
  })
}

test "nothing is assumed if the column is there, even with every amount 1" with scenarios {
  input = file_of("defects,Inspected", alternating("1,1"[..], "3,1"[..]) + ["12,1"])
  with_tool(() => {
    expect run_report(baseline, input).remarks() == [[]]
    expect run_report(baseline, input).warning_summaries() == [
      "1. Defects: high outlier, began at {minute(20)}:  12.00 is above the upper limit of 6.24",
    ]
  })
}

// Puts the line about units in each heading, after its Baseline: line and any caution.
fn with_one_unit(report: Str) -> Text {
  lines = report.lines()
  var text = ""
  for at, line in lines {
    text.add("{line}\n")
    is_before = line.starts_with("Baseline: ") or line == baseline_caution
    if is_before and lines[at + 1] != baseline_caution { text.add("{one_unit}\n") }
  }

  text
}

// A file of defective units is refused without the column.
type MayLackAmounts = Chart where it is not :np | :p

test "a file without amounts is charted as with amounts of 1, and says so if it has defects" (
  chart: MayLackAmounts,
  seed: u64,
) with scenarios {
  var mixed = MixedTrial(chart, seed), rng = random.new(seed)
  for edit row in mixed.rows { row.units = 10 }
  name = ["units inspected", "inspected units", "inspect", "n", ""][rng.below(5)]
  handover = if rng.below(2) == 0 { since(mixed.rows[0].minute) } else { "" }
  options = "- {mixed.options()} {handover}"
  with_tool(() => {
    var expected = run_command(options, input: mixed.file())
    expect not expected.stdout.contains(one_unit)
    if mixed.kind is :defects { expected.stdout = with_one_unit(expected.stdout) }
    expect run_command(options, input: mixed.file().replace("inspected", name)) == expected
  })
}
