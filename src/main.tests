// These tests run the real main, and the real Python, on a simulated machine.
import random
import server/scenarios { CommandResult, run_command }
import ./charts { Chart }
import ./helpers { alternating, minute }
import ./printed { PrintedReport }
import ./trials { MixedTrial }
import ./end_to_end/inputs {
  baseline, baseline_for, change_to, file_of, large_packs, since, small_packs, two_outliers,
  weights,
}
import ./end_to_end/outputs { baseline_caution, ending, one_unit, refused_with, run_report }

pub fn with_tool(scene: fn()) { scenarios.run(main, autostart: false, scene) }

test "only the baseline's part of a shift down counts toward a caution" with scenarios {
  // The baseline's mean is 1.5, and it ends with 9 or 10 clean samples of a longer run.
  clean = each(9, 10)
  samples = List.filled(10 - clean, "0"[..]) + ["3"; 10] + List.filled(clean + 5, "0"[..])
  with_tool(() => {
    output = run_command(
      "- {baseline} --change 2027-01-04T00:05",
      input: file_of("defects", samples),
    ).stdout
    expect output.contains("\n  {clean + 5} points in a row are below the center\n")
    cautions: List<Text> = if clean == 10 { [baseline_caution] } else { [] }
    expect PrintedReport(output).remarks() == [cautions + [one_unit, "Process change: {minute(5)}"]]
  })
}

test "a baseline with a warning of its own gets a caution" with scenarios {
  input = weights(["20"])
  with_tool(() => {
    expect run_report("--baseline 2027-01-04..2027-01-04", input).remarks() == [[baseline_caution]]
    after_baseline = run_command("- {baseline}", input: input).stdout
    expect after_baseline.contains("high outlier") and not after_baseline.contains("Caution")
  })
}

test "a baseline's climb still gets a caution when it goes on afterward" with scenarios {
  climb: List<Str> = ["9", "9.5", "10", "10.5", "11", "11.5"]
  with_tool(() => {
    options = "--baseline 2027-01-04T00:00..2027-01-04T00:25"
    expect run_report(options, weights(climb)).remarks() == [[baseline_caution]]
    expect run_report(options, weights(climb + ["12"])).remarks() == [[baseline_caution]]
  })
}

test "data that can't be charted is refused" with scenarios {
  with_tool(() => {
    expect run_command("- --baseline 2027-01-04T00:01..2027-01-04", input: weights([]))
      == refused_with(
        "the baseline has too few readings: it needs them at 20 different times, and has them at 19"
      )
    expect run_command("- {baseline}", input: file_of("defects", List.filled(20, "0"[..])))
      == refused_with("the baseline shows no variation to set limits from")
    expect run_command("- {baseline}", input: weights(["x"]))
      == refused_with(`line 22: value must be a number from -1e100 to 1e100, not "x"`)
  })
}

test "an individuals chart is refused with 9 moving ranges, and drawn with 10" with scenarios {
  changes = List.filled_by(10, at => "--change {minute(at + 1)}")
  with_tool(() => {
    expect run_command("- {baseline} {changes.join(" ")}", input: weights([])) == refused_with(
      "the baseline has too few readings: it needs 10 moving ranges, "
        + "and its process changes leave 9"
    )

    // The count of samples is checked first.
    short = "- --baseline 2027-01-04T00:01..2027-01-04 {changes.join(" ")}"
    expect run_command(short, input: weights([])).stderr.ends_with(" and has them at 19\n")

    result = run_command("- {baseline} {changes[..9].join(" ")}", input: weights([]))
    expect result.exit_code == 0 and result.stdout.ends_with("\nNo warnings\n")
    expect result.stdout.contains("\nValue: center 10.50, limits 7.84 to 13.16\n")
  })
}

test "a baseline that varies isn't told that it shows no variation at all" with scenarios {
  with_tool(() => {
    expect run_command(
      "- {baseline}",
      input: file_of("value", alternating("10;10"[..], "11;11"[..])),
    ) == refused_with("the baseline shows no variation within its groups to set limits from")

    step = file_of("value", List.filled(10, "10"[..]) + List.filled(10, "11"[..]))
    expect run_command("- {baseline} --change 2027-01-04T00:10", input: step) == refused_with(
      "the baseline shows no variation between samples of one process to set limits from"
    )
  })
}

test "times with and without an offset aren't mixed" with scenarios {
  mixed = refused_with(
    "2027-01-04T01:00Z and 2027-01-04T00:00 can't be compared: "
      + "give every time a UTC offset, or none"
  )
  with_tool(() => {
    expect run_command("- {baseline}", input: weights([]) + "2027-01-04T01:00Z,10\n") == mixed
    expect run_command("- {baseline} --change 2027-01-04T01:00Z", input: weights([])) == mixed
  })
}

test "a wrong command line or a missing file exits with 2" with scenarios {
  with_tool(() => {
    expect run_command("x {baseline}")
      == CommandResult { exit_code: 2, stderr: "spc: \"x\": no such file or folder\n" }
    for options in [
      "",
      "--baseline 2027-01-04",
      "{baseline} --change noon",
      "{baseline} {baseline}",
    ] {
      expect run_command("- {options}").exit_code == 2
    }
  })
}

fn run_on_packs(changes: Str) -> CommandResult {
  run_command(
    "- {baseline_for("500g", 0, 39)} {baseline_for("750g", 0, 39)} {changes}",
    input: file_of("value", small_packs() + large_packs()),
  )
}

test "one name's short baseline refuses the whole file" with scenarios {
  with_tool(() => {
    expect run_on_packs(change_to("750g", 21)) == refused_with(
      "750g: the baseline has too few readings: it needs them at 20 different times, "
        + "and has them at 19"
    )
  })
}

fn wrong_option(message: Str) -> CommandResult {
  CommandResult { exit_code: 2, stderr: "spc: {message} (see --help)\n" }
}

test "names that don't fit together exit with 2" with scenarios {
  with_tool(() => {
    expect run_on_packs(change_to("750G", 20))
      == wrong_option("--change names 750G, which has no --baseline")
    expect run_on_packs("{change_to("750g", 20)} {change_to("500g", 20)}") == wrong_option(
      "two names are put in force at one moment: 750g=2027-01-04T00:20 and 500g=2027-01-04T00:20"
    )
  })
}

test "a malformed name is given in the message, even if it begins with a dash" with scenarios {
  name = each("_a", "a=b", "", "-a", "--a")
  option = each("--baseline {name}=none", change_to(name, 20))
  with_tool(() => {
    result = run_on_packs(option)
    expect result.exit_code == 2 and result.stderr.starts_with("spc: \"{name}\" isn't a name: ")
  })
}

test "a forgotten value isn't taken for a name" with scenarios {
  next = each("--change", "--since")
  with_tool(() => {
    expect run_on_packs("--change {next}=2027-01-04").stderr
      .starts_with("spc: --change needs a value after it")
  })
}

test "the help has the named forms" with scenarios {
  form = each("--baseline NAME=FROM..TO", "--baseline NAME=none", "--change NAME=TIME")
  with_tool(() => { expect run_command("--help").stdout.contains(form) })
}

test "a malformed or repeated --since exits with 2" with scenarios {
  options = each(
    "--since yesterday",
    "--since 2027-02-30",
    "--since a=2027-01-04",
    "--since=",
    "--since",
    "{since(5)} {since(5)}",
  )
  with_tool(() => {
    result = run_command("- {baseline} {options}", input: two_outliers())
    expect result.exit_code == 2 and result.stdout == "" and result.stderr.contains("--since")
  })
}

test "the help has --since" with scenarios {
  with_tool(() => { expect run_command("--help").stdout.contains("--since TIME") })
}

fn noted_weights(later: [Str]) -> Text {
  file_of("value,note", alternating("10,"[..], "11,"[..]) + later)
}

test "ditto marks that would lose a reading refuse the file" with scenarios {
  in_the_middle =
    file_of("note,value", alternating(",10"[..], ",11"[..]) + ["\"new\nroll\",10", `" ,99`, `",11`])
  with_tool(() => {
    expect run_command("- {baseline}", input: noted_weights(["10,new roll", `11,"`, `99,"`]))
      == refused_with("line 23: a lone quote joins this row to a later line")
    expect run_command("- {baseline}", input: in_the_middle)
      == refused_with("line 24: a lone quote joins this row to a later line")
  })
}

test "other quoted cells are read, even over several lines" with scenarios {
  input = noted_weights(["10,\"new roll,\nfrom the store\"", `11,", and more"`, `99,""""`])
  with_tool(() => {
    expect run_command("- {baseline}", input: input).stdout.contains("""
      1. Value: high outlier, began at 2027-01-04T00:22
        99.00 is above the upper limit of 13.16
        line 25  2027-01-04T00:22  99

      """)
  })
}

fn size_caution(samples: Str) -> Text {
  "Caution: a high outlier is impossible in {samples}, with so few units inspected"
}

test "a pass/fail log that can't raise a high outlier says so" with scenarios {
  good = List.filled(9, "0,1"[..]) + ["1,1"]
  bad = List.filled(8, "1,1"[..]) + ["0,1"]
  (runs, samples) = each((10, "111 samples"), (110, "1,011 samples"))
  input = file_of("defective,inspected", good.repeat(2) + ["0,1"] + bad.repeat(runs))
  with_tool(() => {
    expect run_report(baseline, input).remarks() == [[size_caution(samples)]]
  })
}

test "--since keeps the count of samples that are too small, wherever the heading goes"
    with scenarios {
  start: List<Str> = ["12,20", "1,20", "3,20", "4,20"]
  samples = start + alternating("6,20"[..], "4,20"[..])[4..] + ["3,3", "5,20", "4,4"]
  input = file_of("defective,inspected", samples)
  with_tool(() => {
    expect run_report("{baseline} --change {minute(22)} {since(21)}", input).remarks()
      == [[baseline_caution, size_caution("1 sample"), "Process change: {minute(22)}"]]
    expect not run_command("- {baseline} {since(23)}", input: input).stdout.contains("Caution")
  })
}

// A product's samples as defective and inspected, so small that some can't be a high outlier. The
// first 20 suit this chart, and have both good and defective units.
fn small_samples(edit rng: random.Rng, chart: Chart) -> List<(Int, Int)> {
  (usual, percent) = (1 + rng.below(12), rng.below(101))
  var samples = List<(Int, Int)>()
  for at in 0..20 + rng.below(10) {
    units = if chart is :np and at < 20 { usual } else { 1 + rng.below(2 * usual) }
    samples.push((List.filled_by(units, _ => rng.below(100)).count(n => n < percent), units))
  }

  (samples[0].0, samples[1].0) = (0, 1)
  samples
}

fn file_of_defectives(samples: [(Int, Int)]) -> Text {
  rows = samples.map(((defective, units)) => "{defective},{units}")
  file_of("defective,inspected", rows.map(row => row[..]))
}

// Charts each sample again after the last, with every unit defective, and counts those that pass.
fn missed_at_worst(samples: [(Int, Int)]) -> Int {
  input = file_of_defectives(samples + samples.map(((_, units)) => (units, units)))
  raised = run_report(baseline, input).warnings
  List.filled_by(samples.size, at => minute(samples.size + at)).count(time => {
    not raised.any(warning => warning.title.contains("high outlier, began at {time}"))
  })
}

test "each heading counts the samples that would pass with every unit defective" (seed: u64)
    with scenarios {
  var rng = random.new(seed)
  (first, second) = (small_samples(edit rng, :np), small_samples(edit rng, :p))
  options = [
    baseline_for("a", 0, 19),
    baseline_for("b", first.size, first.size + 19),
    change_to("b", first.size),
  ]
  with_tool(() => {
    headings = run_report(options.join(" "), file_of_defectives(first + second)).remarks()
    for at, samples in [first, second] {
      missed = missed_at_worst(samples)
      expect headings[at].filter(line => line.contains("impossible"))
        == List.filled(min(missed, 1), size_caution(missed.with_noun("sample")))
    }
  })
}

type Units = Int where 2 <= it <= 100_000

test "a sample that would be just on its limit is too small, and a larger one isn't" (units: Units)
    with scenarios {
  // With `units` defective for every 9 good, that many out of that many are exactly three sigmas
  // up.
  usual = "{units},{units + 9}"
  other = each(usual, "{2 * units},{2 * units + 18}")
  later = ["0,{units}", "1,1;0,{units - 1}", "0,{units + 1}", "1,1;0,{units}"]
  samples = alternating(usual[..], other[..]) + later.map(sample => sample[..])
  with_tool(() => {
    expect run_report(baseline, file_of("defective,inspected", samples)).remarks()
      == [[size_caution("2 samples")]]
  })
}

test "a column that's named a little differently isn't ignored without a word" with scenarios {
  input = file_of("defects,units inspected", List.filled(20, "5,100"[..]) + ["9,10"])
  with_tool(() => {
    expect run_report(baseline, input).remarks() == [[one_unit]]
    expect run_report(baseline, input).warnings.is_empty()
  })
}

test "defects that are logged by kind aren't taken for units without a word" with scenarios {
  samples = alternating("1"[..], "3"[..]) + ["4;4;4"] + alternating("2"[..], "4"[..]) + ["7"]
  options = [
    baseline_for("cans", 0, 19),
    baseline_for("jars", 21, 40),
    "--baseline tubs=none",
    change_to("jars", 21),
    change_to("tubs", 41),
  ].join(" ")
  input = file_of("defects", samples)
  with_tool(() => {
    expect run_report(options, input).remarks()
      == [[one_unit], [one_unit, "Process change: {minute(21)}"]]
    expect run_command("- {options}", input: input).stdout
      .ends_with("== tubs ==\nNot judged: 1 reading in 1 sample\n\n{ending([], 1)}")
  })
}

test "nothing is assumed if the column is there, even with every amount 1" with scenarios {
  input = file_of("defects,Inspected", alternating("1,1"[..], "3,1"[..]) + ["12,1"])
  with_tool(() => {
    expect run_report(baseline, input).remarks() == [[]]
    expect run_report(baseline, input).warning_summaries() == [
      "1. Defects: high outlier, began at {minute(20)}:  12.00 is above the upper limit of 6.24",
    ]
  })
}

// Puts the line about units in each heading, after its Baseline: line and any caution.
fn with_one_unit(report: Str) -> Text {
  lines = report.lines()
  var text = ""
  for at, line in lines {
    text.add("{line}\n")
    is_before = line.starts_with("Baseline: ") or line == baseline_caution
    if is_before and lines[at + 1] != baseline_caution { text.add("{one_unit}\n") }
  }

  text
}

// A file of defective units is refused without the column.
type MayLackAmounts = Chart where it is not :np | :p

test "a file without amounts is charted as with amounts of 1, and says so if it has defects" (
  chart: MayLackAmounts,
  seed: u64,
) with scenarios {
  var mixed = MixedTrial(chart, seed), rng = random.new(seed)
  for edit row in mixed.rows { row.units = 10 }
  name = ["units inspected", "inspected units", "inspect", "n", ""][rng.below(5)]
  handover = if rng.below(2) == 0 { since(mixed.rows[0].minute) } else { "" }
  options = "- {mixed.options()} {handover}"
  with_tool(() => {
    var expected = run_command(options, input: mixed.file())
    expect not expected.stdout.contains(one_unit)
    if mixed.kind is :defects { expected.stdout = with_one_unit(expected.stdout) }
    expect run_command(options, input: mixed.file().replace("inspected", name)) == expected
  })
}
