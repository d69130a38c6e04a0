// The two cautions: about a baseline's own warnings, and about small samples.
import random
import server/scenarios { run_command }
import ../charts { Chart }
import ../helpers { alternating, minute }
import ../main { with_tool }
import ../printed { PrintedReport }
import ./inputs { baseline, baseline_for, change_to, file_of, since, weights }
import ./outputs { baseline_caution, one_unit, run_report }

test "a baseline with a warning of its own gets a caution" with scenarios {
  input = weights(["20"])
  with_tool(() => {
    expect run_report("--baseline 2027-01-04..2027-01-04", input).remarks() == [[baseline_caution]]
    after_baseline = run_command("- {baseline}", input: input).stdout
    expect after_baseline.contains("high outlier") and not after_baseline.contains("Caution")
  })
}

test "a baseline's climb still gets a caution when it goes on afterward" with scenarios {
  climb: List<Str> = ["9", "9.5", "10", "10.5", "11", "11.5"]
  with_tool(() => {
    options = "--baseline 2027-01-04T00:00..2027-01-04T00:25"
    expect run_report(options, weights(climb)).remarks() == [[baseline_caution]]
    expect run_report(options, weights(climb + ["12"])).remarks() == [[baseline_caution]]
  })
}

test "only the baseline's part of a shift down counts toward a caution" with scenarios {
  // The baseline's mean is 1.5, and it ends with 9 or 10 clean samples of a longer run.
  clean = each(9, 10)
  samples = List.filled(10 - clean, "0"[..]) + ["3"; 10] + List.filled(clean + 5, "0"[..])
  with_tool(() => {
    output = run_command(
      "- {baseline} --change 2027-01-04T00:05",
      input: file_of("defects", samples),
    ).stdout
    expect output.contains("\n  {clean + 5} points in a row are below the center\n")
    cautions: List<Text> = if clean == 10 { [baseline_caution] } else { [] }
    expect PrintedReport(output).remarks() == [cautions + [one_unit, "Process change: {minute(5)}"]]
  })
}

fn size_caution(samples: Str) -> Text {
  "Caution: a high outlier is impossible in {samples}, with so few units inspected"
}

test "a pass/fail log that can't raise a high outlier says so" with scenarios {
  good = List.filled(9, "0,1"[..]) + ["1,1"]
  bad = List.filled(8, "1,1"[..]) + ["0,1"]
  (runs, samples) = each((10, "111 samples"), (110, "1,011 samples"))
  input = file_of("defective,inspected", good.repeat(2) + ["0,1"] + bad.repeat(runs))
  with_tool(() => {
    expect run_report(baseline, input).remarks() == [[size_caution(samples)]]
  })
}

test "--since keeps the count of samples that are too small, wherever the heading goes"
    with scenarios {
  start: List<Str> = ["12,20", "1,20", "3,20", "4,20"]
  samples = start + alternating("6,20"[..], "4,20"[..])[4..] + ["3,3", "5,20", "4,4"]
  input = file_of("defective,inspected", samples)
  with_tool(() => {
    expect run_report("{baseline} --change {minute(22)} {since(21)}", input).remarks()
      == [[baseline_caution, size_caution("1 sample"), "Process change: {minute(22)}"]]
    expect not run_command("- {baseline} {since(23)}", input: input).stdout.contains("Caution")
  })
}

// A product's samples as defective and inspected, so small that some can't be a high outlier. The
// first 20 suit this chart, and have both good and defective units.
fn small_samples(edit rng: random.Rng, chart: Chart) -> List<(Int, Int)> {
  (usual, percent) = (1 + rng.below(12), rng.below(101))
  var samples = List<(Int, Int)>()
  for at in 0..20 + rng.below(10) {
    units = if chart is :np and at < 20 { usual } else { 1 + rng.below(2 * usual) }
    samples.push((List.filled_by(units, _ => rng.below(100)).count(n => n < percent), units))
  }

  (samples[0].0, samples[1].0) = (0, 1)
  samples
}

fn file_of_defectives(samples: [(Int, Int)]) -> Text {
  rows = samples.map(((defective, units)) => "{defective},{units}")
  file_of("defective,inspected", rows.map(row => row[..]))
}

// Charts each sample again after the last, with every unit defective, and counts those that pass.
fn missed_at_worst(samples: [(Int, Int)]) -> Int {
  input = file_of_defectives(samples + samples.map(((_, units)) => (units, units)))
  raised = run_report(baseline, input).warnings
  List.filled_by(samples.size, at => minute(samples.size + at)).count(time => {
    not raised.any(warning => warning.title.contains("high outlier, began at {time}"))
  })
}

test "each heading counts the samples that would pass with every unit defective" (seed: u64)
    with scenarios {
  var rng = random.new(seed)
  (first, second) = (small_samples(edit rng, :np), small_samples(edit rng, :p))
  options = [
    baseline_for("a", 0, 19),
    baseline_for("b", first.size, first.size + 19),
    change_to("b", first.size),
  ]
  with_tool(() => {
    headings = run_report(options.join(" "), file_of_defectives(first + second)).remarks()
    for at, samples in [first, second] {
      missed = missed_at_worst(samples)
      expect headings[at].filter(line => line.contains("impossible"))
        == List.filled(min(missed, 1), size_caution(missed.with_noun("sample")))
    }
  })
}

type Units = Int where 2 <= it <= 100_000

test "a sample that would be just on its limit is too small, and a larger one isn't" (units: Units)
    with scenarios {
  // With `units` defective for every 9 good, that many out of that many are exactly three sigmas
  // up.
  usual = "{units},{units + 9}"
  other = each(usual, "{2 * units},{2 * units + 18}")
  later = ["0,{units}", "1,1;0,{units - 1}", "0,{units + 1}", "1,1;0,{units}"]
  samples = alternating(usual[..], other[..]) + later.map(sample => sample[..])
  with_tool(() => {
    expect run_report(baseline, file_of("defective,inspected", samples)).remarks()
      == [[size_caution("2 samples")]]
  })
}
