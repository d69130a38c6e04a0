// Tries the spec's rules on whole analyses of generated data, with the real Python.
import random
import ./charts { Chart }
import ./helpers { alternating, counted, first_minutes, measured, minute, report_of }
import ./model { Model, is_same_point }
import ./patterns { Pattern, Run }
import ./printed { PrintedReport }
import ./readings { Reading }
import ./trials { Counts, Trial }

type Later = Int where 20 <= it < 30
type Step = Int where -3 <= it <= 3
type Length = Int where 1 <= it <= 10

// A baseline for each of the six charts.
fn each_baseline() -> Dataset {
  (kind, readings) = each(
    (Kind.measurements, measured(alternating([10.0], [11.0]))),
    (Kind.measurements, measured(alternating([9.0, 10.0], [10.0, 11.0, 13.0]))),
    (Kind.defectives, counted(alternating((8, 100), (12, 100)))),
    (Kind.defectives, counted(alternating((8, 100), (22, 200)))),
    (Kind.defects, counted(alternating((8, 1), (12, 1)))),
    (Kind.defects, counted(alternating((8, 1), (22, 2)))),
  )

  Dataset { kind, readings }
}

test "later readings and changes never move the limits" (later: [(Later, u8, u8)], change: Later) {
  var dataset = each_baseline()
  before = analyze(dataset, first_minutes(20), [])
  for (at, count, spare) in later {
    units = if dataset.kind is :measurements { 1.0 } else { F64(count) + F64(spare) + 1.0 }
    dataset.readings.insert(0, Reading { line: 0, time: minute(at), value: F64(count), units })
  }

  after = analyze(dataset, first_minutes(20), [minute(change)])
  expect after.standard == before.standard
  for at, panel in before.panels { expect after.panels[at].slots[..20] == panel.slots }
  headings = PrintedReport(report_of(after)).panel_headings()
  expect headings == PrintedReport(report_of(before)).panel_headings()
  expect headings.size == after.panels.size
}

// Readings in a straight line, which make runs far more often than separate random ones would.
data Stretch { from: Step, step: Step, length: Length, follows_change: Bool }
type Stretches = List<Stretch> where it.size <= 6

// The baseline alternates between -1 and 1, so the center is 0 and the limits are at 5.32.
fn makes(pattern: Pattern, values: [Int]) -> Bool {
  are_distinct = Set.of(values).size == values.size
  match pattern {
    :high_outlier => values.size == 1 and values[0] > 5
    :low_outlier => values.size == 1 and values[0] < -5
    :shift_up => values.size >= 9 and values.all(value => value > 0)
    :shift_down => values.size >= 9 and values.all(value => value < 0)
    :climb => values.size >= 6 and are_distinct and values.is_sorted()
    :fall => values.size >= 6 and are_distinct and values.reversed().is_sorted()
  }
}

// Tries every span of readings, and gives the lines of those that no longer span contains.
fn expected_warnings(values: [Int], changes: [Int]) -> List<(Pattern, List<Int>)> {
  var warnings = List<(Pattern, List<Int>)>()
  for pattern in Pattern.all {
    var spans = List<(Int, Int)>()
    for start in 0..values.size {
      for end in start + 1..=values.size {
        if changes.any(change => start < change < end) { break }
        if makes(pattern, values[start..end]) { spans.push((start, end)) }
      }
    }

    for (start, end) in spans {
      if spans.count(span => span.0 <= start and end <= span.1) > 1 { continue }
      warnings.push((pattern, List.filled_by(end - start, at => start + at + 2)))
    }
  }

  warnings
}

test "the warnings are those that a slow search finds" (stretches: Stretches, is_reversed: Bool) {
  var values = alternating(-1, 1), changes = List<Int>()
  for stretch in stretches {
    if stretch.follows_change { changes.push(values.size) }
    for at in 0..stretch.length { values.push(stretch.from + at * stretch.step) }
  }

  var readings = measured(values.map(value => List.filled(1, F64(value))))
  if is_reversed { readings.reverse() }
  dataset = Dataset { kind: :measurements, readings }
  warnings = analyze(dataset, first_minutes(20), changes.map(minute)).panels[0].warnings
  expect warnings.map(warning => (warning.run.pattern, warning.readings.map(row => row.line)))
    == expected_warnings(values, changes)
}

fn check_against_model(trial: Trial) -> Model {
  expected = Model(trial)
  analysis = analyze(trial.dataset(), trial.period(), trial.changes.map(minute))
  expect analysis.standard.chart == expected.chart
  expect analysis.panels.map(panel => panel.measure) == expected.panels.map(panel => panel.measure)
  for at, panel in analysis.panels {
    points = expected.panels[at].points
    expect panel.slots.size == points.size
    for place, slot in panel.slots { expect is_same_point(slot.point, points[place]) }
    expect panel.warnings.map(warning => (warning.run, warning.readings.map(row => row.line)))
      == expected.panels[at].warnings.map(warning => {
        run = Run { pattern: warning.pattern, start: warning.start, end: warning.end }
        (run, warning.rows.map(row => row.line))
      })
  }

  expected
}

test "every panel's points, limits and warnings are the plain model's" (chart: Chart, seed: u64) {
  _ = check_against_model(Trial(chart, seed))
}

test "a chart of rare defects is the plain model's" (chart: Counts, seed: u64) {
  _ = check_against_model(Trial.with_rare_defects(chart, seed))
}

fn shifts_down(kind: Kind, readings: [Reading]) -> List<Run> {
  warnings = analyze(Dataset { kind, readings }, first_minutes(20), []).panels[0].warnings
  warnings.map(warning => warning.run).filter(run => run.pattern is :shift_down)
}

type Count = Int where 1 <= it <= 1000
type Digits = Int where 1 <= it <= 100_000_000_000
type Exponent = Int where -100 <= it <= 85

test "exactly 15 expected is enough, for any amounts" (
  count: Count,
  a: Digits,
  exponent: Exponent,
) {
  // The baseline has `count` defects in 20 * count * a, so 300 * a is expected to hold 15.
  shortfall = each(0, 1)
  samples = List.filled(19, (0, count * a))
    + [(count, count * a)]
    + List.filled(9, (0, 30 * a))
    + [(0, 30 * a - shortfall)]
  var readings = counted(samples)
  for at, (_, digits) in samples { readings[at].units = F64.from_decimal(digits, exponent) }
  expect shifts_down(:defects, readings).has(Run { pattern: :shift_down, start: 20, end: 30 })
    == (shortfall == 0)
}

test "steady lines with rare defects aren't said to have shifted down" {
  // Each of a sample's 30 units has one chance in 100 of a defect.
  var rng = random.new(u64(each(0..60)))
  samples =
    List.filled_by(100, _ => (List.filled_by(30, _ => rng.below(100)).count(n => n == 0), 30))
  expect shifts_down(each(:defects, :defectives), counted(samples)).is_empty()
}

// The baseline's ends slide along the file, so that they cut its runs at every place.
fn check_caution(trial: Trial) {
  for step in 0..12 {
    wider = Trial { ..trial, first: max(trial.first - 2 * step, 0), last: trial.last + 2 * step }
    (period, changes) = (wider.period(), wider.changes.map(minute))
    alone = analyze(wider.baseline_alone().dataset(), period, changes)
    expect analyze(wider.dataset(), period, changes).has_warning_within_baseline()
      == alone.panels.any(panel => not panel.warnings.is_empty())
  }
}

test "a baseline gets a caution just if it would raise a warning alone" (chart: Chart, seed: u64) {
  check_caution(Trial(chart, seed))
}

test "a caution about rare defects goes by the baseline alone" (chart: Counts, seed: u64) {
  check_caution(Trial.with_rare_defects(chart, seed))
}

test "a jump into the baseline isn't held against it" {
  readings = measured([[30.0]] + alternating([10.0], [11.0]))
  period = Period { first: minute(1), last: minute(20) }
  analysis = analyze(Dataset { kind: :measurements, readings }, period, [])
  expect analysis.panels[1].warnings.map(warning => warning.run.start) == [1]
  expect not analysis.has_warning_within_baseline()
}

test "the trials reach every warning that each chart can raise" {
  chart = each(Chart.all)
  var seen = Set<Text>()
  for seed in 0..30 {
    expected = check_against_model(Trial(chart, u64(seed)))
    if expected.chart != chart { continue }
    for panel in expected.panels {
      for warning in panel.warnings { seen.add("{panel.measure.name} {warning.pattern.name}") }
    }
  }

  of_spread: List<Text> = match chart {
    :individuals => ["moving_range high_outlier"]
    :means => ["deviation high_outlier", "deviation low_outlier"]
    :np | :p | :c | :u => []
  }

  expect seen == Set.of(Pattern.all.map(pattern => "level {pattern.name}") + of_spread)
}

test "the most extreme numbers that a file may have give a finite chart" {
  (kind, extremes) = each(
    (Kind.measurements, [(1e100, 1.0), (-1e100, 1.0), (5e-324, 1.0), (0.0, 1.0)]),
    (Kind.defectives, [(1e15, 1e15), (1.0, 1e15), (1.0, 1.0), (0.0, 1.0)]),
    (Kind.defects, [(1e15, 1e-100), (1e15, 1e100), (1.0, 1e100), (0.0, 1e-100)]),
  )

  group_size = each(1, 2)
  numbers = alternating(each(extremes), each(extremes)).repeat(group_size) + extremes
  readings = List.filled_by(numbers.size, at => {
    Reading { line: at, time: minute(at / group_size), value: numbers[at].0, units: numbers[at].1 }
  })

  analysis = analyze(
    Dataset { kind, readings },
    first_minutes(20),
    [],
  ) catch standard.NoVariation(_) {
    return
  }

  points = analysis.panels.flat_map(panel => panel.slots.filter_map(slot => slot.point))
  expect points.all(point => (point.value + point.limits.lower + point.limits.upper).is_finite())
  expect not report_of(analysis).contains("NaN")
}
