// A slow, plain version of all six charts, written from README.md and NOTES.md. It shares no logic
// with the program, and doesn't call Python.
import math { pi }
import ./charts { Chart, Measure }
import ./patterns { Limits, Pattern, Point }
import ./trials { MixedTrial, Row, Trial }

// The rows of one minute, in the file's order.
type Group = List<Row>

pub data Model { chart: Chart, minutes: List<Int>, panels: List<ModelPanel> }
pub data ModelPanel { measure: Measure, points: List<Point?>, warnings: List<ModelWarning> }
pub data ModelWarning { pattern: Pattern, start: Int, end: Int, rows: List<Row> }

pub fn Model.new(trial: Trial) -> Model {
  minutes = Set.of(trial.rows.map(row => row.minute)).keys().sorted()
  groups = minutes.map(at => trial.rows.filter(row => row.minute == at))
  baseline = groups.filter(group => trial.first <= group[0].minute <= trial.last)
  has_one_size = Set.of(baseline.map(group => group.sum(row => row.units))).size == 1
  chart: Chart = match trial.kind {
    :measurements if baseline.count(group => group.size == 1) > baseline.size / 2 => :individuals
    :measurements => :means
    :defectives => if has_one_size { :np } else { :p }
    :defects | :defects_per_row => if has_one_size { :c } else { :u }
  }

  var plots: List<(Measure, List<Point?>)> = [
    (:level, levels(chart, groups, baseline, trial.changes)),
  ]
  if chart is :individuals {
    plots.push((:moving_range, ranges(groups, baseline, trial.changes)))
  }

  if chart is :means { plots.push((:deviation, deviations(groups, baseline))) }
  panels = plots.map(((measure, points)) => {
    var warnings = search(measure, points, groups, trial.changes)
    if chart is :individuals and measure is :level {
      warnings.retain(warning => warning.pattern is not :high_outlier | :low_outlier)
      warnings = outlying_rows(points, groups) + warnings
    }

    if trial.kind is not :measurements {
      warnings.retain(warning => {
        warning.pattern is not :shift_down
          or expects_15(warning.rows, baseline.flat_map(group => group))
      })
    }

    ModelPanel { measure, points, warnings }
  })

  Model { chart, minutes, panels }
}

// Goes back a minute at a time, to the latest named change.
pub fn product_in_force(mixed: MixedTrial, now: Int) -> Int {
  for earlier in reverse 0..=now {
    for (time, product) in mixed.changes {
      if time == earlier and product is some(named) { return named }
    }
  }

  0
}

fn size_of(rows: [Row]) -> F64 { F64(rows.sum(row => row.units)) / 10.0 }
fn per_unit(rows: [Row]) -> F64 { F64(rows.sum(row => row.value)) / 10.0 / size_of(rows) }
fn average(numbers: [F64]) -> F64 { numbers.sum() / F64(numbers.size) }

// In whole tenths, so that exactly 15 comes out exact.
fn expects_15(rows: [Row], baseline: [Row]) -> Bool {
  baseline.sum(row => row.value) * rows.sum(row => row.units) / baseline.sum(row => row.units)
    >= 150
}

fn is_split(groups: [Group], changes: [Int]) -> Bool {
  changes.any(change => {
    groups.any(group => group[0].minute < change) and groups.any(group => group[0].minute >= change)
  })
}

fn steps(groups: [Group], changes: [Int]) -> List<F64?> {
  List.filled_by(groups.size, at => {
    if at == 0 or is_split(groups[at - 1..at + 1], changes) { return none }
    some((per_unit(groups[at]) - per_unit(groups[at - 1])).abs())
  })
}

fn mean_step(groups: [Group], changes: [Int]) -> F64 {
  average(steps(groups, changes).filter_map(step => step))
}

fn deviation(group: Group) -> F64 {
  squares = group.sum(row => (F64(row.value) / 10.0 - per_unit(group)).powi(2))
  (squares / F64(group.size - 1)).sqrt()
}

// By its recurrence, where the program uses the gamma function.
fn c4(n: Int) -> F64 {
  if n == 2 { (2.0 / pi).sqrt() } else { (F64(n - 2) / F64(n - 1)).sqrt() / c4(n - 1) }
}

fn sigma_within(groups: [Group]) -> F64 {
  average(groups.filter(group => group.size > 1).map(group => deviation(group) / c4(group.size)))
}

fn levels(chart: Chart, groups: [Group], baseline: [Group], changes: [Int]) -> List<Point?> {
  center = per_unit(baseline.flat_map(group => group))
  per = match chart {
    :np | :c => size_of(baseline[0])
    :p => 100.0
    else => 1.0
  }

  groups.map(group => {
    sigma = match chart {
      :individuals => mean_step(baseline, changes) * pi.sqrt() / 2.0
      :means => sigma_within(baseline) / size_of(group).sqrt()
      :np | :p => (center * (1.0 - center) / size_of(group)).sqrt()
      :c | :u => (center / size_of(group)).sqrt()
    }

    var lower = center - 3.0 * sigma, upper = center + 3.0 * sigma
    if chart is :np | :p | :c | :u { lower = max(lower, 0.0) }
    if chart is :np | :p { upper = min(upper, 1.0) }
    limits = Limits { lower: lower * per, center: center * per, upper: upper * per }
    some(Point(per_unit(group) * per, limits))
  })
}

fn ranges(groups: [Group], baseline: [Group], changes: [Int]) -> List<Point?> {
  center = mean_step(baseline, changes)
  limits = Limits { lower: 0.0, center, upper: center * (1.0 + 3.0 * (pi / 2.0 - 1.0).sqrt()) }
  steps(groups, changes).map(step => step.map(value => Point(value, limits)))
}

fn deviations(groups: [Group], baseline: [Group]) -> List<Point?> {
  groups.map(group => {
    if group.size == 1 { return none }
    center = sigma_within(baseline) * c4(group.size)
    reach = 3.0 * center * (1.0 / c4(group.size).powi(2) - 1.0).sqrt()
    limits = Limits { lower: max(center - reach, 0.0), center, upper: center + reach }
    some(Point(deviation(group), limits))
  })
}

// A trial's numbers are so short that two which are this close are equal on paper.
fn is_above(a: F64, b: F64) -> Bool { a > b + 1e-9 }

pub fn is_same_point(a: Point?, b: Point?) -> Bool {
  (some(one), some(other)) = (a, b) else return a is none and b is none
  [
    one.value - other.value,
    one.limits.lower - other.limits.lower,
    one.limits.center - other.limits.center,
    one.limits.upper - other.limits.upper,
  ].all(gap => gap.abs() < 1e-9)
}

fn fits(pattern: Pattern, points: [Point]) -> Bool {
  first = points[0]
  match pattern {
    :high_outlier => points.size == 1 and is_above(first.value, first.limits.upper)
    :low_outlier => points.size == 1 and is_above(first.limits.lower, first.value)
    :shift_up => points.all(point => is_above(point.value, point.limits.center))
    :shift_down => points.all(point => is_above(point.limits.center, point.value))
    :climb =>
      points.size == 1 or (is_above(points[1].value, first.value) and fits(pattern, points[1..]))
    :fall =>
      points.size == 1 or (is_above(first.value, points[1].value) and fits(pattern, points[1..]))
  }
}

// Tries the spans from every start, and keeps the long ones that no other contains.
fn search(
  measure: Measure,
  points: [Point?],
  groups: [Group],
  changes: [Int],
) -> List<ModelWarning> {
  var warnings = List<ModelWarning>()
  for pattern in Pattern.all {
    shortest = match pattern {
      :shift_up | :shift_down => 9
      :climb | :fall => 6
      else => 1
    }

    if shortest > 1 and measure is not :level { continue }

    var spans = List<(Int, Int)>()
    for start in 0..points.size {
      for end in start + 1..=points.size {
        if points[end - 1] is none or is_split(groups[start..end], changes) { break }
        if not fits(pattern, points[start..end].filter_map(point => point)) { break }
        if end - start >= shortest { spans.push((start, end)) }
      }
    }

    for (start, end) in spans {
      if spans.count(span => span.0 <= start and end <= span.1) > 1 { continue }
      first = if measure is :moving_range { start - 1 } else { start }
      rows = groups[first..end].flat_map(group => group)
      warnings.push(ModelWarning { pattern, start, end, rows })
    }
  }

  warnings
}

// On an individuals chart, each row is held against the limits by itself.
fn outlying_rows(points: [Point?], groups: [Group]) -> List<ModelWarning> {
  var warnings = List<ModelWarning>()
  for pattern in [Pattern.high_outlier, Pattern.low_outlier] {
    for at, group in groups {
      point = points[at] else panic("every sample has a level")
      rows = group.filter(row => fits(pattern, [Point(per_unit([row]), point.limits)]))
      if not rows.is_empty() {
        warnings.push(ModelWarning { pattern, start: at, end: at + 1, rows })
      }
    }
  }

  warnings
}
