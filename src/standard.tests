// The expected limits use the published factors (E2, D4, A3, B3 and B4), and not the code's
// formulas.
import random
import ./helpers { alternating, counted, first_minutes, measured, minute, time_of }
import ./readings { Reading }

fn fitted(kind: Kind, readings: [Reading], changes: [Time] = []) -> Standard {
  Standard.fit(kind, Baseline.select(readings, first_minutes(20)), changes)
}

fn is_about(limits: Limits, lower: F64, center: F64, upper: F64) -> Bool {
  [limits.lower - lower, limits.center - center, limits.upper - upper].all(gap => gap.abs() < 0.001)
}

test "single readings get their limits from the mean moving range" {
  standard = fitted(:measurements, measured(alternating([10.0], [11.0])))
  expect is_about(standard.limits(:level, each(1.0, 4.0)), 10.5 - 2.659, 10.5, 10.5 + 2.659)
  expect is_about(standard.limits(:moving_range, 1.0), 0.0, 1.0, 3.267)
}

test "a step at a process change in the baseline doesn't widen the limits" {
  readings = measured(List.filled_by(20, at => [F64(at % 2 + at / 10 * 100)]))
  standard = fitted(:measurements, readings, changes: [minute(10)])
  expect is_about(standard.limits(:moving_range, 1.0), 0.0, 1.0, 3.267)
}

test "groups get their limits from the mean deviation" {
  (size, a3, b3, b4) = each(
    (2, 2.659, 0.0, 3.267),
    (5, 1.427, 0.0, 2.089),
    (10, 0.975, 0.284, 1.716),
    (25, 0.606, 0.565, 1.435),
  )

  // This group's deviation is 1.
  n = F64(size)
  group = List.filled(size - 1, 0.0) + [n.sqrt()]
  mean = n.sqrt() / n
  standard = fitted(:measurements, measured(List.filled(20, group)))
  expect is_about(standard.limits(:level, n), mean - a3, mean, mean + a3)
  expect is_about(standard.limits(:deviation, n), b3, 1.0, b4)
}

test "c4 stays accurate for huge groups" {
  expect (c4(1000.0) - c4(1000.000001)).abs() < 1e-9
  expect c4(1e9) < 1.0
}

test "defective units get binomial limits, between none and all" {
  np = fitted(:defectives, counted(alternating((30, 400), (50, 400))))
  expect is_about(np.limits(:level, 400.0), 22.0, 40.0, 58.0)
  expect is_about(np.limits(:level, 100.0), 4.0, 40.0, 76.0)

  p = fitted(:defectives, counted(alternating((40, 100), (60, 400))))
  expect is_about(p.limits(:level, 100.0), 8.0, 20.0, 32.0)
  expect is_about(p.limits(:level, 1.0), 0.0, 20.0, 100.0)
}

test "defects get Poisson limits" {
  c = fitted(:defects, counted(alternating((12, 5), (20, 5))))
  expect is_about(c.limits(:level, 5.0), 4.0, 16.0, 28.0)

  u = fitted(:defects, counted(alternating((10, 1), (30, 9))))
  expect is_about(u.limits(:level, 9.0), 2.0, 4.0, 6.0)
  expect is_about(u.limits(:level, 1.0), 0.0, 4.0, 10.0)
}

test "a count that's exactly on a limit is within it" {
  // A mean count of k * k has the limits k * k - 3 * k and k * k + 3 * k.
  k = each(3..8)
  units = each(3, 7, 11, 49)
  u = fitted(:defects, counted(alternating((k * k, units), (2 * k * k, 2 * units))))
  limits = u.limits(:level, F64(units))
  expect limits.lower <= F64(k * k - 3 * k) / F64(units)
  expect limits.upper >= F64(k * k + 3 * k) / F64(units)
}

test "a baseline with no variation is refused" {
  expect fitted(:measurements, measured(alternating([0.1], [0.1]))) fails NoVariation { .. }
  expect fitted(:measurements, measured(alternating([1.0, 1.0], [2.0, 2.0]))) fails NoVariation {
    ..,
  }

  expect fitted(:defects, counted(alternating((0, 5), (0, 6)))) fails NoVariation { .. }
  expect fitted(:defectives, counted(alternating((5, 5), (6, 6)))) fails NoVariation { .. }
}

test "a baseline with a change at every step has no moving ranges" {
  every_minute = List.filled_by(20, at => minute(at))
  expect fitted(
    :measurements,
    measured(alternating([1.0], [2.0])),
    every_minute,
  ) fails TooFewRanges { found: 0 }
}

// Why the baseline is refused, if it is.
fn refusal(kind: Kind, readings: [Reading], changes: [Time] = []) -> Text? {
  _ = fitted(kind, readings, changes) catch e { return "{e}" }
  none
}

fn lacks(is_refused: Bool, place: Str) -> Text? {
  if is_refused { "the baseline shows no variation {place}to set limits from" } else { none }
}

type Place = Int where 0 <= it < 20
type Places = List<Place> where it.size <= 3

// The level goes up by one at each of `steps`.
fn level_at(at: Int, steps: [Place]) -> F64 { F64(steps.count(step => step <= at)) }

test "single readings are refused just if they only move at changes" (steps: Places, more: Places) {
  changes = steps.first_items(each(0..=3)) + more
  readings = measured(List.filled_by(20, at => [level_at(at, steps)]))
  expect refusal(:measurements, readings, changes.map(at => minute(at)))
    == lacks(steps.all(at => at == 0 or changes.has(at)), "between samples of one process ")
}

test "single readings are refused if changes leave under 10 ranges" (left: Place, seed: u64) {
  // Changes part all but `left` of the 19 steps. A second change in a step takes nothing more away,
  // and nor does one at either end.
  var steps = List.filled_by(19, at => at), rng = random.new(seed)
  rng.shuffle(edit steps)
  changes = steps[left..].map(at => minute(at + 1))
    + steps[left..].first_items(3).map(at => time_of("{minute(at)}:30"))
    + [minute(0), minute(20)]
  is_flat = each(false, true)
  readings = measured(alternating([1.0], [if is_flat { 1.0 } else { 2.0 }]) + [[5.0], [6.0]])
  expect refusal(:measurements, readings, changes)
    == if left < 10 {
      some(
        "the baseline has too few readings: it needs 10 moving ranges, "
          + "and its process changes leave {left}"
      )
    } else {
      lacks(is_flat, "between samples of one process ")
    }
}

test "the other charts need no moving ranges" {
  every_minute = List.filled_by(20, at => minute(at))
  expect refusal(:measurements, measured(alternating([1.0, 2.0], [3.0])), every_minute) is none
  counts = counted(alternating((1, 5), (2, each(5, 6))))
  expect refusal(each(:defectives, :defects), counts, every_minute) is none
}

test "groups are refused just if none varies within itself" (steps: Places, uneven: Places) {
  groups: List<List<F64>> = List.filled_by(20, at => {
    [level_at(at, steps), level_at(at, steps) + if uneven.has(at) { 1.0 } else { 0.0 }]
  })

  expect refusal(:measurements, measured(groups)) == lacks(uneven.is_empty(), "within its groups ")
}

test "counts are refused just if there are none, or every unit is defective" (others: Places) {
  (kind, usual) = (each(Kind.defectives, Kind.defects), each(0, 2, 5))
  counts = List.filled_by(20, at => (if others.has(at) { 1 } else { usual }, 5))
  is_flat = others.is_empty() and (usual == 0 or (usual == 5 and kind is :defectives))
  expect refusal(kind, counted(counts)) == lacks(is_flat, "")
}
