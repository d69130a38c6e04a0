import ./analysis { analyze }
import ./helpers { alternating, counted, first_minutes, measured, report_of }
import ./readings { Dataset }

// The two numbers in an outlier's evidence stand as it says they do, and each is right to within a
// hundredth of the distance between the usual limits.
fn check_evidence(dataset: Dataset) {
  analysis = analyze(dataset, first_minutes(20), [])
  sentences =
    report_of(analysis).lines().filter(line => line.contains(" limit of ")).map(x => "{x}")
  var outliers = List<(Int, F64, F64, F64)>()
  for panel in analysis.panels {
    usual = analysis.standard.limits(panel.measure, analysis.baseline.usual_units)
    for warning in panel.warnings {
      point = panel.slots[warning.run.start].point else panic("a run has no empty slot")
      limit = match warning.run.pattern {
        :high_outlier => point.limits.upper
        :low_outlier => point.limits.lower
        else => continue
      }

      outliers.push((warning.run.start, point.value, limit, (usual.upper - usual.lower) / 100.0))
    }
  }

  expect not sentences.is_empty() and sentences.size == outliers.size
  for at, (_, value, limit, tolerance) in outliers.sorted_by(outlier => outlier.0) {
    [said_value, said_limit] = sentences[at].words().filter_map(word => word.to_float())
      else panic("the sentence has two numbers")
    expect if sentences[at].contains("above") {
      said_value > said_limit
    } else {
      said_value < said_limit
    }

    expect (said_value - value).abs() <= tolerance and (said_limit - limit).abs() <= tolerance
  }
}

type Exponent = Int where -20 <= it <= 20
type Closeness = Int where 0 <= it <= 15

test "a measurement's evidence is true as printed" (low: i16, exponent: Exponent, near: Closeness) {
  var groups: List<List<F64>> =
    alternating(0, 1).map(above => List.filled(1, F64.from_decimal(Int(low) + above, exponent)))
  baseline = Dataset { kind: :measurements, readings: measured(groups) }
  standard = analyze(baseline, first_minutes(20), []).standard
  level = standard.limits(:level, 1.0)
  gap = max(level.upper.abs(), level.lower.abs()) * F64.from_decimal(1, -near)
  step = standard.limits(:moving_range, 1.0).upper + gap
  groups.append([[level.upper + gap], [level.upper + gap - step], [level.lower - gap]])
  check_evidence(Dataset { kind: :measurements, readings: measured(groups) })
}

type Root = Int where 1 <= it <= 100_000

test "a count's evidence is true as printed, for any size of sample" (root: Root) {
  // At a rate of 1 in 10, these samples' counts have a sigma of 3 * root and of root.
  (kind, units, sigma) =
    each((Kind.defectives, 100 * root * root, 3 * root), (Kind.defects, 10 * root * root, root))
  later =
    [units / 10 + 3 * sigma + 1, max(units / 10 - 3 * sigma - 1, 0)].map(count => (count, units))
  readings = counted(alternating((8, 100), each((12, 100), (22, 200))) + later)
  check_evidence(Dataset { kind, readings })
}
