// Plots one measure of every sample, among the limits that the standard gives it.
import ./charts { Measure }
import ./measures
import ./patterns { Point, Slot }
import ./samples { Sample, follows_change, has_change_before }
import ./standard { Standard }
import ./times { Time }

pub fn plot(
  standard: Standard,
  measure: Measure,
  samples: [Sample],
  changes: [Time],
) -> List<Slot> {
  claim is_plot_of(result, standard, measure, samples, changes)

  values = match measure {
    :level if standard.chart is :individuals | :means => measures.means(samples).map(x => some(x))
    :level => measures.rates(samples, standard.per).map(x => some(x))
    :moving_range => measures.moving_ranges(samples, changes)
    :deviation => measures.deviations(samples)
  }

  List.filled_by(samples.size, at => {
    point = values[at].map(value => point_for(standard, measure, samples[at], value))
    Slot { point, follows_change: follows_change(samples, at, changes) }
  })
}

fn point_for(standard: Standard, measure: Measure, sample: Sample, value: F64) -> Point {
  limits = standard.limits(measure, sample.units())
  if not judges_each_reading(standard, measure) { return Point(value, limits) }
  (lowest, highest) = measures.extremes(sample)
  Point { value, lowest, highest, limits }
}

// An individuals chart's limits are a single reading's, so a mean could hide one that's beyond
// them.
pub fn judges_each_reading(standard: Standard, measure: Measure) -> Bool {
  standard.chart is :individuals and measure is :level
}

// There's a slot for each sample, and a point wherever there's something to measure. A point's
// limits come from the standard and its sample's size alone.
pub spec fn is_plot_of(
  slots: [Slot],
  standard: Standard,
  measure: Measure,
  samples: [Sample],
  changes: [Time],
) -> Bool {
  opaque
  slots.size == samples.size and every at, slot in slots {
    has_point = match measure {
      :level => true
      :moving_range => at > 0 and not slot.follows_change
      :deviation => samples[at].readings.size > 1
    }

    slot.follows_change == has_change_before(samples, at, changes) and match slot.point {
      some(point) => has_point
        and identical(point.limits, standard.limits(measure, samples[at].units()))
        and has_its_extremes(point, standard, measure, samples[at])
      none => not has_point
    }
  }
}

// On an individuals chart, a point is beyond a limit if any of its readings is. Any other point
// goes by its value.
spec fn has_its_extremes(
  point: Point,
  standard: Standard,
  measure: Measure,
  sample: Sample,
) -> Bool {
  Point { value, lowest, highest, limits } = point
  if standard.chart is :individuals and measure is :level {
    (lowest < limits.lower) == (any reading in sample.readings { reading.value < limits.lower })
      and (highest > limits.upper)
        == any reading in sample.readings { reading.value > limits.upper }
  } else {
    identical(lowest, value) and identical(highest, value)
  }
}
