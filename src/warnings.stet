// Gathers the readings that triggered a warning.
import ./charts { Measure }
import ./patterns { Limits, Pattern, Run }
import ./plots { judges_each_reading }
import ./readings { Reading }
import ./samples { Sample }
import ./standard { Standard }
import ./times { Time }

pub data Warning { run: Run, readings: List<Reading> }

pub fn warning_about(run: Run, standard: Standard, measure: Measure, samples: [Sample]) -> Warning {
  require 0 <= first_sample_behind(measure, run) < run.end <= samples.size

  claim result.run == run and has_its_readings(result, standard, measure, samples)
  claim every change: Time {
    all = samples[first_sample_behind(measure, run)..run.end].flat_map(sample => sample.readings)
    if is_on_one_side(all, change) { is_on_one_side(result.readings, change) }
  }

  var readings =
    samples[first_sample_behind(measure, run)..run.end].flat_map(sample => sample.readings)
  if judges_each_reading(standard, measure) {
    limits = standard.limits(:level, 1.0)
    if run.pattern is :high_outlier { readings.retain(reading => reading.value > limits.upper) }
    if run.pattern is :low_outlier { readings.retain(reading => reading.value < limits.lower) }
  }

  Warning { run, readings }
}

// A moving range is made of its own sample and the one before.
pub fn first_sample_behind(measure: Measure, run: Run) -> Int {
  if measure is :moving_range { run.start - 1 } else { run.start }
}

// The warning has the readings behind its run's points, and no others. An outlier among an
// individuals chart's values has just those that are beyond its limit.
pub spec fn has_its_readings(
  warning: Warning,
  standard: Standard,
  measure: Measure,
  samples: [Sample],
) -> Bool {
  opaque
  Run { pattern, start, end } = warning.run
  first = if measure is :moving_range { start - 1 } else { start }
  if not (0 <= first < end <= samples.size) { return false }
  readings = samples[first..end].flat_map(sample => sample.readings)
  Limits { lower, upper, .. } = standard.limits(:level, 1.0)
  match (standard.chart, measure, pattern) {
    (:individuals, :level, :high_outlier) =>
      identical(warning.readings, readings.filter(reading => reading.value > upper))
    (:individuals, :level, :low_outlier) =>
      identical(warning.readings, readings.filter(reading => reading.value < lower))
    else => identical(warning.readings, readings)
  }
}

// Every reading that's beyond a single reading's limit is listed as that outlier, and no other is.
pub spec fn lists_just_outliers(
  warnings: [Warning],
  samples: [Sample],
  standard: Standard,
) -> Bool {
  opaque
  Limits { lower, upper, .. } = standard.limits(:level, 1.0)
  (every sample in samples {
    every reading in sample.readings {
      (if reading.value > upper { is_listed(reading, :high_outlier, warnings) })
        and if reading.value < lower { is_listed(reading, :low_outlier, warnings) }
    }
  })
    and every warning in warnings {
      every reading in warning.readings {
        (if warning.run.pattern is :high_outlier { reading.value > upper })
          and if warning.run.pattern is :low_outlier { reading.value < lower }
      }
    }
}

pub spec fn is_listed(reading: Reading, pattern: Pattern, warnings: [Warning]) -> Bool {
  any warning in warnings {
    warning.run.pattern == pattern and any listed in warning.readings { identical(listed, reading) }
  }
}

pub spec fn is_on_one_side(readings: [Reading], change: Time) -> Bool {
  (every reading in readings { reading.time.moment < change.moment })
    or every reading in readings { reading.time.moment >= change.moment }
}
