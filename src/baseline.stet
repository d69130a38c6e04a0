// The readings from the period when things ran well, which are all that limits are set from.
import ./readings { Reading }
import ./samples { Sample, group, is_timeline }
import ./times { Period, Time }

const min_samples = 20

pub type Baseline {
  pub readonly samples: List<Sample>,
  pub readonly usual_units: F64,  // the median size of its samples
}
  claim @samples.size >= 20

pub data TooFewSamples { found: Int }

pub TooFewSamples is Shown {
  fn text(self) -> Text {
    "the baseline has too few readings: it needs them at {min_samples} different times, "
      + "and has them at {@found}"
  }
}

pub fn samples_during(readings: [Reading], period: Period) -> List<Sample> {
  // There's one sample for each time in the period that has a reading, and it has all of them.
  claim is_timeline(result) and every sample in result { not sample.readings.is_empty() }
  claim is_permutation(
    result.flat_map(sample => sample.readings),
    readings.filter(each => period.first.moment <= each.time.moment <= period.last.moment),
  )

  group(readings.filter(reading => period.has(reading.time)))
}

pub fn Baseline.select(readings: [Reading], period: Period) -> Baseline {
  claim fails == (samples_during(readings, period).size < 20)
  claim if succeeds { identical(result.samples, samples_during(readings, period)) }

  // Readings from outside the period can't make up the numbers.
  claim if succeeds {
    readings.count(each => period.first.moment <= each.time.moment <= period.last.moment) >= 20
  }

  samples = samples_during(readings, period)
  if samples.size < min_samples { fail TooFewSamples { found: samples.size } }
  sizes = samples.map(sample => sample.units()).sorted()
  Baseline { samples, usual_units: sizes[sizes.size / 2] }
}

pub fn Baseline.first_time(self) -> read Time { @samples[0].time }
pub fn Baseline.last_time(self) -> read Time { @samples[@samples.size - 1].time }

// Wherever later readings are put in the file, the baseline stays as it was.
pub proof fn later_readings_are_ignored(
  file: [Reading],
  longer_file: [Reading],
  later: [Reading],
  at: Int,
  period: Period,
) {
  require 0 <= at <= file.size, identical(longer_file, file[..at] + later + file[at..])
  require every reading in later { reading.time.moment > period.last.moment }

  claim identical(samples_during(longer_file, period), samples_during(file, period))
}
