// The numbers that a chart can plot. A function that takes samples gives one for each.
import ./samples { Sample, follows_change, has_change_before }
import ./stats { Stats, Tally }
import ./times { Time }

pub fn values_in(sample: Sample) -> List<F64> { sample.readings.map(reading => reading.value) }

pub fn tallies_in(sample: Sample) -> List<Tally> {
  sample.readings.map(reading => Tally { count: reading.value, units: reading.units })
}

// The sample's lowest and highest readings.
pub fn extremes(sample: Sample) -> (F64, F64) {
  claim every limit: F64 {
    (result.0 < limit) == (any reading in sample.readings { reading.value < limit })
      and (result.1 > limit) == any reading in sample.readings { reading.value > limit }
  }

  var lowest = F64.infinity(), highest = -F64.infinity()
  for reading in sample.readings {
    invariant lowest == F64.infinity() or any seen in sample.readings { seen.value == lowest }
    invariant highest == -F64.infinity() or any seen in sample.readings { seen.value == highest }

    if reading.value < lowest { lowest = reading.value }
    if reading.value > highest { highest = reading.value }
  }

  (lowest, highest)
}

pub fn means(samples: [Sample]) -> List<F64> { Stats.means(samples.map(values_in)) }

pub fn deviations(samples: [Sample]) -> List<F64?> { Stats.deviations(samples.map(values_in)) }

pub fn rates(samples: [Sample], per: F64) -> List<F64> { Stats.rates(samples.map(tallies_in), per) }

// The size of the step from the sample before. A step across a process change isn't the variation
// of either process, so it's left out.
pub fn moving_ranges(samples: [Sample], changes: [Time]) -> List<F64?> {
  claim result.size == samples.size
  claim every at, range in result {
    (range is none) == (at == 0 or has_change_before(samples, at, changes))
  }

  levels = means(samples)
  List.filled_by(samples.size, at => {
    if at == 0 or follows_change(samples, at, changes) { return none }
    some((levels[at] - levels[at - 1]).abs())
  })
}
