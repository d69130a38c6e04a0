// Groups readings into samples, each of which becomes a point on the chart.
import math
import ./readings { Reading }
import ./times { Time }

// Past 2^53, an F64 can't hold every whole number.
const max_exact_whole = 9_007_199_254_740_992.0

// The readings that were taken at one time.
pub data Sample { time: Time, readings: List<Reading> }

// How many units were measured or inspected.
pub fn Sample.units(self) -> F64 {
  if @readings is [only] { return only.units }
  amounts = @readings.map(reading => reading.units)
  total = math.exact_sum(amounts)
  is_exact = total < max_exact_whole and amounts.all(amount => amount == amount.floor())
  if is_exact { total } else { as_on_paper(total) }
}

// In binary, 0.1 and 0.2 add up to more than 0.3, and samples of one size would seem to vary.
// Rounding to 14 digits takes that error away.
fn as_on_paper(total: F64) -> F64 {
  last_place = total.log10().floor() - 13.0
  digits = (total / F64(10).pow(last_place)).round()
  (some(whole), some(exponent)) =
    (digits.to_int(), last_place.to_int()) else panic("an amount is positive and finite")
  F64.from_decimal(whole, exponent)
}

pub spec fn is_timeline(samples: [Sample]) -> Bool {
  (every i in 0..samples.size {
    every j in 0..i { samples[j].time.moment < samples[i].time.moment }
  })
    and every sample in samples {
      every reading in sample.readings { reading.time.moment == sample.time.moment }
    }
}

fn in_time_order(readings: [Reading]) -> List<Reading> {
  readings.sorted_by(reading => reading.time.moment)
}

pub fn group(readings: [Reading]) -> List<Sample> {
  claim is_timeline(result)
  claim result.size <= readings.size
  claim every sample in result { not sample.readings.is_empty() }

  // No reading is lost, repeated or altered.
  claim is_permutation(result.flat_map(sample => sample.readings), readings)
  claim identical(result.flat_map(sample => sample.readings), in_time_order(readings))

  in_order = in_time_order(readings)
  var samples = List<Sample>()
  for at, reading in in_order {
    invariant identical(samples.flat_map(sample => sample.readings), in_order[..at])
    invariant is_timeline(samples) and samples.size <= at
    invariant every sample in samples { sample.time.moment <= in_order[at - 1].time.moment }

    if edit samples.last() is some(last) and last.time.moment == reading.time.moment {
      last.readings.push(reading)
    } else {
      samples.push(Sample { time: reading.time, readings: [reading] })
    }
  }

  samples
}

// Whether the process changed between the sample before `at` and this one. A sample that's taken at
// the very time of a change belongs to the new process.
pub spec fn has_change_before(samples: [Sample], at: Int, changes: [Time]) -> Bool {
  0 < at < samples.size and any change in changes {
    samples[at - 1].time.moment < change.moment <= samples[at].time.moment
  }
}

pub fn follows_change(samples: [Sample], at: Int, changes: [Time]) -> Bool {
  require 0 <= at < samples.size

  claim result == has_change_before(samples, at, changes)

  at > 0 and changes.any(change => {
    samples[at - 1].time.moment < change.moment <= samples[at].time.moment
  })
}
