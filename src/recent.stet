// Decides what's recent enough for a report with --since to show. Without it, everything is.
import ./charts { Measure }
import ./samples { Sample, is_timeline }
import ./standard { Standard }
import ./times { Time }
import ./warnings { Warning, has_its_readings }

spec fn is_earlier(time: Time, since: Time?) -> Bool {
  since is some(start) and time.moment < start.moment
}

pub fn shows_time(time: Time, since: Time?) -> Bool {
  claim result == not is_earlier(time, since)

  start = since else return true
  time.moment >= start.moment
}

// The position of the first sample to show, or the count of samples if there's none.
pub fn first_shown_sample(samples: [Sample], since: Time?) -> Int {
  claim 0 <= result <= samples.size
  claim if is_timeline(samples) {
    every at, sample in samples { (at < result) == is_earlier(sample.time, since) }
  }

  samples.partition_point(sample => not shows_time(sample.time, since))
}

// A run goes by its last point, so that trouble which began earlier and went on isn't hidden.
pub fn shows_warning(warning: Warning, samples: [Sample], since: Time?) -> Bool {
  require 0 <= warning.run.start < warning.run.end <= samples.size

  claim if is_timeline(samples) {
    result
      == any at in warning.run.start..warning.run.end { not is_earlier(samples[at].time, since) }
  }

  // Whoever takes over misses no warning about a reading from their own time.
  claim every standard: Standard, measure: Measure {
    if is_timeline(samples) and has_its_readings(warning, standard, measure, samples) {
      result or every reading in warning.readings { is_earlier(reading.time, since) }
    }
  }

  shows_time(samples[warning.run.end - 1].time, since)
}
