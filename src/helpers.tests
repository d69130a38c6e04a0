import ./analysis { Analysis }
import ./products { Change, Product }
import ./readings { Reading }
import ./report
import ./schedule { Schedule }
import ./sections { Section }
import ./times { Period, Time }

pub fn time_of(text: Str) -> Time { Time.read(text) else panic("a test's time is valid") }
pub fn period_of(text: Str) -> Period { Period.read(text) else panic("a test's period is valid") }

// Spaces part the values of each option.
pub fn schedule_of(baselines: Str, changes: Str = "") -> Schedule {
  Schedule(
    baselines.words().map(word => Product.read(word) else panic("a test's baseline is valid")),
    changes.words().map(word => Change.read(word) else panic("a test's change is valid")),
  )
}

// The report of a run without names or changes.
pub fn report_of(analysis: Analysis) -> Text {
  report.write([Section { name: none, changes: [], outcome: :judged(analysis) }], none)
}

// A time on the tests' day, so many minutes after midnight.
pub fn minute(minutes: Int) -> Time {
  time_of("2027-01-04T{(minutes / 60).zero_pad(2)}:{(minutes % 60).zero_pad(2)}")
}

pub fn first_minutes(count: Int) -> Period { Period { first: minute(0), last: minute(count - 1) } }

// Group n is measured at minute n. Lines are numbered from 2, as below a header.
pub fn measured(groups: [List<F64>]) -> List<Reading> {
  var readings = List<Reading>()
  for at, values in groups {
    for value in values {
      readings.push(Reading { line: readings.size + 2, time: minute(at), value, units: 1.0 })
    }
  }

  readings
}

// Sample n, a count and the units inspected, is taken at minute n.
pub fn counted(samples: [(Int, Int)]) -> List<Reading> {
  List.filled_by(samples.size, at => {
    (count, units) = samples[at]
    Reading { line: at + 2, time: minute(at), value: F64(count), units: F64(units) }
  })
}

// Twenty samples, which is just enough for a baseline.
pub fn alternating<T: Copy>(first: T, second: T) -> List<T> {
  List.filled_by(20, at => if at % 2 == 0 { first } else { second })
}
