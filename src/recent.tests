import ./helpers { measured, minute, time_of }
import ./patterns { Run }
import ./samples { group }

// One for each of the minutes 0 to 11.
fn twelve_samples() -> List<Sample> { group(measured(List.filled(12, [10.0]))) }

test "samples are shown from that very time on" {
  samples = twelve_samples()
  expect first_shown_sample(samples, none) == 0
  expect first_shown_sample(samples, time_of("2027-01-04")) == 0
  expect first_shown_sample(samples, minute(5)) == 5
  expect first_shown_sample(samples, time_of("2027-01-04T00:05:00.000001")) == 6
  expect first_shown_sample(samples, time_of("9999-12-31")) == 12
  expect first_shown_sample([], minute(5)) == 0
}

test "times with offsets are compared as moments" {
  since = time_of("2027-01-04T14:00+02:00")
  expect shows_time(time_of("2027-01-04T12:00Z"), since)
  expect not shows_time(time_of("2027-01-04T14:59+03:00"), since)
}

test "a warning is shown unless its run ended earlier" {
  samples = twelve_samples()
  warning = Warning {
    run: Run { pattern: :shift_up, start: 1, end: 10 },
    readings: samples[1..10].flat_map(sample => sample.readings),
  }

  since = each(0..13)
  expect shows_warning(warning, samples, minute(since)) == (since <= 9)
  expect shows_warning(warning, samples, none)
}
