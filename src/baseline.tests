import ./helpers { first_minutes, measured, minute }

test "a baseline needs 20 samples, however many readings are outside it" {
  readings = measured(List.filled(100, [1.0]))
  expect Baseline.select(readings, first_minutes(20)).samples.size == 20
  expect Baseline.select(readings, first_minutes(19)) fails TooFewSamples { found: 19 }
  expect Baseline.select([], first_minutes(20)) fails TooFewSamples { found: 0 }
}

test "a group counts once" {
  readings = measured(List.filled(19, [1.0, 2.0, 3.0]))
  expect Baseline.select(readings, first_minutes(20)) fails TooFewSamples { found: 19 }
}

test "a baseline may be in the middle of an unsorted file" {
  readings = measured(List.filled(40, [1.0])).reversed()
  baseline = Baseline.select(readings, Period { first: minute(10), last: minute(29) })
  expect baseline.samples.map(sample => sample.time) == List.filled_by(20, at => minute(10 + at))
}
