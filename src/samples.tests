import ./helpers { measured, minute }

type Minute = Int where 0 <= it < 5

test "a sample has all the readings of its time, in the file's order" (minutes: List<Minute>) {
  readings = List.filled_by(minutes.size, at => {
    Reading { line: at, time: minute(minutes[at]), value: 0.0, units: 1.0 }
  })

  var expected = List<Sample>()
  for at in 0..5 {
    taken = readings.filter(reading => reading.time == minute(at))
    if not taken.is_empty() { expected.push(Sample { time: minute(at), readings: taken }) }
  }

  expect group(readings) == expected
}

test "a sample at the time of a change is the first of the new process" {
  samples = group(measured([[1.0], [1.0], [1.0], [1.0]]))
  at = each(0..4)
  expect follows_change(samples, at, [minute(9), minute(2), minute(0)]) == (at == 2)
}

type Digits = Int where 1 <= it <= 1_000_000_000
type Exponent = Int where -100 <= it <= 91

test "amounts add up as they do on paper" (first: Digits, rest: List<Digits>, exponent: Exponent) {
  parts = [first] + rest
  readings = parts.map(digits => {
    Reading { line: 0, time: minute(0), value: 0.0, units: F64.from_decimal(digits, exponent) }
  })

  expect Sample { time: minute(0), readings }.units() == F64.from_decimal(parts.sum(), exponent)
}
