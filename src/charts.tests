import ./helpers { alternating, counted, first_minutes, measured, minute }
import ./readings { Reading }

fn chart_of(kind: Kind, readings: [Reading]) -> Chart {
  choose(kind, Baseline.select(readings, first_minutes(20)))
}

test "measurements are charted as groups if half of the baseline's samples are groups" {
  pairs = each(0, 1, 9, 10, 20)
  readings = measured(List.filled_by(20, at => List.filled(if at < pairs { 2 } else { 1 }, 5.0)))
  expect chart_of(:measurements, readings) == if pairs >= 10 { :means } else { :individuals }
}

test "counts are charted as they are if the baseline's samples have one size" {
  readings = counted(alternating((1, 50), (3, 50)) + [(2, 80)])
  expect chart_of(:defectives, readings) == :np
  expect chart_of(:defects, readings) == :c
}

test "counts are charted as rates if the sizes vary" {
  readings = counted(alternating((1, 50), (3, 60)))
  expect chart_of(:defectives, readings) == :p
  expect chart_of(:defects, readings) == :u
}

test "samples have one size if their amounts add up to the same, in any order" {
  other: List<F64> = each([0.6], [0.3, 0.2, 0.1], List.filled(600, 0.001))
  var readings = List<Reading>()
  for at, amounts in alternating([0.1, 0.2, 0.3], other) {
    for units in amounts {
      readings.push(Reading { line: 0, time: minute(at), value: 1.0, units })
    }
  }

  expect chart_of(:defects, readings) == :c
}

test "samples have one size if their amounts add up to the same, however large" {
  var readings = List<Reading>()
  for at, amounts in alternating<List<F64>>([1e23, 2e23], [3e23]) {
    for units in amounts {
      readings.push(Reading { line: 0, time: minute(at), value: 1.0, units })
    }
  }

  expect chart_of(:defects, readings) == :c
}
