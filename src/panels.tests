import ./baseline { Baseline }
import ./helpers { alternating, counted, first_minutes, measured, minute }
import ./readings { Kind, Reading }
import ./samples { group }

// Each warning's pattern and lines. The baseline is the first 20 minutes.
fn warnings_in(kind: Kind, readings: [Reading], measure: Measure, changes: [Time] = []) -> Text {
  standard = Standard.fit(kind, Baseline.select(readings, first_minutes(20)), changes)
  Panel(standard, measure, group(readings), changes).warnings
    .map(warning => "{warning.run.pattern.name} {warning.readings.map(reading => reading.line)}")
    .join("; ")
}

test "an outlier lists its reading, and its moving range lists the one before too" {
  readings = measured(alternating([10.0], [11.0]) + [[20.0]])
  expect warnings_in(:measurements, readings, :level) == "high_outlier [22]"
  expect warnings_in(:measurements, readings, :moving_range) == "high_outlier [21, 22]"
}

test "a process change has no moving range, but an outlier after it is still reported" {
  readings = measured(alternating([10.0], [11.0]) + [[20.0]])
  expect warnings_in(:measurements, readings, :level, [minute(20)]) == "high_outlier [22]"
  expect warnings_in(:measurements, readings, :moving_range, [minute(20)]) == ""
}

test "a run may begin in the baseline" {
  readings = measured(alternating([10.0], [11.0]) + List.filled(8, [11.0]))
  expect warnings_in(:measurements, readings, :level)
    == "shift_up [21, 22, 23, 24, 25, 26, 27, 28, 29]"
  expect warnings_in(:measurements, readings, :level, [minute(each(20..28))]) == ""
}

test "a warning about a group lists all of the group" {
  readings =
    measured(alternating([9.0, 10.0], [10.0, 11.0]) + [[1.0, 2.0], [5.0, 10.0, 15.0], [10.0]])
  expect warnings_in(:measurements, readings, :level) == "low_outlier [42, 43]"
  expect warnings_in(:measurements, readings, :deviation) == "high_outlier [44, 45, 46]"
}

test "readings that are exactly on the center aren't a shift" {
  readings = measured(alternating([0.1], [0.2]) + List.filled(12, [0.15]))
  expect warnings_in(:measurements, readings, each(:level, :moving_range)) == ""
}

test "inspecting more and more at one defect rate isn't a climb or an outlier" {
  growing = List.filled_by(8, at => (10 * (at + 1), 100 * (at + 1)))
  readings = counted(alternating((8, 100), (12, 100)) + growing)
  expect warnings_in(each(:defectives, :defects), readings, :level) == ""
}

test "a rate is judged by the limits for its sample's size" {
  readings = counted(alternating((8, 100), (22, 200)) + [(4, 20), (200, 1000)])
  expect warnings_in(each(:defectives, :defects), readings, :level) == "high_outlier [23]"
}
