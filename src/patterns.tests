const limits = Limits { lower: -10.0, center: 0.0, upper: 10.0 }

// Every run among these values. `changes` has the positions that follow a process change.
fn runs_in(values: [Int], changes: [Int] = []) -> Text {
  slots = List.filled_by(values.size, at => {
    Slot { point: Point(F64(values[at]), limits), follows_change: changes.has(at) }
  })

  runs = Pattern.all.flat_map(pattern => find_runs(slots, pattern))
  runs.map(run => "{run.pattern.name} {run.start}..{run.end}").join(", ")
}

test "an outlier is beyond a limit, and each is reported by itself" {
  expect runs_in([]) == ""
  expect runs_in([10, -10]) == ""
  expect runs_in([11, 12, -11]) == "high_outlier 0..1, high_outlier 1..2, low_outlier 2..3"
}

test "a shift is nine or more points on one side of the center" {
  expect runs_in([1; 8]) == ""
  expect runs_in([1; 9]) == "shift_up 0..9"
  expect runs_in([1, -1, -2, -1, -2, -1, -2, -1, -2, -1, -2, 1]) == "shift_down 1..11"
  expect runs_in([1, 1, 1, 1, 1, 0, 1, 1, 1, 1, 1]) == ""
  expect runs_in([0; 20]) == ""
}

test "a climb or a fall is six or more points with no tie" {
  expect runs_in([-2, -1, 0, 1, 2]) == ""
  expect runs_in([0, -2, -1, 0, 1, 2, 3, 3]) == "climb 1..7"
  expect runs_in([-3, -2, -1, -1, 0, 1, 2]) == ""
}

test "a point may be in several patterns" {
  expect runs_in([-2, -1, 0, 1, 2, 11, 2, 1, 0, -1, -2])
    == "high_outlier 5..6, climb 0..6, fall 5..11"
}

test "the count starts again at a process change" {
  expect runs_in([1; 16], changes: [8]) == ""
  expect runs_in([1; 19], changes: [9]) == "shift_up 0..9, shift_up 9..19"
  expect runs_in([-3, -2, -1, 0, 1, 2, 3], changes: [1]) == "climb 1..7"
  expect runs_in([-3, -2, -1, 0, 1, 2, 3], changes: [2]) == ""
}

test "an empty slot is in no run" {
  expect find_runs([Slot { point: none, follows_change: false }; 9], each(Pattern.all)).is_empty()
}
