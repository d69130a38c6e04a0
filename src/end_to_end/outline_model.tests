// A model of a drawn panel: which dividers, marks and notes it has, and where.
import ../helpers { minute }
import ../model { ModelPanel, ModelWarning }
import ../patterns { Limits, Pattern, Point }
import ../trials { Trial }

// A drawn panel's dividers, and each row's time, marks and notes.
pub fn outline(rows: [Text], has_columns: Bool) -> List<Text> {
  strip_start = rows.filter_map(row => row.find_bytes(" -----"))[0] + 1
  rows.map(row => {
    padded = row.pad_end(strip_start + 41)
    var marks = ""
    for column, cell in padded[strip_start..strip_start + 41].bytes {
      if " -:|<>".has(cell) { continue }
      marks.add(if has_columns { " {Char(cell)}@{column}" } else { "{Char(cell)}" })
    }

    "{padded.cut(' ').0} {marks} {padded[strip_start + 41..]}".words().list().join(" ")
  })
}

// The outline that the plain model's panel should be drawn with.
pub fn expected_outline(
  trial: Trial,
  minutes: [Int],
  panel: ModelPanel,
  has_columns: Bool,
) -> List<Text> {
  in_baseline = minutes.filter(now => trial.first <= now <= trial.last)
  var rows = List<Text>()
  for at, now in minutes {
    if at > 0 and trial.changes.any(change => minutes[at - 1] < change <= now) {
      rows.push("process change")
    }

    if now == in_baseline.first() { rows.push("baseline begins") }
    around = panel.warnings.filter(warning => warning.start <= at < warning.end)
    mark: Text = match panel.points[at] {
      none => ""
      some(point) if has_columns => marks_with_columns(point, around)
      some(_) => mark_among(around.map(each => each.pattern))
    }

    notes = around.filter(warning => warning.start == at).map(warning => {
      "{warning.pattern.title}{if warning.end > at + 1 { " begins" } else { "" }}"
    })

    rows.push("{minute(now)} {mark} {notes.join(", ")}".trim_end())
    if now == in_baseline.last() { rows.push("baseline ends") }
  }

  rows
}

fn mark_among(found: [Pattern]) -> Str {
  if found.has(:high_outlier) or found.has(:low_outlier) { return "X" }
  if found.has(:fall) { return "F" }
  if found.has(:climb) { return "C" }
  if found.is_empty() { "o" } else { "S" }
}

// An individuals chart has its center in column 20, and its limits in 8 and 32, of 0 to 40.
fn column_of(value: F64, limits: Limits) -> Int {
  offset = 12.0 * (value - limits.center) / (limits.upper - limits.center)
  least = if offset.abs() > 12.0 { 13 } else if offset.abs() > 1e-6 { 1 } else { 0 }
  distance = max(offset.abs().round().to_int_clamped(0, 21), least)
  if offset < 0.0 { 20 - distance } else { 20 + distance }
}

// The mean has the mark of its runs, and an X at each outlier's farthest reading goes over it.
fn marks_with_columns(point: Point, around: [ModelWarning]) -> Text {
  runs = around.map(each => each.pattern).filter(each => each is not :high_outlier | :low_outlier)
  var marks: List<(Str, F64)> = [(mark_among(runs), point.value)]
  for warning in around {
    values = warning.rows.map(row => F64(row.value) / 10.0).sorted()
    if warning.pattern is :high_outlier { marks.push(("X", values[values.size - 1])) }
    if warning.pattern is :low_outlier { marks.push(("X", values[0])) }
  }

  var cells = List.filled(41, ""[..])
  for (mark, value) in marks {
    match column_of(value, point.limits) {
      -1 => (cells[0], cells[1]) = ("", mark)
      41 => (cells[39], cells[40]) = (mark, "")
      column => cells[column] = mark
    }
  }

  List.filled_by(41, at => "{cells[at]}@{at}").filter(cell => not cell.starts_with("@")).join(" ")
}
