// Draws a panel in text. Time runs down the page, so that any number of samples fits, each with its
// label.
import ./analysis { Analysis }
import ./panels { Panel }
import ./patterns { Limits, Pattern, Point }
import ./recent
import ./scale { Scale, width }
import ./times { Time }

pub const legend = """
  Key: | center   : limit   o ordinary   < > off the scale
       X outlier   S sustained shift   C steady climb   F steady fall
  """

// A point that's in several runs gets the last of these.
table Mark | symbol: Ascii {
  ordinary | 'o'
  shift    | 'S'
  climb    | 'C'
  fall     | 'F'
}

// An outlier has no mark, since its X is drawn apart from the point's value.
table mark_of(pattern: Pattern) -> Mark? {
  :high_outlier or :low_outlier => none
  :shift_up or :shift_down      => :shift
  :climb                        => :climb
  :fall                         => :fall
}

type Annotation { mark: Mark = :ordinary, notes: List<Text> = [] }

fn annotate(panel: Panel) -> List<Annotation> {
  var annotations = List.filled(panel.slots.size, Annotation {})
  for warning in panel.warnings {
    run = warning.run
    title = run.pattern.title
    mark = mark_of(run.pattern) else {
      annotations[run.start].notes.push(title)
      continue
    }

    annotations[run.start].notes.push("{title} begins")
    for edit annotation in annotations[run.start..run.end] {
      if Int(mark) > Int(annotation.mark) { annotation.mark = mark }
    }
  }

  annotations
}

// The rows from before `since` are left out, but the widths and marks still go by all of them.
pub fn draw(analysis: Analysis, panel: Panel, scale: Scale, since: Time?) -> Text {
  labels = row_labels(analysis, panel, scale)
  margin = labels[0].size
  annotations = annotate(panel)
  var text = ""
  for at in recent.first_shown_sample(analysis.samples, since)..panel.slots.size {
    slot = panel.slots[at]
    moment = analysis.samples[at].time.moment
    if slot.follows_change { text.add(divider(margin, "process change")) }
    if moment == analysis.baseline.first_time().moment {
      text.add(divider(margin, "baseline begins"))
    }

    Annotation { mark, notes } = annotations[at]
    picture = if slot.point is some(point) { strip(point, mark, scale) } else { "" }
    row = "{labels[at]} {picture} {notes.join(", ")}"
    text.add("{row.trim_end()}\n")

    if moment == analysis.baseline.last_time().moment { text.add(divider(margin, "baseline ends")) }
  }

  text
}

// Each sample's time and plotted value, all of one width.
fn row_labels(analysis: Analysis, panel: Panel, scale: Scale) -> List<Text> {
  times = analysis.samples.map(sample => "{sample.time}")
  values = panel.slots.map(slot => slot.point.map(point => scale.number(point.value)) else "-")
  (time_width, value_width) = (widest(times), widest(values))
  List.filled_by(times.size, at => {
    "{times[at].pad_end(time_width)}  {values[at].pad_start(value_width)}"
  })
}

fn widest(texts: [Text]) -> Int {
  texts.map(text => text.size).max() else panic("a chart has at least its baseline")
}

fn divider(margin: Int, label: Str) -> Text { "{" ".repeat(margin)} {"-".repeat(width)} {label}\n" }

// One point, among its own limits. An X covers whatever is under it.
fn strip(point: Point, mark: Mark, scale: Scale) -> Text {
  Point { value, lowest, highest, limits } = point
  var cells: [Ascii; width] = [' '; width]
  put(edit cells, scale.column(limits.lower), ':')
  put(edit cells, scale.column(limits.upper), ':')
  put(edit cells, scale.column(limits.center), '|')

  put_value(edit cells, value_column(value, limits, scale), mark.symbol)
  if highest > limits.upper {
    put_value(edit cells, value_column(highest, limits, scale), 'X')
  }

  if lowest < limits.lower {
    put_value(edit cells, value_column(lowest, limits, scale), 'X')
  }

  cells.as_str()
}

// A value that's off the scale is drawn at its edge.
fn put_value(edit cells: [Ascii; width], column: Int, symbol: Ascii) {
  if column < 0 {
    cells[0] = '<'
    cells[1] = symbol
  } else if column >= width {
    cells[width - 2] = symbol
    cells[width - 1] = '>'
  } else {
    cells[column] = symbol
  }
}

// The limits of an unusually small sample may be off the scale.
fn put(edit cells: [Ascii], column: Int, symbol: Ascii) {
  if 0 <= column < cells.size { cells[column] = symbol }
}

// A value that's past a line is drawn past it, however close, so that the picture bears out its
// warning.
fn value_column(value: F64, limits: Limits, scale: Scale) -> Int {
  var column = scale.column(value)
  for line in [limits.center, limits.upper] {
    if value > line { column = max(column, scale.column(line) + 1) }
  }

  for line in [limits.center, limits.lower] {
    if value < line { column = min(column, scale.column(line) - 1) }
  }

  column
}
