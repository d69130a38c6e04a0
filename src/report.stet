// Puts an analysis into words.
import unicode
import ./analysis { Analysis }
import ./charts { Measure }
import ./drawing
import ./panels { Panel, Warning }
import ./patterns { Run }
import ./readings { Kind, Reading }
import ./scale { Scale }
import ./standard { Standard }

// A warning's text, and the position of the sample at which it began.
type Entry { start: Int, text: Text }

pub fn write(analysis: Analysis) -> Text {
  var text = heading(analysis), entries = List<Entry>()
  units = analysis.baseline.usual_units()
  for panel in analysis.panels {
    name = measure_name(analysis.standard, panel.measure)
    limits = analysis.standard.limits(panel.measure, units)
    scale = Scale(limits)
    text.add("\n{name}: center {scale.number(limits.center)}, ")
    text.add("limits {scale.number(limits.lower)} to {scale.number(limits.upper)}")
    text.add(
      if analysis.standard.chart is :individuals { "\n" } else { " for a sample of {units}\n" }
    )
    text.add(drawing.draw(analysis, panel, scale))
    for warning in panel.warnings {
      description = describe(analysis, panel, warning, scale)
      entries.push(Entry { start: warning.run.start, text: "{name}: {description}" })
    }
  }

  text.add("\n{drawing.legend}\n")
  entries.sort_by(entry => entry.start)
  text.add(
    "\n{if entries.is_empty() { "No warnings" } else { entries.size.with_noun("warning") }}\n"
  )
  for at, entry in entries { text.add("\n{at + 1}. {entry.text}") }
  text
}

fn heading(analysis: Analysis) -> Text {
  samples = analysis.baseline.samples
  reading_count = samples.sum(sample => sample.readings.size)
  var text = "{analysis.standard.chart.title}\n"
  text.add("Baseline: {reading_count.with_noun("reading")} in {samples.size.with_noun("sample")}, ")
  text.add("from {analysis.baseline.first_time()} to {analysis.baseline.last_time()}\n")
  if analysis.has_warning_within_baseline() {
    text.add(
      "Caution: the baseline has warnings of its own, so its limits may not be trustworthy\n"
    )
  }

  for change in analysis.changes.sorted_by(time => time.moment) {
    text.add("Process change: {change}\n")
  }

  text
}

fn measure_name(standard: Standard, measure: Measure) -> Text {
  match measure {
    :level if standard.chart is :u => "Defects per unit"
    :level if standard.per != 1.0 => "{standard.chart.plots} per {standard.per}"
    :level => standard.chart.plots
    :moving_range => "Moving range"
    :deviation => "Group deviation"
  }
}

fn describe(analysis: Analysis, panel: Panel, warning: Warning, scale: Scale) -> Text {
  run = warning.run
  rows = warning.readings.map(reading => reading_row(analysis.kind, reading))
  "{run.pattern.title}, began at {analysis.samples[run.start].time}\n"
    + "  {evidence(panel, run, scale)}\n"
    + unicode.format_table(rows, [])
}

fn evidence(panel: Panel, run: Run, scale: Scale) -> Text {
  first = panel.slots[run.start].point else panic("a run has no empty slot")
  points = "{(run.end - run.start).with_noun("point")} in a row"
  match run.pattern {
    :high_outlier => {
      (value, limit) = scale.tell_apart(first.highest, first.limits.upper)
      "{value} is above the upper limit of {limit}"
    }
    :low_outlier => {
      (value, limit) = scale.tell_apart(first.lowest, first.limits.lower)
      "{value} is below the lower limit of {limit}"
    }
    :shift_up => "{points} are above the center"
    :shift_down => "{points} are below the center"
    :climb => "{points} keep rising"
    :fall => "{points} keep falling"
  }
}

// The first cell is empty, to indent the row.
fn reading_row(kind: Kind, reading: Reading) -> List<Text> {
  amount = match kind {
    :defectives => "{reading.value} of {reading.units}"
    :defects if reading.units != 1.0 => "{reading.value} in {reading.units}"
    :defects | :measurements => "{reading.value}"
  }

  ["", "line {reading.line}", "{reading.time}", amount]
}
