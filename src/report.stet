// Puts each product's analysis into words, with one list of all their warnings.
import unicode
import ./analysis { Analysis }
import ./charts { Measure }
import ./drawing
import ./panels { Panel }
import ./patterns { Run }
import ./readings { Kind, Reading }
import ./recent
import ./samples { Sample }
import ./scale { Scale }
import ./sections { Section }
import ./standard { Standard }
import ./times { Time }
import ./warnings { Warning }

// A warning's text, and when it began.
type Entry { began: Moment, text: Text }

pub fn write(sections: [Section], since: Time?) -> Text {
  var text = "", entries = List<Entry>(), unjudged = 0
  if since is some(start) { text.add("Since {start}\n\n") }
  for section in sections {
    if section.name is some(name) { text.add("== {name} ==\n") }
    match section.outcome {
      :judged(analysis)
        if recent.first_shown_sample(analysis.samples, since) == analysis.samples.size =>
          text.add("No samples to show\n")
      :judged(analysis) => {
        changes = section.changes.filter(change => recent.shows_time(change, since))
        text.add(heading(analysis, changes))
        add_panels(edit text, edit entries, analysis, section.name, since)
      }
      :not_judged(samples) => {
        shown = samples[recent.first_shown_sample(samples, since)..]
        text.add("Not judged: {readings_and_samples(shown)}\n")
        unjudged += shown.size
      }
    }

    text.add("\n")
  }

  text.add("{drawing.legend}\n\n")
  text.add(if entries.is_empty() { "No warnings" } else { entries.size.with_noun("warning") })
  if unjudged > 0 { text.add(" ({unjudged.with_noun("sample")} not judged)") }
  text.add("\n")

  entries.sort_by(entry => entry.began)
  for at, entry in entries { text.add("\n{at + 1}. {entry.text}") }
  text
}

fn add_panels(
  edit text: Text,
  edit entries: List<Entry>,
  analysis: Analysis,
  product: Text?,
  since: Time?,
) {
  prefix = product.map(name => "{name}: ") else ""
  units = analysis.baseline.usual_units()
  for panel in analysis.panels {
    name = measure_name(analysis.standard, panel.measure)
    limits = analysis.standard.limits(panel.measure, units)
    scale = Scale(limits)
    text.add("\n{name}: center {scale.number(limits.center)}, ")
    text.add("limits {scale.number(limits.lower)} to {scale.number(limits.upper)}")
    text.add(
      if analysis.standard.chart is :individuals { "\n" } else { " for a sample of {units}\n" }
    )
    text.add(drawing.draw(analysis, panel, scale, since))
    for warning in panel.warnings {
      if not recent.shows_warning(warning, analysis.samples, since) { continue }
      description = describe(analysis, panel, warning, scale)
      began = analysis.samples[warning.run.start].time.moment
      entries.push(Entry { began, text: "{prefix}{name}: {description}" })
    }
  }
}

fn readings_and_samples(samples: [Sample]) -> Text {
  reading_count = samples.sum(sample => sample.readings.size)
  "{reading_count.with_noun("reading")} in {samples.size.with_noun("sample")}"
}

fn heading(analysis: Analysis, changes: [Time]) -> Text {
  var text = "{analysis.standard.chart.title}\n"
  text.add("Baseline: {readings_and_samples(analysis.baseline.samples)}, ")
  text.add("from {analysis.baseline.first_time()} to {analysis.baseline.last_time()}\n")
  if analysis.has_warning_within_baseline() {
    text.add(
      "Caution: the baseline has warnings of its own, so its limits may not be trustworthy\n"
    )
  }

  too_small = analysis.count_too_small_for_high_outlier()
  if too_small > 0 {
    text.add("Caution: a high outlier is impossible in {too_small.with_noun("sample")}, ")
    text.add("with so few units inspected\n")
  }

  if analysis.kind is :defects_per_row {
    text.add("Each row counts as one unit, since no column is named inspected\n")
  }

  for change in changes.sorted_by(time => time.moment) { text.add("Process change: {change}\n") }

  text
}

fn measure_name(standard: Standard, measure: Measure) -> Text {
  match measure {
    :level if standard.chart is :u => "Defects per unit"
    :level if standard.per != 1.0 => "{standard.chart.plots} per {standard.per}"
    :level => standard.chart.plots
    :moving_range => "Moving range"
    :deviation => "Group deviation"
  }
}

fn describe(analysis: Analysis, panel: Panel, warning: Warning, scale: Scale) -> Text {
  run = warning.run
  rows = warning.readings.map(reading => reading_row(analysis.kind, reading))
  "{run.pattern.title}, began at {analysis.samples[run.start].time}\n"
    + "  {evidence(panel, run, scale)}\n"
    + unicode.format_table(rows, [])
}

fn evidence(panel: Panel, run: Run, scale: Scale) -> Text {
  first = panel.slots[run.start].point else panic("a run has no empty slot")
  points = "{(run.end - run.start).with_noun("point")} in a row"
  match run.pattern {
    :high_outlier => {
      (value, limit) = scale.tell_apart(first.highest, first.limits.upper)
      "{value} is above the upper limit of {limit}"
    }
    :low_outlier => {
      (value, limit) = scale.tell_apart(first.lowest, first.limits.lower)
      "{value} is below the lower limit of {limit}"
    }
    :shift_up => "{points} are above the center"
    :shift_down => "{points} are below the center"
    :climb => "{points} keep rising"
    :fall => "{points} keep falling"
  }
}

// The first cell is empty, to indent the row.
fn reading_row(kind: Kind, reading: Reading) -> List<Text> {
  amount = match kind {
    :defectives => "{reading.value} of {reading.units}"
    :defects if reading.units != 1.0 => "{reading.value} in {reading.units}"
    :defects | :defects_per_row | :measurements => "{reading.value}"
  }

  ["", "line {reading.line}", "{reading.time}", amount]
}
