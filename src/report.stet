// Puts each product's analysis into words, with one list of all their warnings.
import unicode
import ./analysis { Analysis }
import ./charts { Measure }
import ./drawing
import ./panels { Panel }
import ./patterns { Limits, Run }
import ./readings { Kind, Reading }
import ./recent
import ./samples { Sample }
import ./scale { Scale }
import ./sections { Section }
import ./standard { Standard }
import ./times { Time }
import ./warnings { Warning }

pub fn write(sections: [Section], since: Time?) -> Text {
  var text = ""
  if since is some(start) { text.add("Since {start}\n\n") }
  for section in sections { add_section(edit text, section, since) }
  text.add("{drawing.legend}\n\n")

  entries = warning_entries(sections, since)
  text.add(count_line(entries.size, unjudged_count(sections, since)))
  for at, entry in entries { text.add("\n{at + 1}. {entry.text}") }
  text
}

fn add_section(edit text: Text, section: Section, since: Time?) {
  if section.name is some(name) { text.add("== {name} ==\n") }
  match section.outcome {
    :judged(analysis) if shown_samples(analysis.samples, since).is_empty() =>
      text.add("No samples to show\n")
    :judged(analysis) => {
      changes = section.changes.filter(change => recent.shows_time(change, since))
      text.add(heading(analysis, changes))
      for panel in analysis.panels { add_panel(edit text, analysis, panel, since) }
    }
    :not_judged(samples) =>
      text.add("Not judged: {readings_and_samples(shown_samples(samples, since))}\n")
  }

  text.add("\n")
}

fn shown_samples(samples: [Sample], since: Time?) -> [Sample] {
  samples[recent.first_shown_sample(samples, since)..]
}

fn readings_and_samples(samples: [Sample]) -> Text {
  reading_count = samples.sum(sample => sample.readings.size)
  "{reading_count.with_noun("reading")} in {samples.size.with_noun("sample")}"
}

fn heading(analysis: Analysis, changes: [Time]) -> Text {
  var text = "{analysis.standard.chart.title}\n"
  text.add("Baseline: {readings_and_samples(analysis.baseline.samples)}, ")
  text.add("from {analysis.baseline.first_time()} to {analysis.baseline.last_time()}\n")
  if analysis.has_warning_within_baseline() {
    text.add(
      "Caution: the baseline has warnings of its own, so its limits may not be trustworthy\n"
    )
  }

  too_small = analysis.count_too_small_for_high_outlier()
  if too_small > 0 {
    text.add("Caution: a high outlier is impossible in {too_small.with_noun("sample")}, ")
    text.add("with so few units inspected\n")
  }

  if analysis.kind is :defects_per_row {
    text.add("Each row counts as one unit, since no column is named inspected\n")
  }

  for change in changes.sorted_by(time => time.moment) { text.add("Process change: {change}\n") }

  text
}

fn add_panel(edit text: Text, analysis: Analysis, panel: Panel, since: Time?) {
  name = measure_name(analysis.standard, panel.measure)
  limits = usual_limits(analysis, panel.measure)
  scale = Scale(limits)
  text.add("\n{name}: center {scale.number(limits.center)}, ")
  text.add("limits {scale.number(limits.lower)} to {scale.number(limits.upper)}")
  if analysis.standard.chart is not :individuals {
    text.add(" for a sample of {analysis.baseline.usual_units}")
  }

  text.add("\n")
  text.add(drawing.draw(analysis, panel, scale, since))
}

// A panel's heading, its scale and its warnings' decimal places all go by these.
fn usual_limits(analysis: Analysis, measure: Measure) -> Limits {
  analysis.standard.limits(measure, analysis.baseline.usual_units)
}

fn measure_name(standard: Standard, measure: Measure) -> Text {
  match measure {
    :level if standard.chart is :u => "Defects per unit"
    :level if standard.per != 1.0 => "{standard.chart.plots} per {standard.per}"
    :level => standard.chart.plots
    :moving_range => "Moving range"
    :deviation => "Group deviation"
  }
}

fn count_line(warning_count: Int, unjudged: Int) -> Text {
  count = if warning_count == 0 { "No warnings" } else { warning_count.with_noun("warning") }
  if unjudged == 0 { "{count}\n" } else { "{count} ({unjudged.with_noun("sample")} not judged)\n" }
}

fn unjudged_count(sections: [Section], since: Time?) -> Int {
  sections.sum(section => match section.outcome {
    :not_judged(samples) => shown_samples(samples, since).size
    :judged(_) => 0
  })
}

// A warning's text, and when it began.
type Entry { began: Moment, text: Text }

// Every section's warnings, in the order in which they began. Ties keep the order of their panels.
fn warning_entries(sections: [Section], since: Time?) -> List<Entry> {
  var entries = List<Entry>()
  for section in sections {
    :judged(analysis) = section.outcome else continue
    for panel in analysis.panels {
      entries.append(panel_entries(section.name, analysis, panel, since))
    }
  }

  entries.sort_by(entry => entry.began)
  entries
}

fn panel_entries(product: Text?, analysis: Analysis, panel: Panel, since: Time?) -> List<Entry> {
  prefix = product.map(name => "{name}: ") else ""
  name = measure_name(analysis.standard, panel.measure)
  scale = Scale(usual_limits(analysis, panel.measure))
  panel.warnings.filter_map(warning => {
    if not recent.shows_warning(warning, analysis.samples, since) { return none }
    began = analysis.samples[warning.run.start].time.moment
    some(Entry { began, text: "{prefix}{name}: {describe(analysis, panel, warning, scale)}" })
  })
}

fn describe(analysis: Analysis, panel: Panel, warning: Warning, scale: Scale) -> Text {
  run = warning.run
  rows = warning.readings.map(reading => reading_row(analysis.kind, reading))
  "{run.pattern.title}, began at {analysis.samples[run.start].time}\n"
    + "  {evidence(panel, run, scale)}\n"
    + unicode.format_table(rows, [])
}

fn evidence(panel: Panel, run: Run, scale: Scale) -> Text {
  first = panel.slots[run.start].point else panic("a run has no empty slot")
  points = "{(run.end - run.start).with_noun("point")} in a row"
  match run.pattern {
    :high_outlier => {
      (value, limit) = scale.tell_apart(first.highest, first.limits.upper)
      "{value} is above the upper limit of {limit}"
    }
    :low_outlier => {
      (value, limit) = scale.tell_apart(first.lowest, first.limits.lower)
      "{value} is below the lower limit of {limit}"
    }
    :shift_up => "{points} are above the center"
    :shift_down => "{points} are below the center"
    :climb => "{points} keep rising"
    :fall => "{points} keep falling"
  }
}

// The first cell is empty, to indent the row.
fn reading_row(kind: Kind, reading: Reading) -> List<Text> {
  amount = match kind {
    :defectives => "{reading.value} of {reading.units}"
    :defects if reading.units != 1.0 => "{reading.value} in {reading.units}"
    :defects | :defects_per_row | :measurements => "{reading.value}"
  }

  ["", "line {reading.line}", "{reading.time}", amount]
}
