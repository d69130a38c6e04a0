// Takes a file's readings through every step: baseline, standard, points and warnings.
import ./baseline { Baseline, samples_during }
import ./panels { Panel }
import ./readings { Dataset, Kind }
import ./samples { Sample, group }
import ./standard { Standard }
import ./times { Period, Time }

pub data Analysis {
  kind: Kind,
  samples: List<Sample>,
  changes: List<Time>,
  baseline: Baseline,
  standard: Standard,
  panels: List<Panel>,
}

pub fn analyze(dataset: Dataset, period: Period, changes: [Time]) -> Analysis {
  // The standard is fitted once, to the period's readings, and every panel is judged by it.
  claim Standard.fit.calls.size <= 1
  claim before Standard.fit(_, fitted_to, _) {
    identical(fitted_to.samples, samples_during(dataset.readings, period))
  }

  claim before Panel.new(judged_by, _, plotted, declared) {
    last Standard.fit returned fitted
      and identical(judged_by, fitted)
      and identical(plotted, group(dataset.readings))
      and declared == changes
  }

  Dataset { kind, readings } = dataset
  for change in changes { check_clock(change, period) }
  for reading in readings { check_clock(reading.time, period) }

  baseline = Baseline.select(readings, period)
  standard = Standard.fit(kind, baseline, changes)
  samples = group(readings)
  var panels: List<Panel> = [Panel(standard, :level, samples, changes)]
  if standard.chart.spread is some(spread) {
    panels.push(Panel(standard, spread, samples, changes))
  }

  Analysis { kind, samples, changes, baseline, standard, panels }
}

// Whether some warning has only the baseline's readings, which suggests that things didn't run
// well.
pub fn Analysis.has_warning_within_baseline(self) -> Bool {
  period = Period { first: @baseline.first_time(), last: @baseline.last_time() }
  @panels.any(panel => {
    panel.warnings.any(warning => warning.readings.all(reading => period.has(reading.time)))
  })
}

pub data MixedClocks { one: Time, other: Time }

pub MixedClocks is Shown {
  fn text(self) -> Text {
    "{@one} and {@other} can't be compared: give every time a UTC offset, or none"
  }
}

fn check_clock(time: Time, period: Period) {
  if time.has_offset != period.first.has_offset {
    fail MixedClocks { one: time, other: period.first }
  }
}
