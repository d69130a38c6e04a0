// Takes a file's readings through every step: baseline, standard, points and warnings.
import ./baseline { Baseline, TooFewSamples, samples_during }
import ./expected { amount_in, count_in, is_enough }
import ./panels { Panel, misses_no_pattern }
import ./patterns { Run, is_whole_run }
import ./plots { is_plot_of }
import ./readings { Dataset, Kind, Reading }
import ./samples { Sample, group }
import ./standard { Standard, range_count }
import ./times { Period, Time }
import ./warnings { has_its_readings, is_on_one_side, lists_just_outliers }

pub data Analysis {
  kind: Kind,
  samples: List<Sample>,
  baseline: Baseline,
  standard: Standard,
  panels: List<Panel>,
}

// The times have to be on one clock, which `sections.judge` checks for the whole file.
pub fn analyze(dataset: Dataset, period: Period, changes: [Time]) -> Analysis {
  // The standard is fitted once, to the period's readings, and every panel is judged by it.
  claim Standard.fit.calls.size <= 1
  claim before Standard.fit(kind, fitted_to, declared) {
    kind == dataset.kind
      and identical(fitted_to.samples, samples_during(dataset.readings, period))
      and declared == changes
  }

  claim before Panel.new(judged_by, _, plotted, declared) {
    last Standard.fit returned fitted
      and identical(judged_by, fitted)
      and identical(plotted, group(dataset.readings))
      and declared == changes
  }

  // What's returned is that standard, with the data that it was asked about.
  claim if succeeds {
    (last Standard.fit returned fitted and identical(result.standard, fitted))
      and result.kind == dataset.kind
      and identical(result.samples, group(dataset.readings))
      and identical(result.baseline.samples, samples_during(dataset.readings, period))
  }

  // It has the chart's panels, and each plots all of those samples against that standard.
  claim if succeeds {
    result.panels.map(panel => panel.measure) == match result.standard.chart {
      :individuals => [:level, :moving_range]
      :means => [:level, :deviation]
      :np | :p | :c | :u => [:level]
    }
  }

  claim if succeeds {
    every panel in result.panels {
      is_plot_of(panel.slots, result.standard, panel.measure, result.samples, changes)
        and misses_no_pattern(panel, result.standard, result.samples)
        and every warning in panel.warnings {
          has_its_readings(warning, result.standard, panel.measure, result.samples)
            and every change in changes { is_on_one_side(warning.readings, change) }
        }
    }
  }

  claim if succeeds and result.standard.chart is :individuals {
    lists_just_outliers(result.panels[0].warnings, result.samples, result.standard)
      and range_count(result.baseline.samples, changes) >= 10
  }

  // A whole run of 9 or more counts below the center is a shift exactly when the baseline's count,
  // over the baseline's amount, times the run's amount, is at least 15.
  claim if succeeds and dataset.kind is not :measurements {
    every run: Run {
      if run.pattern is :shift_down and is_whole_run(result.panels[0].slots, run) {
        (any warning in result.panels[0].warnings { warning.run == run })
          == (count_in(result.baseline.samples) * amount_in(result.samples[run.start..run.end])
            >= 15 * amount_in(result.baseline.samples))
      }
    }
  }

  claim if succeeds {
    every panel in result.panels {
      every warning in panel.warnings { is_whole_run(panel.slots, warning.run) }
    }
  }

  // A short baseline is refused. Anything else is charted, if it can be fitted.
  claim if samples_during(dataset.readings, period).size < 20 {
    fails TooFewSamples
  } else {
    succeeds or Standard.fit failed _
  }

  Dataset { kind, readings } = dataset
  baseline = Baseline.select(readings, period)
  standard = Standard.fit(kind, baseline, changes)
  samples = group(readings)
  var panels: List<Panel> = [Panel(standard, :level, samples, changes)]
  if standard.chart.spread is some(spread) {
    panels.push(Panel(standard, spread, samples, changes))
  }

  Analysis { kind, samples, baseline, standard, panels }
}

// Whether the baseline's own points make a pattern, which suggests that things didn't run well.
// They may be just a part of a run that begins before the baseline or goes on after it.
pub fn Analysis.has_warning_within_baseline(self) -> Bool {
  first = @samples.count(sample => sample.time.moment < @baseline.first_time().moment)
  end = first + @baseline.samples.size
  @panels.any(panel => {
    // The moving range at the baseline's first sample is made with a reading from before it.
    start = if panel.measure is :moving_range { first + 1 } else { first }
    panel.warnings.any(warning => {
      run = warning.run
      inside = Run { ..run, start: max(run.start, start), end: min(run.end, end) }
      inside.end - inside.start >= run.pattern.min_points
        and is_enough(inside, @samples, @standard.rate)
    })
  })
}

// How many samples wouldn't be a high outlier even if all their units were defective. Such a sample
// is plotted as `per` out of `per`.
pub fn Analysis.count_too_small_for_high_outlier(self) -> Int {
  if @standard.chart is not :np | :p { return 0 }
  @samples.count(sample => @standard.per <= @standard.limits(:level, sample.units()).upper)
}
