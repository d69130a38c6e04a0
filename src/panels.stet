// Puts a panel together from its points, their runs and the warnings about those.
part panels_lemmas

import ./charts { Measure }
import ./expected { is_enough, is_enough_spec }
import ./patterns { Run, Slot, is_as_named, is_whole_run }
import ./plots { is_plot_of, plot }
import ./samples { Sample, has_change_before, is_timeline }
import ./standard { Standard }
import ./times { Time }
import ./warnings {
  Warning, first_sample_behind, has_its_readings, is_listed, is_on_one_side, lists_just_outliers,
  warning_about,
}
import ./watching { is_watched, is_watched_spec, watched_runs }

pub type Panel {
  pub readonly measure: Measure,
  pub readonly slots: List<Slot>,
  pub readonly warnings: List<Warning>,
}
  // There's no false alarm, and the moving range and S panels raise only outliers.
  claim every warning in @warnings {
    is_as_named(@slots, warning.run) and is_watched_spec(@measure, warning.run.pattern)
  }

  // No point is reported twice under one name.
  claim every j in 0..@warnings.size {
    every i in 0..j { @warnings[i].run.is_apart_from(@warnings[j].run) }
  }

pub fn Panel.new(
  standard: Standard,
  measure: Measure,
  samples: [Sample],
  changes: [Time],
) -> Panel {
  proved require is_timeline(samples)

  claim result.measure == measure
  claim is_plot_of(result.slots, standard, measure, samples, changes)

  // There's a warning for every whole run that's enough, and for nothing else.
  claim every warning in result.warnings {
    is_whole_run(result.slots, warning.run) and is_enough_spec(warning.run, samples, standard.rate)
  }

  claim every run: Run {
    if is_watched(measure, run.pattern)
        and is_whole_run(result.slots, run)
        and is_enough_spec(run, samples, standard.rate) {
      any warning in result.warnings { warning.run == run }
    }
  }

  claim misses_no_pattern(result, standard, samples)

  claim every warning in result.warnings { has_its_readings(warning, standard, measure, samples) }

  claim if standard.chart is :individuals and measure is :level {
    lists_just_outliers(result.warnings, samples, standard)
  }

  // No warning has readings from both sides of a process change.
  claim every warning in result.warnings {
    every change in changes { is_on_one_side(warning.readings, change) }
  }

  slots = plot(standard, measure, samples, changes)
  runs = watched_runs(measure, slots).filter(run => is_enough(run, samples, standard.rate))
  warnings = runs.map(run => {
    proof run_spans_no_change(slots, standard, measure, samples, changes, run)
    proof stays_on_one_side(samples, first_sample_behind(measure, run), run.end, changes)
    warning_about(run, standard, measure, samples)
  })

  // There's no false alarm.
  prove every warning in warnings { is_as_named(slots, warning.run) } by {
    // A warning is about a whole run, and a whole run is what its name says.
    patterns.a_run_is_what_its_name_says(slots, warning.run)
  }

  proof every_pattern_is_covered(warnings, slots, standard, measure, samples)
  prove if standard.chart is :individuals and measure is :level {
    lists_just_outliers(warnings, samples, standard)
  } by {
    no_reading_is_hidden(warnings, slots, standard, samples, changes)
  }

  Panel { measure, slots, warnings }
}

// Wherever the points make a pattern, a warning of that name takes them all in.
pub spec fn misses_no_pattern(panel: Panel, standard: Standard, samples: [Sample]) -> Bool {
  opaque
  every span: Run {
    if is_as_named(panel.slots, span)
        and is_watched_spec(panel.measure, span.pattern)
        and is_enough_spec(span, samples, standard.rate) {
      any warning in panel.warnings { warning.run.covers(span) }
    }
  }
}
