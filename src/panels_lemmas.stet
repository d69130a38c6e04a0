// The lemmas behind the claims of `Panel.new`.
part of panels

// A span that makes a pattern is in a whole run, and that run has a warning.
proof fn every_pattern_is_covered(
  warnings: [Warning],
  slots: [Slot],
  standard: Standard,
  measure: Measure,
  samples: [Sample],
) {
  require slots.size == samples.size
  require every run: Run {
    if is_watched_spec(measure, run.pattern)
        and is_whole_run(slots, run)
        and is_enough_spec(run, samples, standard.rate) {
      any warning in warnings { warning.run == run }
    }
  }

  claim every span: Run {
    if is_as_named(slots, span)
        and is_watched_spec(measure, span.pattern)
        and is_enough_spec(span, samples, standard.rate) {
      any warning in warnings { warning.run.covers(span) }
    }
  } by {
    patterns.no_pattern_is_missed(slots, span)
    prove every run: Run {
      if is_whole_run(slots, run) and run.covers(span) {
        is_enough_spec(run, samples, standard.rate)
      }
    } by {
      expected.a_longer_run_is_enough(span, run, samples, standard.rate)
    }
  }
}

// A reading that's beyond a limit makes its sample a whole run, and that run's warning lists it.
proof fn no_reading_is_hidden(
  warnings: [Warning],
  slots: [Slot],
  standard: Standard,
  samples: [Sample],
  changes: [Time],
) {
  require standard.chart is :individuals, is_plot_of(slots, standard, :level, samples, changes)
  require every warning in warnings { has_its_readings(warning, standard, :level, samples) }
  require every run: Run {
    if run.pattern is :high_outlier | :low_outlier and is_whole_run(slots, run) {
      any warning in warnings { warning.run == run }
    }
  }

  claim lists_just_outliers(warnings, samples, standard)

  limits = standard.limits(:level, 1.0)
  prove every at, sample in samples {
    every reading in sample.readings {
      if reading.value > limits.upper { is_listed(reading, :high_outlier, warnings) }
    }
  } by {
    prove if reading.value > limits.upper {
      is_whole_run(slots, Run { pattern: :high_outlier, start: at, end: at + 1 })
    }

    prove identical(samples[at..at + 1].flat_map(each => each.readings), sample.readings)
  }

  prove every at, sample in samples {
    every reading in sample.readings {
      if reading.value < limits.lower { is_listed(reading, :low_outlier, warnings) }
    }
  } by {
    prove if reading.value < limits.lower {
      is_whole_run(slots, Run { pattern: :low_outlier, start: at, end: at + 1 })
    }

    prove identical(samples[at..at + 1].flat_map(each => each.readings), sample.readings)
  }
}

proof fn run_spans_no_change(
  slots: [Slot],
  standard: Standard,
  measure: Measure,
  samples: [Sample],
  changes: [Time],
  run: Run,
) {
  require is_plot_of(slots, standard, measure, samples, changes), is_whole_run(slots, run)

  spec first = if measure is :moving_range { run.start - 1 } else { run.start }
  claim 0 <= first < run.end <= samples.size
  claim every at in first + 1..run.end { not has_change_before(samples, at, changes) }
}

// If no change falls between two neighbors, none falls anywhere among the samples' readings.
proof fn stays_on_one_side(samples: [Sample], start: Int, end: Int, changes: [Time]) {
  require is_timeline(samples), 0 <= start < end <= samples.size
  require every at in start + 1..end { not has_change_before(samples, at, changes) }
  decreases end - start

  claim every change in changes {
    every at in start..end {
      (samples[at].time.moment < change.moment) == (samples[start].time.moment < change.moment)
    }
  }

  claim every change in changes {
    is_on_one_side(samples[start..end].flat_map(sample => sample.readings), change)
  }

  if end - start > 1 { stays_on_one_side(samples, start, end - 1, changes) }
}
