// Chooses which runs a panel looks for.
import ./charts { Measure }
import ./patterns { Pattern, Run, Slot, find_runs, is_whole_run }

pub fn watched_runs(measure: Measure, slots: [Slot]) -> List<Run> {
  claim every run in result {
    is_watched(measure, run.pattern) and is_whole_run(slots, run)
  }

  claim every j in 0..result.size {
    every i in 0..j { result[i].is_apart_from(result[j]) }
  }

  claim every run: Run {
    if is_watched(measure, run.pattern) and is_whole_run(slots, run) { result.has(run) }
  }

  var runs = List<Run>()
  for pattern in Pattern.all {
    if is_watched(measure, pattern) { runs.append(find_runs(slots, pattern)) }
  }

  runs
}

// A spread is skewed, and neighboring moving ranges share a reading, so ordinary variation would
// make too many shifts and climbs there.
pub table is_watched(measure: Measure, pattern: Pattern) -> Bool {
  :level | _                             => true
  _      | :high_outlier or :low_outlier => true
  _      | _                             => false
}

// A panel's claims go by this, or a slip in the table above would change them too.
pub spec fn is_watched_spec(measure: Measure, pattern: Pattern) -> Bool {
  measure is :level or pattern is :high_outlier | :low_outlier
}
