// Chooses a chart. Only the baseline has a say, or a later reading could change the limits.
import ./baseline { Baseline }
import ./readings { Kind }

// A sample's level is its mean, or its count in proportion to what was inspected.
pub type Measure = level | moving_range | deviation

pub table Chart | title: Str                                        | plots: Str                | spread: Measure? {
  individuals   | "Individuals chart (I-MR), for single measurements" | "Value"                 | :moving_range
  means         | "X-bar and S chart, for groups of measurements"   | "Group mean"              | :deviation
  np            | "np chart, for defective units in samples of one size" | "Defective units"    | none
  p             | "p chart, for defective units in samples of varying size" | "Defective units" | none
  c             | "c chart, for defects in samples of one size"     | "Defects"                 | none
  u             | "u chart, for defects in samples of varying size" | "Defects"                 | none
}

table chart_for(kind: Kind, is_grouped: Bool, has_one_size: Bool) -> Chart {
  :measurements                | false | _     => :individuals
  :measurements                | true  | _     => :means
  :defectives                  | _     | true  => :np
  :defectives                  | _     | false => :p
  :defects or :defects_per_row | _     | true  => :c
  :defects or :defects_per_row | _     | false => :u
}

pub fn choose(kind: Kind, baseline: Baseline) -> Chart {
  samples = baseline.samples

  // A few stray pairs among single readings would be too little to measure the variation by.
  is_grouped = 2 * samples.count(sample => sample.readings.size > 1) >= samples.size
  first_size = samples[0].units()
  chart_for(kind, is_grouped, samples.all(sample => sample.units() == first_size))
}
