// The standard that a baseline sets: a chart, its center and its three-sigma limits.
import math { pi }
import ./baseline { Baseline }
import ./charts { Chart, Measure }
import ./expected { Rate, amount_in, count_in, rate_in }
import ./measures
import ./patterns { Limits }
import ./readings { Kind }
import ./samples { Sample, has_change_before }
import ./stats { Stats }
import ./times { Time }

const min_ranges = 10

// Only `Standard.fit` makes one, and nothing can change it afterward.
pub type Standard {
  pub readonly chart: Chart,
  pub readonly center: F64,
  sigma: F64,                       // the standard deviation of the level of a sample of one unit
  pub readonly per: F64 = 1.0,      // a count is plotted as so many in this number of units
  pub readonly rate: Rate? = none,  // the baseline's totals, if it has counts
}

pub data TooFewRanges { found: Int }

pub TooFewRanges is Shown {
  fn text(self) -> Text {
    "the baseline has too few readings: it needs {min_ranges} moving ranges, "
      + "and its process changes leave {@found}"
  }
}

// The baseline lacks the variation that this chart's limits are set from, though it may have other.
pub data NoVariation { chart: Chart }

pub NoVariation is Shown {
  fn text(self) -> Text {
    lacking = match @chart {
      :individuals => "variation between samples of one process"
      :means => "variation within its groups"
      :np | :p | :c | :u => "variation"
    }

    "the baseline shows no {lacking} to set limits from"
  }
}

// It can reach nothing but Python's statistics, so it has no way to see any other readings.
pub fn Standard.fit(kind: Kind, baseline: Baseline, changes: [Time]) -> Standard uses Stats {
  claim if succeeds {
    match result.rate {
      some(rate) => kind is not :measurements
        and rate.count.value() == count_in(baseline.samples)
        and rate.amount.value() == amount_in(baseline.samples)
      none => kind is :measurements
    }
  }

  claim if succeeds and result.chart is :individuals {
    range_count(baseline.samples, changes) >= 10
  }

  claim (fails TooFewRanges)
    == (charts.choose(kind, baseline) is :individuals
      and range_count(baseline.samples, changes) < 10)

  chart = charts.choose(kind, baseline)
  samples = baseline.samples
  standard = match chart {
    :individuals => fit_measurements(chart, samples, sigmas_between(samples, changes))
    :means => fit_measurements(chart, samples, sigmas_within(samples))
    :np | :c => fit_counts(chart, samples, per: samples[0].units())
    :p => fit_counts(chart, samples, per: 100.0)
    :u => fit_counts(chart, samples, per: 1.0)
  }

  // With no width between the limits, any variation at all would be called trouble.
  if standard.sigma == 0.0 { fail NoVariation { chart } }
  standard
}

// There's a moving range between each two neighbors that no change parts.
pub spec fn range_count(samples: [Sample], changes: [Time]) -> Int {
  range_list(0, samples.size).count(at => at > 0 and not has_change_before(samples, at, changes))
}

fn fit_measurements(chart: Chart, samples: [Sample], sigmas: [F64]) -> Standard {
  proved require chart is not :individuals or sigmas.size >= 10

  center = stats.mean(samples.flat_map(measures.values_in))
  Standard { chart, center, sigma: stats.mean(sigmas) }
}

// Defective units are taken to be binomial, and defects to be Poisson.
fn fit_counts(chart: Chart, samples: [Sample], per: F64) -> Standard {
  center = Stats.rates([samples.flat_map(measures.tallies_in)], per)[0]
  variance = if chart is :np | :p { center * (per - center) } else { center * per }
  Standard { chart, center, sigma: variance.sqrt(), per, rate: rate_in(samples) }
}

// Sigma is estimated over short spans, since a drift would inflate the whole baseline's deviation.
fn sigmas_between(samples: [Sample], changes: [Time]) -> List<F64> {
  claim fails == (range_count(samples, changes) < 10)
  claim if succeeds { result.size == range_count(samples, changes) }

  ranges = measures.moving_ranges(samples, changes)
  sigmas = ranges.filter_map(range => range.map(size => size / d2))
  if sigmas.size < min_ranges { fail TooFewRanges { found: sigmas.size } }
  sigmas
}

fn sigmas_within(samples: [Sample]) -> List<F64> {
  var sigmas = List<F64>()
  for at, deviation in measures.deviations(samples) {
    if deviation is some(size) { sigmas.push(size / c4(samples[at].units())) }
  }

  sigmas
}

// The mean and the standard deviation of the range of two normal readings, in sigmas.
const d2 = 2.0 / pi.sqrt()
const d3 = (2.0 - d2 * d2).sqrt()

// The mean of the sample deviation of n normal readings, in sigmas.
fn c4(n: F64) -> F64 {
  // For a large n, the two logarithms below would cancel each other's digits.
  if n > 1000.0 { return 1.0 - 1.0 / (4.0 * n) - 7.0 / (32.0 * n * n) }
  (2.0 / (n - 1.0)).sqrt() * ((n / 2.0).ln_gamma() - ((n - 1.0) / 2.0).ln_gamma()).exp()
}

// The limits for a sample of this size. They can't depend on its values, which aren't passed.
pub fn Standard.limits(self, measure: Measure, units: F64) -> Limits uses nothing {
  match measure {
    :level => @level_limits(units)
    :moving_range => never_negative(three_sigma(d2 * @sigma, d3 * @sigma))
    :deviation => {
      bias = c4(units)
      never_negative(three_sigma(bias * @sigma, (1.0 - bias * bias).sqrt() * @sigma))
    }
  }
}

fn Standard.level_limits(self, units: F64) -> Limits {
  for_size = three_sigma(@center, @sigma / units.sqrt())
  match @chart {
    :individuals => three_sigma(@center, @sigma)
    :means => for_size
    :c | :u => never_negative(for_size)
    :np | :p => Limits { ..never_negative(for_size), upper: min(for_size.upper, @per) }
  }
}

fn three_sigma(center: F64, sigma: F64) -> Limits {
  // A count can be exactly on a limit, and rounding mustn't turn it into an outlier.
  rounding = 4.0 * F64.epsilon() * (center.abs() + 3.0 * sigma)
  reach = 3.0 * sigma + rounding
  Limits { lower: center - reach, center, upper: center + reach }
}

fn never_negative(limits: Limits) -> Limits { Limits { ..limits, lower: max(limits.lower, 0.0) } }
