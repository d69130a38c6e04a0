// Counts below the center are a shift only if the baseline leads one to expect at least 15 in them.
// Exactly 15 is enough, so the arithmetic is exact, on the numbers as they were written.
import big { Nat }
import ./patterns { Run }
import ./readings { Reading }
import ./samples { Sample }

const min_expected = 15

// An amount is at least 1e-100 and has at most 17 digits, so it has at most this many places.
const amount_places = 116

// So many defects, or defective units, in this amount inspected.
pub data Rate { count: Nat, amount: Nat }

// Whether the run's samples are enough to show its pattern. If defects are rare, most samples of a
// steady line are below the center. Measurements have no rate.
pub fn is_enough(run: Run, samples: [Sample], baseline: Rate?) -> Bool uses nothing {
  require 0 <= run.start <= run.end <= samples.size

  claim result == is_enough_spec(run, samples, baseline)

  (:shift_down, some(rate)) = (run.pattern, baseline) else return true
  amount = rate_in(samples[run.start..run.end]).amount
  rate.count.mul(amount).compare(rate.amount.mul(Nat.from_u64(min_expected))) >= 0
}

pub fn rate_in(samples: [Sample]) -> Rate {
  claim result.count.value() == count_in(samples) and result.amount.value() == amount_in(samples)

  var count = Nat.zero(), amount = Nat.zero()
  for at, sample in samples {
    invariant count.value() == count_in(samples[..at])
      and amount.value() == amount_in(samples[..at])

    for place, reading in sample.readings {
      invariant count.value() == count_in(samples[..at]) + sample.readings[..place].sum(count_of)
      invariant amount.value() == amount_in(samples[..at]) + sample.readings[..place].sum(amount_of)

      count = count.add(exact(reading.value, 0))
      amount = amount.add(exact(reading.units, amount_places))
    }
  }

  Rate { count, amount }
}

// The number, with its decimal point moved so many places to the right.
fn exact(number: F64, places: u8) -> Nat {
  claim result.value() == shifted(number, places)

  (digits, exponent) = number.decimal_digits() else panic("a count or an amount is finite")
  Nat.from_u64(u64(digits)).mul(Nat.from_u64(10).pow(exponent + places))
}

// Both sides are multiplied by the baseline's amount, so that nothing is rounded.
pub spec fn is_enough_spec(run: Run, samples: [Sample], baseline: Rate?) -> Bool {
  0 <= run.start <= run.end <= samples.size and match (run.pattern, baseline) {
    (:shift_down, some(rate)) =>
      rate.count.value() * amount_in(samples[run.start..run.end]) >= 15 * rate.amount.value()
    else => true
  }
}

pub spec fn count_in(samples: [Sample]) -> Int {
  samples.sum(sample => sample.readings.sum(count_of))
}

pub spec fn amount_in(samples: [Sample]) -> Int {
  samples.sum(sample => sample.readings.sum(amount_of))
}

spec fn count_of(reading: Reading) -> Int { shifted(reading.value, 0) }
spec fn amount_of(reading: Reading) -> Int { shifted(reading.units, amount_places) }

// No count or amount that a file may have gets the 0.
spec fn shifted(number: F64, places: Int) -> Int {
  claim result >= 0

  match number.decimal_digits() {
    some((digits, exponent)) if digits >= 0 and exponent + places >= 0 =>
      digits * big.power(10, exponent + places)
    else => 0
  }
}

// A run expects at least as much as any part of it.
pub proof fn a_longer_run_is_enough(span: Run, run: Run, samples: [Sample], baseline: Rate?) {
  require is_enough_spec(span, samples, baseline), run.covers(span)
  require 0 <= run.start, run.end <= samples.size

  claim is_enough_spec(run, samples, baseline)

  whole = samples[run.start..run.end]
  prove amount_in(whole) >= amount_in(whole[span.start - run.start..span.end - run.start])
}
