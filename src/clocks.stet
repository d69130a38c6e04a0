// Either every time has a UTC offset, in the file and the options, or none does. Otherwise they
// couldn't be compared.
import ./readings { Reading }
import ./schedule { Schedule }
import ./times { Time }

pub data MixedClocks { one: Time, other: Time }

pub MixedClocks is Shown {
  fn text(self) -> Text {
    "{@one} and {@other} can't be compared: give every time a UTC offset, or none"
  }
}

pub fn check_clocks(readings: [Reading], schedule: Schedule, since: Time?) {
  claim succeeds == is_on_one_clock(readings, schedule, since)

  // A period's two ends are on one clock, or `Period.read` would have refused it.
  periods = schedule.products.filter_map(product => product.period)
  reference = periods[0].first
  for period in periods { check_same_clock(period.first, reference) }
  for change in schedule.changes { check_same_clock(change.time, reference) }
  for reading in readings { check_same_clock(reading.time, reference) }
  if since is some(start) { check_same_clock(start, reference) }
}

fn check_same_clock(one: Time, other: Time) {
  if one.has_offset != other.has_offset { fail MixedClocks { one, other } }
}

pub spec fn is_on_one_clock(readings: [Reading], schedule: Schedule, since: Time?) -> Bool {
  any has_offset: Bool {
    (every product in schedule.products {
      if product.period is some(period) { period.first.has_offset == has_offset }
    })
      and (every change in schedule.changes { change.time.has_offset == has_offset })
      and (if since is some(start) { start.has_offset == has_offset })
      and every reading in readings { reading.time.has_offset == has_offset }
  }
}
