// Shares a file's readings out among the products, and analyzes each one's by themselves.
import ./analysis { Analysis, analyze }
import ./clocks { MixedClocks, check_clocks, is_on_one_clock }
import ./products { Product }
import ./readings { Dataset, Reading }
import ./samples { Sample, group }
import ./schedule { Schedule }
import ./times { Time }

pub type Outcome = judged(Analysis) | not_judged(List<Sample>)

pub data Section {
  name: Text?,
  changes: List<Time>,  // just those at whose time it's in force
  outcome: Outcome,
}

pub data RefusedBaseline { name: Text?, reason: Text }

pub RefusedBaseline is Shown {
  fn text(self) -> Text {
    if @name is some(name) { "{name}: {@reason}" } else { @reason }
  }
}

// `since` only has its clock checked. The readings from before it are judged like any others.
pub fn judge(dataset: Dataset, schedule: Schedule, since: Time?) -> List<Section> {
  // Each product has a section, in order. It's the analysis of just that product's readings, with
  // its period and all of the changes, or else it has those readings as not judged.
  claim if succeeds {
    result.size == schedule.products.size
      and every at, section in result { is_section_for(section, at, dataset, schedule) }
  }

  // Mixed clocks are refused before any baseline is. Nothing else is refused but a baseline.
  claim if not is_on_one_clock(dataset.readings, schedule, since) {
    fails MixedClocks and analyze never called
  } else {
    fails == (analyze failed _)
  }

  // Each reading and each change has its product looked up once, however many products there are.
  claim Schedule.product_at.calls.size <= dataset.readings.size + schedule.changes.size

  // This comes first, since times that can't be compared could put a sample under the wrong name.
  check_clocks(dataset.readings, schedule, since)

  changes = schedule.changes.map(change => change.time)
  own_changes = share_out_changes(changes, schedule)
  var sections = List<Section>()
  for at, readings in take share_out(dataset.readings, schedule) {
    Product { name, period } = schedule.products[at]
    outcome: Outcome = if period is some(during) {
      own = Dataset { kind: dataset.kind, readings, assumes_units: dataset.assumes_units }
      :judged(analyze(own, during, changes) catch e {
        fail RefusedBaseline { name, reason: "{e}" }
      })
    } else {
      :not_judged(group(readings))
    }

    sections.push(Section { name, changes: own_changes[at], outcome })
  }

  sections
}

spec fn is_section_for(section: Section, at: Int, dataset: Dataset, schedule: Schedule) -> Bool {
  own = readings_of(at, dataset.readings, schedule)
  changes = schedule.changes.map(change => change.time)
  0 <= at < schedule.products.size
    and section.name == schedule.products[at].name
    and section.changes == changes_of(at, changes, schedule)
    and match section.outcome {
      :not_judged(samples) =>
        schedule.products[at].period is none and identical(samples, group(own))
      :judged(analysis) => any analyze(analyzed, period, declared) returned made {
        identical(analysis, made)
          and analyzed.kind == dataset.kind
          and analyzed.assumes_units == dataset.assumes_units
          and identical(analyzed.readings, own)
          and schedule.products[at].period == period
          and declared == changes
      }
    }
}

spec fn readings_of(at: Int, readings: [Reading], schedule: Schedule) -> [Reading] {
  readings.filter(reading => schedule.product_at(reading.time.moment) == at)
}

fn share_out(readings: [Reading], schedule: Schedule) -> List<List<Reading>> {
  claim result.size == schedule.products.size
  claim every at, share in result { identical(share, readings_of(at, readings, schedule)) }

  var shares = List.filled(schedule.products.size, List<Reading>())
  for done, reading in readings {
    invariant every at, share in shares {
      identical(share, readings_of(at, readings[..done], schedule))
    }

    shares[schedule.product_at(reading.time.moment)].push(reading)
  }

  shares
}

spec fn changes_of(at: Int, changes: [Time], schedule: Schedule) -> [Time] {
  changes.filter(change => schedule.product_at(change.moment) == at)
}

fn share_out_changes(changes: [Time], schedule: Schedule) -> List<List<Time>> {
  claim result.size == schedule.products.size
  claim every at, share in result { share == changes_of(at, changes, schedule) }

  var shares = List.filled(schedule.products.size, List<Time>())
  for done, change in changes {
    invariant every at, share in shares { share == changes_of(at, changes[..done], schedule) }

    shares[schedule.product_at(change.moment)].push(change)
  }

  shares
}
