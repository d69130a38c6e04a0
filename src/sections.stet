// Shares a file's readings out among the products, and analyzes each one's by themselves.
import ./analysis { Analysis, analyze }
import ./clocks { MixedClocks, check_clocks, is_on_one_clock }
import ./products { Product }
import ./readings { Dataset }
import ./samples { Sample, group }
import ./schedule { Schedule }
import ./times { Time }

pub type Outcome = judged(Analysis) | not_judged(List<Sample>)

pub data Section {
  name: Text?,
  changes: List<Time>,  // just those at whose time it's in force
  outcome: Outcome,
}

pub data RefusedBaseline { name: Text?, reason: Text }

pub RefusedBaseline is Shown {
  fn text(self) -> Text {
    if @name is some(name) { "{name}: {@reason}" } else { @reason }
  }
}

// `since` only has its clock checked. The readings from before it are judged like any others.
pub fn judge(dataset: Dataset, schedule: Schedule, since: Time?) -> List<Section> {
  // Each product has a section, in order. It's the analysis of just that product's readings, with
  // its period and all of the changes, or else it has those readings as not judged.
  claim if succeeds {
    result.size == schedule.products.size
      and every at, section in result { is_section_for(section, at, dataset, schedule) }
  }

  // Mixed clocks are refused before any baseline is. Nothing else is refused but a baseline.
  claim if not is_on_one_clock(dataset.readings, schedule, since) {
    fails MixedClocks and analyze never called
  } else {
    fails == (analyze failed _)
  }

  // Each reading and each change has its product looked up once, however many products there are.
  claim Schedule.product_at.calls.size <= dataset.readings.size + schedule.changes.size

  // This comes first, since times that can't be compared could put a sample under the wrong name.
  check_clocks(dataset.readings, schedule, since)

  changes = schedule.changes.map(change => change.time)
  own_changes = share_out(changes, change => change.moment, schedule)
  var sections = List<Section>()
  for at, readings in take share_out(dataset.readings, reading => reading.time.moment, schedule) {
    Product { name, period } = schedule.products[at]
    outcome: Outcome = if period is some(during) {
      own = Dataset { kind: dataset.kind, readings }
      :judged(analyze(own, during, changes) catch e {
        fail RefusedBaseline { name, reason: "{e}" }
      })
    } else {
      :not_judged(group(readings))
    }

    sections.push(Section { name, changes: own_changes[at], outcome })
  }

  sections
}

// Gives each item to the product that's in force at its moment.
fn share_out<T: Copy>(items: [T], moment_of: fn(T) -> Moment, schedule: Schedule) -> List<List<T>> {
  claim result.size == schedule.products.size
  claim every at, share in result { identical(share, share_of(at, items, moment_of, schedule)) }

  var shares = List.filled(schedule.products.size, List<T>())
  for done, item in items {
    invariant every at, share in shares {
      identical(share, share_of(at, items[..done], moment_of, schedule))
    }

    shares[schedule.product_at(moment_of(item))].push(item)
  }

  shares
}

spec fn share_of<T: Exact>(
  at: Int,
  items: [T],
  moment_of: fn(T) -> Moment,
  schedule: Schedule,
) -> [T] {
  items.filter(item => schedule.product_at(moment_of(item)) == at)
}

spec fn is_section_for(section: Section, at: Int, dataset: Dataset, schedule: Schedule) -> Bool {
  own = share_of(at, dataset.readings, reading => reading.time.moment, schedule)
  changes = schedule.changes.map(change => change.time)
  0 <= at < schedule.products.size
    and section.name == schedule.products[at].name
    and section.changes == share_of(at, changes, change => change.moment, schedule)
    and match section.outcome {
      :not_judged(samples) =>
        schedule.products[at].period is none and identical(samples, group(own))
      :judged(analysis) => any analyze(analyzed, period, declared) returned made {
        identical(analysis, made)
          and analyzed.kind == dataset.kind
          and identical(analyzed.readings, own)
          and schedule.products[at].period == period
          and declared == changes
      }
    }
}
