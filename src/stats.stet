// Means and deviations from Python's statistics module. stats.py answers the port.
//
// Each call takes many groups, none of them empty, and gives an answer for each.

// A count, and how much was inspected to get it.
pub data Tally { count: F64, units: F64 }

pub port Stats {
  means(groups: [List<F64>]) readonly -> List<F64>
    guarded claim result.size == groups.size

  // The sample standard deviation, which a single value doesn't have.
  deviations(groups: [List<F64>]) readonly -> List<F64?>
    guarded claim result.size == groups.size
    guarded claim every at in 0..groups.size { (result[at] is none) == (groups[at].size < 2) }

  // The mean count in every `per` units.
  rates(groups: [List<Tally>], per: F64) readonly -> List<F64>
    guarded claim result.size == groups.size
}

pub fn mean(take values: List<F64>) -> F64 {
  require not values.is_empty()

  Stats.means([values])[0]
}
