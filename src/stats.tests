test "Python gives each group's mean and sample deviation" {
  groups: List<List<F64>> = [[2.0, 4.0, 6.0], [7.5], [-1.0, -1.0]]
  expect Stats.means(groups) == [4.0, 7.5, -1.0]
  expect Stats.deviations(groups) == [some(2.0), none, some(0.0)]
}

test "a rate weighs each count by how much was inspected" {
  tallies: List<Tally> = [Tally { count: 1.0, units: 10.0 }, Tally { count: 1.0, units: 190.0 }]
  expect Stats.rates([tallies], 100.0) == [1.0]
}

test "what's equal on paper comes out equal" {
  expect mean([0.1, 0.2]) == 0.15
  expect Stats.rates([[Tally { count: 7.0, units: 0.07 }]], 1.0) == [100.0]
  expect Stats.rates([[Tally { count: 1.0, units: 49.0 }]], 49.0) == [1.0]
}

test "a small spread isn't lost in large values" {
  expect Stats.deviations([[1_000_000_000.1, 1_000_000_000.2, 1_000_000_000.3]]) == [some(0.1)]
}
