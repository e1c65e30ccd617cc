test "a picture of up to 10,000 intervals is taken whole" {
  size = each(1, 10_000)
  expect runs(List.filled(size, 7)) == [Run { first: 0, weights: List.filled(size, 1) }]
}

type Kind = Int where 0 <= it < 20

fn check_sample(kinds: [Int]) {
  var weights = List.filled(20, 0), size = 0
  for run in runs(kinds) {
    size += run.weights.size
    for n, weight in run.weights { weights[kinds[run.first + n]] += weight }
  }

  expect size < 10_000
  for kind, weight in weights {
    exact = weight_unit * kinds.count(other => other == kind)
    expect exact * 99 <= weight * 100 and weight <= exact
  }
}

test "a long picture's sample is smaller, and gives each kind its share of the weight" (
  cycle: [Kind; 7],
  rare: List<(u16, Kind)>,
  extra: u8,
) {
  var kinds: List<Int> = List.filled_by(10_001 + Int(extra), n => cycle[n % 7])
  for (place, kind) in rare { kinds[Int(place) % kinds.size] = kind }
  check_sample(kinds)
}

test "rare kinds get their share of the weight even if their runs overlap" {
  var kinds = List.filled(10_001, 0)
  for n, place in [10, 22, 8, 1, 3, 4, 0, 9, 11, 5, 7, 6] { kinds[place] = n + 1 }
  check_sample(kinds)
}
