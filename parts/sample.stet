// Picks some of a long picture's intervals to stand for them all.
import random

// A picture with no more intervals than this is taken whole.
const most_taken_whole = 10_000

// A run is several panels long, since a label's room depends on the intervals around it. With one
// more run for each of the 20 kinds, a sample is still smaller than what's taken whole.
const run_count = 100
const run_size = 80

// Weights are multiplied by this, so that rounding hardly matters, even to an interval that's in
// every run.
const weight_unit = 1_000_000

// The intervals from the one at index `first`, with a weight for each. That's in proportion to how
// many of the picture's intervals it stands for.
pub data Run { first: Size, weights: List<Int> }

// Each interval has a kind. A kind has the same share of the weight as it has of the picture,
// however rare it is, since on a wide page a single gap can outweigh all the others.
pub fn runs(kinds: [Int]) -> List<Run> {
  claim every run in result { run.first + run.weights.size <= kinds.size }

  if kinds.size <= most_taken_whole {
    return [Run { first: 0, weights: List.filled(kinds.size, 1) }]
  }

  groups = List.filled_by(kinds.size, index => index).group_by(index => kinds[index])

  // Runs at regular steps could fall in with a pattern in the picture, so each is somewhere in its
  // own part of the group. The seed is fixed, to give the same picture each time.
  var rng = random.new(0), firsts = List<Size>()
  for _, members in groups {
    parts = (run_count * members.size).ceil_div(kinds.size)
    for part in 0..parts {
      firsts.push(members[(part * members.size + rng.below(members.size)) / parts])
    }
  }

  var taken = Map<Int, Int>()
  for first in firsts {
    for kind in kinds[first..].first_items(run_size) { taken.increment(kind) }
  }

  firsts.map(first => {
    weights = kinds[first..].first_items(run_size)
      .map(kind => weight_unit * groups[kind].size / taken[kind])
    Run { first, weights }
  })
}
