// Finds the pairs that keep coming back among the values that a track took at one time.
import ./track { Value }

// A pair is given once, with a count, if it comes at least this many times in a row.
const fewest_pairs = 10

// What a note says between one arrow and the next.
pub type Item = single(read Value) | pairs(read Value, read Value, Size)

pub fn items(values: [Value]) -> List<Item> {
  // No value is lost, made up or moved.
  claim result.flat_map(item => item.values()) == values

  var found = List<Item>(), next = 0
  while next < values.size {
    invariant found.flat_map(item => item.values()) == values[..next]

    count = leading_pairs(values[next..])
    if count >= fewest_pairs {
      found.push(:pairs(values[next], values[next + 1], count))
      next += 2 * count
    } else {
      found.push(:single(values[next]))
      next += 1
    }
  }

  found
}

// How many times in a row the first two values come.
fn leading_pairs(values: [Value]) -> Size {
  var end = min(2, values.size)
  while end < values.size and values[end] == values[end % 2] { end += 1 }
  end / 2
}

spec fn Item.values(self) -> [Value] {
  match self {
    :single(value) => [value]
    :pairs(first, second, count) =>
      range_list(0, 2 * count).map(n => if n % 2 == 0 { first } else { second })
  }
}
