import ./events { Event }
import ./track { Track }

const hundred = Window { start: 0, end: 100 }

// The windows around events at these times, for a flag that changes at each of the `changes`.
fn found(
  times: [Int],
  focus: Focus?,
  changes: [Int],
  extent: Window = hundred,
) -> List<(Int, Int)> {
  var flag = Track("flag")
  for n, time in changes {
    flag.record(time, if n % 2 == 0 { :on } else { :off })
  }

  events = Events(times.map(time => Event(time, "")))
  lanes = [Lane(Track("silent")), Lane(flag)]
  windows(extent, focus, events, lanes).map(window => (window.start, window.end))
}

const near = Focus { before: 5, after: 10 }

test "with no focus or no events, everything is drawn" {
  expect found([20, 80], none, [50]) == [(0, 100)]
  expect found([], near, [50]) == [(0, 100)]
}

test "each event has a window, which goes no further than the picture" {
  expect found([98, 2, 50], near, [30, 70]) == [(0, 12), (45, 60), (93, 100)]
}

test "windows are joined unless something changed strictly between them" {
  expect found([20, 80], near, [30, 75]) == [(15, 90)]
  expect found([20, 80], near, [each(31, 74)]) == [(15, 30), (75, 90)]
  expect found([20, 20, 22, 37], near, [17, 31, 32]) == [(15, 47)]
}

test "the longest focus doesn't overflow at either end of time" {
  (first, last) = (Int.min_value(), Int.max_value())
  all_time = Window { start: first, end: last }
  longest = Focus { before: last, after: last }
  expect found([first, last], longest, [-1, 0], all_time) == [(first, last)]
  expect found([first], longest, [], all_time) == [(first, -1)]
}

expect Reach.of(-1) is none and Reach.of(0) == 0
