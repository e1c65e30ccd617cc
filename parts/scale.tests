const half = Scale { columns: 1, time: 2 }

expect Span { start: 0, end: 10 }.fit(half, 4) == :compressed
expect Span { start: 0, end: 10 }.fit(half, 5) == :to_scale
expect Span { start: 0, end: 10 }.fit(half, 6) == :widened
expect Span { start: 10, end: none }.fit(half, 5) == :open_ended

test "rounding doesn't add up" {
  expect Span { start: 0, end: 5 }.true_width(half) == 2
  expect Span { start: 5, end: 10 }.true_width(half) == 3
}

test "the longest span at the finest scale doesn't overflow" {
  finest = Scale { columns: Int.max_value(), time: 1 }
  expect Span { start: 0, end: u64.max_value() }.fit(finest, Int.max_value()) == :compressed
}
