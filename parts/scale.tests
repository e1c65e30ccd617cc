const half = Scale { columns: 1, time: 2 }

expect half.fit(Span { start: 0, end: 10 }, 4) == :compressed
expect half.fit(Span { start: 0, end: 10 }, 5) == :to_scale
expect half.fit(Span { start: 0, end: 10 }, 6) == :widened
expect half.fit(Span { start: 10, end: none }, 5) == :open_ended

test "rounding doesn't add up" {
  expect half.true_width(Span { start: 0, end: 5 }) == 2
  expect half.true_width(Span { start: 5, end: 10 }) == 3
}

test "the longest span at the finest scale doesn't overflow" {
  finest = Scale { columns: Int.max_value(), time: 1 }
  expect finest.fit(Span { start: 0, end: u64.max_value() }, Int.max_value()) == :compressed
}
