import ./scale { Span }

const every_fit: List<Slot> = [
  Slot { time: 100, start: 0, end: 5, fit: :to_scale },
  Slot { time: 105, start: 5, end: 9, fit: :widened },
  Slot { time: 106, start: 9, end: 15, fit: :compressed },
  Slot { time: 900, start: 15, end: 19, fit: :open_ended },
]

expect draw_times(every_fit, origin: 0) == "100  105 106   900"
expect draw_times(every_fit, origin: 105) == "-5   0   1     795"
expect draw_line(every_fit, :unicode).text == "┬────┬···┬───≈─┬"
expect draw_line(every_fit, :ascii).text == "+----+...+---~-+"

// The narrowest gap has four columns, with some ruler on each side of its mark.
expect draw_line([Slot { time: 0, start: 0, end: 4, fit: :compressed }], :unicode).text == "┬─≈─"

expect time_room(Int.min_value(), origin: Int.max_value()) == 22

test "a slot's fit follows from its width" {
  intervals = [(0, 4), (4, 8), (8, 12)].map(((start, end)) => {
    Interval { span: Span { start: u64(start), end: u64(end) } }
  })

  panel = Panel { first: 1, edges: [0, 3, 8] }
  expect slots(panel, [10, 14, 18], intervals, Scale { columns: 1, time: 1 }) == [
    Slot { time: 14, start: 0, end: 3, fit: :compressed },
    Slot { time: 18, start: 3, end: 8, fit: :widened },
  ]
}
