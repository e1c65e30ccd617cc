import ./scale { Span }
import ../tests/support/samples { one_to_one }

const page = Page { width: 20, idle_width: 10 }

fn intervals_at(times: [u64]) -> List<Interval> {
  List.filled_by(times.size, i => {
    Interval { span: Span { start: times[i], end: times.get(i + 1) } }
  })
}

fn add_label(edit intervals: List<Interval>, first: Size, last: Size, room: Size) {
  intervals[last].ending.push(Label { since: first, room })
}

expect lay_out(Content([]), one_to_one, page).is_empty()

test "intervals are to scale, unless they're too brief or too long" {
  panels = lay_out(Content(intervals_at([0, 10, 11, 22])), one_to_one, page)
  expect panels == [Panel { first: 0, edges: [0, 10, 12, 16, 18] }]
}

test "a panel takes an interval that fits exactly, and no more" {
  expect lay_out(Content(intervals_at([0, 10, 18])), one_to_one, page)
    == [Panel { first: 0, edges: [0, 10, 18, 20] }]
  expect lay_out(Content(intervals_at([0, 10, 19])), one_to_one, page)
    == [Panel { first: 0, edges: [0, 10, 19] }, Panel { first: 2, edges: [0, 2] }]
}

test "a label widens only the last interval that it's in" {
  var intervals = intervals_at([0, 3, 6, 9])
  add_label(edit intervals, 0, 1, room: 9)
  expect lay_out(Content(intervals), one_to_one, page)
    == [Panel { first: 0, edges: [0, 3, 9, 12, 14] }]
}

test "a label that crosses into another panel has room in both" {
  var intervals = intervals_at([0, 4, 7, 17, 19])
  add_label(edit intervals, 1, 3, room: 15)
  add_label(edit intervals, 3, 3, room: 4)
  expect lay_out(Content(intervals), one_to_one, page)
    == [Panel { first: 0, edges: [0, 4, 7, 19] }, Panel { first: 3, edges: [0, 15, 17] }]
}

test "a label that doesn't repeat needs no room in the next panel" {
  var intervals = intervals_at([0, 4, 7, 17, 19])
  intervals[3].ending.push(Label { since: 1, room: 15, repeats: false })
  add_label(edit intervals, 3, 3, room: 4)
  expect lay_out(Content(intervals), one_to_one, page)
    == [Panel { first: 0, edges: [0, 4, 7, 19] }, Panel { first: 3, edges: [0, 4, 6] }]
}

test "an interval that's wider than the page is compressed, whatever counts as idle" {
  panels =
    lay_out(Content(intervals_at([0, 20, 41])), one_to_one, Page { width: 20, idle_width: 99 })
  expect panels == [Panel { first: 0, edges: [0, 20] }, Panel { first: 1, edges: [0, 4, 6] }]
}

test "an open-ended interval ends its panel" {
  var intervals = intervals_at([0, 3, 50, 54])
  intervals[1].span.end = none
  expect lay_out(Content(intervals), one_to_one, page)
    == [Panel { first: 0, edges: [0, 3, 5] }, Panel { first: 2, edges: [0, 4, 6] }]
}
