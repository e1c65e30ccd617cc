// Allots columns to the moments, and splits them into panels. It knows nothing about characters.
import ./content { Content, Interval, Label, is_on_show }
import ./scale { Positive, Scale }

// One column shows the moment's changes, and one shows the values that they led to.
pub const narrowest = 2

// A gap gets two extra columns, so that its mark is clear of the labels and the values.
const gap_margin = 2

// An interval that would take more than `idle_width` columns is compressed.
pub data Page { width: Int, idle_width: Positive } where width >= narrowest + gap_margin

// A run of intervals, from the one at index `first`. Its nth interval takes the columns from
// `edges[n]` up to `edges[n + 1]`, and that interval's moment is drawn in the first of them.
pub data Panel { first: Size, edges: List<Int> }

pub fn lay_out(content: Content, scale: Scale, page: Page) -> List<Panel> {
  require texts_can_fit(content.intervals, page)

  spec intervals = content.intervals

  // Each interval is in exactly one panel, and the panels are in order.
  claim ends_at(result) == intervals.size
  claim every p, panel in result { panel.first == ends_at(result[..p]) }
  claim every index in 0..intervals.size {
    any panel in result { panel.first <= index < panel.end() }
  }

  claim every p, panel in result {
    every earlier in result[..p] { earlier.end() <= panel.first }
  }

  claim every panel in result { is_in_order(panel, page) and has_room(panel, intervals) }
  claim every panel in result { has_fair_widths(panel, intervals, scale, page) }
  claim every panel in result { stops_at_open_end(panel, intervals) }
  claim terminates

  var panels = List<Panel>(), next = 0
  while next < content.intervals.size {
    decreases content.intervals.size - next

    panel = fill_panel(content, next, content.intervals.size, scale, page)
    next += panel.edges.size - 1
    panels.push(panel)
  }

  panels
}

// Takes as many of the intervals from `first` up to `end` as fit. One that's open-ended is the
// last.
pub fn fill_panel(content: Content, first: Size, end: Size, scale: Scale, page: Page) -> Panel {
  proved require first < end <= content.intervals.size and texts_can_fit(content.intervals, page)

  spec intervals = content.intervals

  claim result.first == first and first + result.edges.size - 1 <= end
  claim is_in_order(result, page)
  claim has_room(result, intervals)
  claim has_fair_widths(result, intervals, scale, page)
  claim stops_at_open_end(result, intervals)

  // A label can run past its interval's end, but not past its panel's. So the panel's last interval
  // is stretched to `right_edge`, which is where the intervals and the labels so far all end.
  var edges: List<Int> = [0], right_edge: Int = content.repeated_rooms[first]
  for index in first..end {
    invariant every edge in edges { edge <= edges[index - first] <= right_edge }
    invariant ended_texts_fit(intervals, first, edges)
    invariant index == first or every label: Label {
      if is_on_show(label, intervals, index - 1) {
        fits(label, first, edges[..index - first], right_edge)
      }
    }

    invariant every label: Label {
      if is_on_show(label, intervals, index) and label.since < index {
        fits(label, first, edges, right_edge)
      }
    }

    // Only a label that's still on show can put the right edge beyond the last edge.
    invariant right_edge == edges[index - first] or any label: Label {
      is_on_show(label, intervals, index) and not fits(label, first, edges, right_edge - 1)
    }

    invariant has_fair_widths(Panel { first, edges }, intervals, scale, page)

    // The latest interval has a fair width whether it turns out to end the panel or not.
    invariant index == first
      or is_fair_width(right_edge - edges[index - first - 1], intervals, index - 1, scale, page)

    interval = content.intervals[index]
    start = edges[index - first]
    width =
      interval_width(interval.span.true_width(scale), room_needed(interval, first, edges), page)

    // Any interval may turn out to be the last, so it's only taken if it would fit when stretched.
    stretched_width = max(width, max(right_edge - start, content.new_rooms[index]))
    if stretched_width > page.width - start { break }
    edges.push(start + width)
    right_edge = start + stretched_width
    if interval.span.end is none { break }
  }

  edges[edges.size - 1] = right_edge
  Panel { first, edges }
}

// The fewest columns that the interval at the last of these edges can take. It has to hold its
// time, and what's left of each label that ends in it. A label only widens the last interval that
// it's in, and so breaks the scale in one place.
fn room_needed(interval: Interval, first: Size, edges: [Int]) -> Int {
  proved require edges.size > 0

  spec least = max(narrowest, interval.time_room)
  spec last_edge = edges[edges.size - 1]

  claim result >= least
  claim every label in interval.ending { fits(label, first, edges, last_edge + result) }
  claim result == least
    or any label in interval.ending { not fits(label, first, edges, last_edge + result - 1) }

  start = edges[edges.size - 1]
  var room = max(narrowest, interval.time_room)
  for label in interval.ending {
    if label.since < first and not label.repeats { continue }
    written_at = edges[max(label.since - first, 0)]
    room = max(room, label.room - (start - written_at))
  }

  room
}

// An interval is to scale, unless that's less room than it needs, or it's idle.
fn interval_width(true_width: i128?, needed: Int, page: Page) -> Int {
  wanted = true_width else return needed
  is_idle = wanted > page.idle_width or wanted > page.width
  limit = if is_idle { needed + gap_margin } else { page.width }
  Int(max(needed, min(wanted, min(limit, page.width))))
}

// No time, label or mark is wider than the page.
pub fn texts_can_fit(intervals: [Interval], page: Page) -> Bool {
  intervals.all(interval => {
    interval.time_room <= page.width and interval.ending.all(label => label.room <= page.width)
  })
}

// The index of the first interval that comes after these panels.
spec fn ends_at(panels: [Panel]) -> Int {
  last = panels.last() else return 0
  last.end()
}

pub spec fn Panel.end(self) -> Int { @first + @edges.size - 1 }

// The panel has at least one moment. Each is to the right of the one before, with a column to spare
// between them, and the last ends inside the page.
pub spec fn is_in_order(panel: Panel, page: Page) -> Bool {
  panel.edges.size >= 2
    and panel.edges[0] == 0
    and panel.edges[panel.edges.size - 1] <= page.width
    and every n in 1..panel.edges.size { panel.edges[n] >= panel.edges[n - 1] + 2 }
}

// Only a panel's last interval can be open-ended.
pub spec fn stops_at_open_end(panel: Panel, intervals: [Interval]) -> Bool {
  every index, interval in intervals {
    if panel.first <= index < panel.end() - 1 { interval.span.end is not none }
  }
}

pub spec fn has_fair_widths(panel: Panel, intervals: [Interval], scale: Scale, page: Page) -> Bool {
  panel.first + panel.edges.size - 1 <= intervals.size and every n in 1..panel.edges.size {
    is_fair_width(panel.edges[n] - panel.edges[n - 1], intervals, panel.first + n - 1, scale, page)
  }
}

// An idle interval takes at most two columns more than its widest label, but is never compressed to
// fewer than four. No other interval is compressed at all.
pub spec fn is_fair_width(
  width: Int,
  intervals: [Interval],
  index: Int,
  scale: Scale,
  page: Page,
) -> Bool {
  true_width = intervals.get(index)?.span.exact_width(scale) else return true
  if true_width > page.idle_width or true_width > page.width {
    min(true_width, 4) <= width and calls_for(width - 2, intervals, index)
  } else {
    width >= true_width
  }
}

// Any interval takes this much room, or else this one's time does, or a label that's on show in it.
pub spec fn calls_for(room: Int, intervals: [Interval], index: Int) -> Bool {
  room <= 2
    or (intervals.get(index) is some(interval) and room <= interval.time_room)
    or any label: Label { is_on_show(label, intervals, index) and room <= label.room }
}

// Each time and label fits before it's replaced, and before the panel ends.
spec fn has_room(panel: Panel, intervals: [Interval]) -> Bool {
  count = panel.edges.size - 1
  count >= 1
    and panel.first + count <= intervals.size
    and ended_texts_fit(intervals, panel.first, panel.edges)
    and every label: Label {
      if is_on_show(label, intervals, panel.first + count - 1) {
        fits(label, panel.first, panel.edges[..count], panel.edges[count])
      }
    }
}

// Each interval between these edges has room for its time, and for the labels that end in it.
spec fn ended_texts_fit(intervals: [Interval], first: Size, edges: [Int]) -> Bool {
  first + edges.size - 1 <= intervals.size and every n in 1..edges.size {
    edges[n - 1] + intervals[first + n - 1].time_room <= edges[n]
      and every label in intervals[first + n - 1].ending {
        fits(label, first, edges[..n], edges[n])
      }
  }
}

// The label is written at one of the `starts`, and is over by the column `end`.
spec fn fits(label: Label, first: Size, starts: [Int], end: Int) -> Bool {
  if label.since < first and not label.repeats { return true }
  written = max(label.since - first, 0)
  written < starts.size and starts[written] + label.room <= end
}
