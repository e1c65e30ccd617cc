// Allots columns to the moments, and splits them into panels. It knows nothing about characters.
import ./content { Content, Interval, Label, is_on_show }
import ./scale { Positive, Scale }

// One column shows the moment's changes, and one shows the values that they led to.
pub const narrowest = 2

// A gap gets two extra columns, so that its mark is clear of the labels and the values.
const gap_margin = 2

// An interval that would take more than `idle_width` columns is compressed.
pub data Page { width: Int, idle_width: Positive } where width >= narrowest + gap_margin

// A run of intervals, from the one at index `first`. Its nth interval takes the columns from
// `edges[n]` up to `edges[n + 1]`, and that interval's moment is drawn in the first of them.
pub data Panel { first: Size, edges: List<Int> }

pub fn lay_out(content: Content, scale: Scale, page: Page) -> List<Panel> {
  require labels_can_fit(content.intervals, page)

  spec intervals = content.intervals

  // Each interval is in exactly one panel, and the panels are in order.
  claim ends_at(result) == intervals.size
  claim every p, panel in result { panel.first == ends_at(result[..p]) }
  claim every index in 0..intervals.size {
    any panel in result { panel.first <= index < panel.end() }
  }

  claim every p, panel in result {
    every earlier in result[..p] { earlier.end() <= panel.first }
  }

  claim every panel in result { is_in_order(panel, page) and has_room(panel, intervals) }
  claim every panel in result { compresses_idle_time(panel, intervals, scale, page) }
  claim every panel in result { stops_at_open_end(panel, intervals) }
  claim terminates

  var panels = List<Panel>(), next = 0
  while next < content.intervals.size {
    decreases content.intervals.size - next

    panel = fill_panel(content, next, content.intervals.size, scale, page)
    next += panel.edges.size - 1
    panels.push(panel)
  }

  panels
}

// Takes as many of the intervals from `first` up to `end` as fit. One that's open-ended is the
// last.
pub fn fill_panel(content: Content, first: Size, end: Size, scale: Scale, page: Page) -> Panel {
  proved require first < end <= content.intervals.size and labels_can_fit(content.intervals, page)

  spec intervals = content.intervals

  claim result.first == first and first + result.edges.size - 1 <= end
  claim is_in_order(result, page)
  claim has_room(result, intervals)
  claim compresses_idle_time(result, intervals, scale, page)
  claim stops_at_open_end(result, intervals)

  // `overhang` is how far the labels so far run past the last edge.
  var edges: List<Int> = [0], right_edge = 0, overhang: Int = content.repeated_rooms[first]
  for index in first..end {
    invariant every edge in edges { edge <= edges[index - first] }
    invariant replaced_labels_fit(intervals, first, edges)
    invariant index == first or every label: Label {
      if is_on_show(label, intervals, index - 1) {
        fits(label, first, edges[..index - first], right_edge)
      }
    }

    invariant every label: Label {
      if is_on_show(label, intervals, index) and label.since < index {
        fits(label, first, edges, edges[index - first] + overhang)
      }
    }

    invariant overhang <= 0 or any label: Label {
      is_on_show(label, intervals, index)
        and not fits(label, first, edges, edges[index - first] + overhang - 1)
    }

    invariant compresses_idle_time(Panel { first, edges }, intervals, scale, page)

    // The latest interval has a fair width whether it turns out to end the panel or not.
    invariant index == first
      or is_fair_width(right_edge - edges[index - first - 1], intervals, index - 1, scale, page)

    interval = content.intervals[index]
    start = edges[index - first]
    overhang = max(overhang, content.new_rooms[index])

    // A label only widens the last interval that it's in, and so breaks the scale in one place.
    var needed = max(narrowest, interval.time_room)
    for done, label in interval.ending {
      invariant every seen in interval.ending[..done] { fits(seen, first, edges, start + needed) }
      invariant max(narrowest, interval.time_room) <= needed
      invariant needed <= max(max(narrowest, interval.time_room), overhang)

      if label.since < first and not label.repeats { continue }
      needed = max(needed, label.room - (start - edges[max(label.since - first, 0)]))
    }

    width = interval_width(interval.span.true_width(scale), needed, page)
    width_if_last = max(width, overhang)
    if width_if_last > page.width - start { break }
    edges.push(start + width)
    right_edge = start + width_if_last
    overhang = width_if_last - width
    if interval.span.end is none { break }
  }

  edges[edges.size - 1] = right_edge
  Panel { first, edges }
}

fn interval_width(true_width: i128?, needed: Int, page: Page) -> Int {
  wanted = true_width else return needed
  is_idle = wanted > page.idle_width or wanted > page.width
  limit = if is_idle { needed + gap_margin } else { page.width }
  Int(max(needed, min(wanted, min(limit, page.width))))
}

pub fn labels_can_fit(intervals: [Interval], page: Page) -> Bool {
  intervals.all(interval => {
    interval.time_room <= page.width and interval.ending.all(label => label.room <= page.width)
  })
}

// The index of the first interval that comes after these panels.
spec fn ends_at(panels: [Panel]) -> Int {
  last = panels.last() else return 0
  last.end()
}

pub spec fn Panel.end(self) -> Int { @first + @edges.size - 1 }

// The panel has at least one moment. Each is to the right of the one before, with a column to spare
// between them, and the last ends inside the page.
pub spec fn is_in_order(panel: Panel, page: Page) -> Bool {
  panel.edges.size >= 2
    and panel.edges[0] == 0
    and panel.edges[panel.edges.size - 1] <= page.width
    and every n in 1..panel.edges.size { panel.edges[n] >= panel.edges[n - 1] + 2 }
}

// Only a panel's last interval can be open-ended.
pub spec fn stops_at_open_end(panel: Panel, intervals: [Interval]) -> Bool {
  every index, interval in intervals {
    if panel.first <= index < panel.end() - 1 { interval.span.end is not none }
  }
}

pub spec fn compresses_idle_time(
  panel: Panel,
  intervals: [Interval],
  scale: Scale,
  page: Page,
) -> Bool {
  panel.first + panel.edges.size - 1 <= intervals.size and every n in 1..panel.edges.size {
    is_fair_width(panel.edges[n] - panel.edges[n - 1], intervals, panel.first + n - 1, scale, page)
  }
}

// An idle interval takes at most two columns more than its widest label, but is never cut to fewer
// than four. No other interval is cut at all.
pub spec fn is_fair_width(
  width: Int,
  intervals: [Interval],
  index: Int,
  scale: Scale,
  page: Page,
) -> Bool {
  true_width = intervals.get(index)?.span.exact_width(scale) else return true
  if true_width > page.idle_width or true_width > page.width {
    min(true_width, 4) <= width and calls_for(width - 2, intervals, index)
  } else {
    width >= true_width
  }
}

// Any interval takes this much room, or else this one's time does, or a label that's on show in it.
pub spec fn calls_for(room: Int, intervals: [Interval], index: Int) -> Bool {
  room <= 2
    or (intervals.get(index) is some(interval) and room <= interval.time_room)
    or any label: Label { is_on_show(label, intervals, index) and room <= label.room }
}

// Each label fits before it's replaced, and before the panel ends.
spec fn has_room(panel: Panel, intervals: [Interval]) -> Bool {
  count = panel.edges.size - 1
  count >= 1
    and panel.first + count <= intervals.size
    and replaced_labels_fit(intervals, panel.first, panel.edges)
    and every label: Label {
      if is_on_show(label, intervals, panel.first + count - 1) {
        fits(label, panel.first, panel.edges[..count], panel.edges[count])
      }
    }
}

spec fn replaced_labels_fit(intervals: [Interval], first: Size, edges: [Int]) -> Bool {
  first + edges.size - 1 <= intervals.size and every n in 1..edges.size {
    edges[n - 1] + intervals[first + n - 1].time_room <= edges[n]
      and every label in intervals[first + n - 1].ending {
        fits(label, first, edges[..n], edges[n])
      }
  }
}

// The label is written at one of the `starts`, and is over by the column `end`.
spec fn fits(label: Label, first: Size, starts: [Int], end: Int) -> Bool {
  if label.since < first and not label.repeats { return true }
  written = max(label.since - first, 0)
  written < starts.size and starts[written] + label.room <= end
}
