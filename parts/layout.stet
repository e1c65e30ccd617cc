// Allots columns to the moments, and splits them into panels. It knows nothing about characters.
import ./scale { Positive, Scale, Span }

// One column shows the moment's changes, and one shows the values that they led to.
pub const narrowest = 2

// Text that's on show during an interval. It's written at the start of the interval `since`, or of
// the panel if that's later, and takes `room` columns. If it `ends`, the next moment replaces it.
pub data Label { since: Size, room: Size, ends: Bool }

pub data Interval { span: Span, labels: List<Label> }

// An interval that would take more than `idle_width` columns is compressed.
pub data Page { width: Int, idle_width: Positive } where width >= narrowest

// A run of intervals, from the one at index `first`. Its nth interval takes the columns from
// `edges[n]` up to `edges[n + 1]`, and that interval's moment is drawn in the first of them.
pub data Panel { first: Size, edges: List<Int> }

pub fn lay_out(intervals: [Interval], scale: Scale, page: Page) -> List<Panel> {
  require labels_can_fit(intervals, page)

  var panels = List<Panel>(), next = 0
  while next < intervals.size {
    panel = fill_panel(intervals, next, scale, page)
    next += panel.edges.size - 1
    panels.push(panel)
  }

  panels
}

// Takes as many intervals as fit, starting from `first`.
fn fill_panel(intervals: [Interval], first: Size, scale: Scale, page: Page) -> Panel {
  var edges: List<Int> = [0], right_edge = 0
  for index in first..intervals.size {
    interval = intervals[index]
    start = edges[index - first]

    // A label only widens the last interval that it's in, and so breaks the scale in one place.
    var needed = narrowest, needed_if_last = narrowest
    for label in interval.labels {
      overhang = label.room - (start - edges[max(label.since - first, 0)])
      needed_if_last = max(needed_if_last, overhang)
      if label.ends { needed = max(needed, overhang) }
    }

    width = interval_width(interval.span.true_width(scale), needed, page)
    width_if_last = max(width, needed_if_last)
    if width_if_last > page.width - start { break }
    edges.push(start + width)
    right_edge = start + width_if_last
  }

  edges[edges.size - 1] = right_edge
  Panel { first, edges }
}

fn interval_width(true_width: i128?, needed: Int, page: Page) -> Int {
  wanted = true_width else return needed

  // A gap gets two extra columns, so that its mark is clear of the labels.
  limit = if wanted > page.idle_width or wanted > page.width { needed + 2 } else { page.width }
  Int(max(needed, min(wanted, min(limit, page.width))))
}

fn labels_can_fit(intervals: [Interval], page: Page) -> Bool {
  every index, interval in intervals {
    interval.labels.all(label => label.since <= index and label.room <= page.width)
  }
}
