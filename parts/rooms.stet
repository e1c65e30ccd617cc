// Lists the texts that need room from each moment to the next: times, labels and events' marks.
import ./content { Content, Interval, Label }
import ./events { Event, Events, numbers_of }
import ./focus { ends_window }
import ./history { Window, value_at }
import ./lane { Lane }
import ./layout { calls_for }
import ./ruler
import ./scale { Span }
import ./times { is_rising }
import ./trace { Pen }

// What the texts come from, and what decides how wide they are.
pub data Texts { lanes: [Lane], events: read Events, pen: Pen, origin: Int }

pub fn content_of(moments: [Int], windows: [Window], texts: Texts) -> Content {
  proved require is_rising(moments) and focus.are_in_order(windows)
  claim has_spans_of(result.intervals, moments, windows)

  // The layout is never asked for room that no text needs.
  claim every index, time in moments {
    every room: Int {
      if calls_for(room, result.intervals, index) { texts.need_room(room, time) }
    }
  }

  Content(intervals_between(moments, windows, texts))
}

fn intervals_between(moments: [Int], windows: [Window], texts: Texts) -> List<Interval> {
  proved require is_rising(moments) and focus.are_in_order(windows)
  claim has_spans_of(result, moments, windows)
  claim asks_only_for_texts(result, moments, texts)

  var intervals = List.filled_by(moments.size, index => {
    is_last = focus.is_last_in_window(windows, moments[index])
    end = if is_last { none } else { elapsed(moments[0], moments[index + 1]) }
    span = Span { start: elapsed(moments[0], moments[index]), end }
    Interval { span, time_room: ruler.time_room(moments[index], texts.origin) }
  })

  for lane in texts.lanes {
    invariant asks_only_for_texts(intervals, moments, texts)

    changes = lane.history.changes
    var next: Size = 0
    for n, change in changes {
      invariant asks_only_for_texts(intervals, moments, texts)

      if change.value is not :state(_) { continue }
      showing = Showing { start: change.at, end: changes.get(n + 1)?.at, repeats: true }

      // The state is the track's value for all that time.
      prove every time in moments {
        if showing.has(time) { value_at(changes, time) == change.value }
      }

      next = place(edit intervals, moments, showing, next, () => texts.pen.label_room(change.value))
    }
  }

  events = texts.events
  var next: Size = 0
  for n, event in events.in_order {
    showing = Showing { start: event.at, end: events.in_order.get(n + 1)?.at, repeats: false }

    // The mark is the latest for all that time.
    prove every time in moments {
      if showing.has(time) {
        is_mark_room(numbers_of(events.in_order, event.at).size + 2, time, events.in_order)
      }
    }

    next = place(edit intervals, moments, showing, next, () => events.mark_room(event.at))
  }

  intervals
}

// A label or a mark can run past other moments, up to the time of the next one in its row, if any.
data Showing { start: Int, end: Int?, repeats: Bool }

// Lists a label or a mark in the last interval that it's in, and returns the index after that. The
// next one in the row often begins there, so that's a good `guess` for it.
fn place(
  edit intervals: List<Interval>,
  moments: [Int],
  showing: Showing,
  guess: Size,
  measure: fn() -> Size?,
) -> Size {
  since = index_from(moments, showing.start, guess)
  until = index_from(moments, showing.end, guess: since + 1)

  // Measuring takes time, so it's skipped for a text that isn't drawn.
  if since == until { return until }
  room = measure() else panic("a state has a label, and an event has a mark")
  intervals[until - 1].ending.push(Label { since, room, repeats: showing.repeats })
  until
}

// The index of the first moment from this time on, or their number if there's no time. A right
// guess saves the search.
fn index_from(moments: [Int], start: Int?, guess: Int) -> Size {
  limit = start else return moments.size
  if moments.get(guess) == limit { guess } else { moments.partition_point(time => time < limit) }
}

fn elapsed(start: Int, time: Int) -> u64 { u64(i128(time) - start) }

spec fn Showing.has(self, time: Int) -> Bool {
  @start <= time and if @end is some(end) { time < end }
}

// Each interval runs from its moment to the next, unless its window ends there.
pub spec fn has_spans_of(intervals: [Interval], moments: [Int], windows: [Window]) -> Bool {
  intervals.size == moments.size and every i, interval in intervals {
    interval.span.start == moments[i] - moments[0]
      and (interval.span.end is none) == ends_window(windows, moments[i])
      and if interval.span.end is some(end) {
        i + 1 < moments.size and end == moments[i + 1] - moments[0]
      }
  }
}

// The time, the latest event's mark, or the label of a track's value at that time, takes at least
// this many columns.
pub spec fn Texts.need_room(self, room: Int, time: Int) -> Bool {
  room <= signed_decimal(time - @origin).size + 1
    or is_mark_room(room, time, @events.in_order)
    or any lane in @lanes {
      @pen.label_room(value_at(lane.history.changes, time)) is some(needed) and room <= needed
    }
}

spec fn is_mark_room(room: Int, time: Int, events: [Event]) -> Bool {
  any n, event in events {
    event.at <= time
      and (n + 1 == events.size or time < events[n + 1].at)
      and room <= numbers_of(events, event.at).size + 2
  }
}

spec fn asks_only_for_texts(intervals: [Interval], moments: [Int], texts: Texts) -> Bool {
  intervals.size == moments.size and every last, interval in intervals {
    texts.need_room(interval.time_room, moments[last]) and every label in interval.ending {
      every i in label.since..=last { texts.need_room(label.room, moments[i]) }
    }
  }
}
