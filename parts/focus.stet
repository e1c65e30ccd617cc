// Works out which stretches of time are drawn.
import ./events { Event, Events }
import ./history { Window, is_in_window }
import ./lane { Lane, any_changed_between, has_change_between }

pub type Reach = Int where it >= 0

// Only the time from this long before each event to this long after it is drawn.
pub data Focus { before: Reach, after: Reach }

// The sums may not fit in an Int until they're limited to the extent.
fn Focus.around(self, time: Int, extent: Window) -> Window {
  Window {
    start: Int(max(i128(time) - @before, extent.start)),
    end: Int(min(i128(time) + @after, extent.end)),
  }
}

// Returns the stretches to draw, in order. The `extent` is that of the unfocused picture.
pub fn windows(extent: Window, focus: Focus?, events: Events, lanes: [Lane]) -> List<Window> {
  proved require every event in events.in_order { extent.has(event.at) }
  claim result.size > 0 and are_in_order(result)
  claim every event in events.in_order { is_in_window(result, event.at) }
  claim are_drawn(result, extent, focus, events.in_order, lanes)

  asked = focus else return [extent]
  if events.in_order.is_empty() { return [extent] }

  var found = List<Window>()
  for done, event in events.in_order {
    invariant are_in_order(found)
      and are_windows_of(asked, found, events.in_order[..done], extent, lanes)

    next = asked.around(event.at, extent)

    // Two windows are only drawn apart if that leaves out a change.
    if found.last() is some(last) and not any_changed_between(lanes, last.end, next.start) {
      found[found.size - 1].end = next.end
    } else {
      found.push(next)
    }
  }

  found
}

pub fn is_last_in_window(windows: [Window], time: Int) -> Bool {
  proved require are_in_order(windows)
  claim result == ends_window(windows, time)

  windows.get(windows.partition_point(window => window.end < time))?.end == time
}

pub spec fn ends_window(windows: [Window], time: Int) -> Bool {
  any window in windows { window.end == time }
}

pub spec fn are_in_order(windows: [Window]) -> Bool {
  every j in 0..windows.size {
    every i in 0..j { windows[i].end < windows[j].start }
  }
}

pub spec fn reaches(focus: Focus, event: Event, time: Int) -> Bool {
  event.at - focus.before <= time <= event.at + focus.after
}

spec fn start_of(focus: Focus, event: Event, extent: Window) -> Int {
  max(event.at - focus.before, extent.start)
}

spec fn end_of(focus: Focus, event: Event, extent: Window) -> Int {
  min(event.at + focus.after, extent.end)
}

// With no focus or no events, the only window is the whole picture.
pub spec fn are_drawn(
  windows: [Window],
  extent: Window,
  focus: Focus?,
  events: [Event],
  lanes: [Lane],
) -> Bool {
  opaque

  if focus is some(asked) and events.size > 0 {
    are_windows_of(asked, windows, events, extent, lanes)
  } else {
    windows == [extent]
  }
}

spec fn are_windows_of(
  focus: Focus,
  windows: [Window],
  events: [Event],
  extent: Window,
  lanes: [Lane],
) -> Bool {
  // Each event's own window is inside one of them.
  covers_events = every event in events {
    any window in windows {
      window.start <= start_of(focus, event, extent) and end_of(focus, event, extent) <= window.end
    }
  }

  // Each starts where some event's does, and ends where some event's does.
  has_true_ends = every window in windows {
    (any event in events { window.start == start_of(focus, event, extent) })
      and any event in events { window.end == end_of(focus, event, extent) }
  }

  // Two are joined just if no change lies between them.
  joins_only_idle_time = every lane in lanes {
    every change in lane.history.changes {
      if is_in_window(windows, change.at) {
        any event in events { reaches(focus, event, change.at) }
      }
    }
  }

  joins_all_idle_time = every n in 1..windows.size {
    has_change_between(lanes, windows[n - 1].end, windows[n].start)
  }

  covers_events and has_true_ends and joins_only_idle_time and joins_all_idle_time
}
