// Works out which stretches of time are drawn.
import ./events { Events }
import ./history { History, Window }

pub type Reach = Int where it >= 0

// Only the time from this long before each event to this long after it is drawn.
pub data Focus { before: Reach, after: Reach }

// The sums may not fit in an Int until they're cut to the extent.
fn Focus.around(self, time: Int, extent: Window) -> Window {
  Window {
    start: Int(max(i128(time) - @before, extent.start)),
    end: Int(min(i128(time) + @after, extent.end)),
  }
}

// Returns the stretches to draw, in order. The `extent` is that of the unfocused picture.
pub fn windows(
  extent: Window,
  focus: Focus?,
  events: Events,
  histories: [History],
) -> List<Window> {
  asked = focus else return [extent]
  if events.in_order.is_empty() { return [extent] }

  var found = List<Window>()
  for event in events.in_order {
    next = asked.around(event.at, extent)
    if found.last() is some(last) and not are_apart(last, next, histories) {
      found[found.size - 1].end = next.end
    } else {
      found.push(next)
    }
  }

  found
}

// Two windows are only drawn apart if that leaves out a change.
fn are_apart(earlier: Window, later: Window, histories: [History]) -> Bool {
  earlier.end < later.start
    and histories.any(history => not history.changes_between(earlier.end, later.start).is_empty())
}

pub fn is_last_in_window(windows: [Window], time: Int) -> Bool {
  windows.get(windows.partition_point(window => window.end < time))?.end == time
}
