// Gives each moment a slot in a panel, from the columns that the layout allots to its interval.
part slots_lemmas

import ./content { Content, Interval }
import ./focus { ends_window }
import ./history { Window, is_in_window }
import ./layout { Page, calls_for }
import ./rooms { has_spans_of }
import ./ruler { Slot, is_panel }
import ./scale { Scale }
import ./times { is_rising }

pub fn arrange(
  moments: [Int],
  windows: [Window],
  content: Content,
  scale: Scale,
  page: Page,
) -> List<List<Slot>> {
  proved require moments.size > 0 and is_rising(moments)
  proved require has_spans_of(content.intervals, moments, windows)
    and fills_windows(moments, windows)
  claim every slots in result { is_panel(slots, page.width) }
  claim is_in_time_order(result)
  claim every time in moments { has_slot(result, time) }
  claim every slots in result {
    every slot in slots { moments.has(slot.time) }
  }

  claim result.first()?.first()?.time == moments[0]
  claim every slots in result { is_in_one_window(slots, windows) }
  claim has_true_fits(result, windows, scale)
  claim compresses_idle_time(
    result,
    windows,
    scale,
    min(page.idle_width, page.width),
    (room, time) => {
      any i, moment in moments { moment == time and calls_for(room, content.intervals, i) }
    },
  )

  laid_out = layout.lay_out(content, scale, page)
  panels = laid_out.map(panel => ruler.slots(panel, moments, content.intervals, scale))

  // The slots have the columns of their intervals, so they fill the panel as those do.
  prove every p, slots in panels { is_panel(slots, page.width) } by {
    slots_fill_panel(slots, laid_out[p], moments, content.intervals, scale, page)
  }

  // A window's last interval is open-ended, and so ends its panel.
  prove every p, slots in panels { is_in_one_window(slots, windows) } by {
    panel_stays_in_window(slots, laid_out[p].first, moments, windows)
  }

  // Each moment's slot is in the panel that its interval was laid out in.
  prove every p, panel in laid_out {
    every i, time in moments {
      if panel.first <= i < panel.end() { panels[p][i - panel.first].time == time }
    }
  }

  // The next slot is that of the next moment, even across the end of a panel.
  prove every p, slots in panels {
    every n in 0..slots.size {
      time_after(panels, windows, p, n)
        == if ends_window(windows, slots[n].time) {
          none
        } else {
          moments.get(laid_out[p].first + n + 1)
        }
    }
  }

  panels
}

pub spec fn has_slot(panels: [List<Slot>], time: Int) -> Bool {
  any slots in panels {
    any slot in slots { slot.time == time }
  }
}

// An earlier moment is further left, or in an earlier panel. So no time has two slots.
pub spec fn is_in_time_order(panels: [List<Slot>]) -> Bool {
  every p, slots in panels {
    every n, slot in slots {
      (every left in slots[..n] { left.time < slot.time }) and every above in panels[..p] {
        every earlier in above { earlier.time < slot.time }
      }
    }
  }
}

pub spec fn is_in_one_window(slots: [Slot], windows: [Window]) -> Bool {
  any window in windows {
    every slot in slots { window.start <= slot.time <= window.end }
  }
}

// Each moment is in a window, and each window ends at a moment.
pub spec fn fills_windows(moments: [Int], windows: [Window]) -> Bool {
  (every time in moments { is_in_window(windows, time) })
    and every window in windows { moments.has(window.end) }
}

// The time of the slot that follows a panel's nth in its window, whether in that panel or the next.
pub spec fn time_after(panels: [List<Slot>], windows: [Window], p: Int, n: Int) -> Int? {
  slots = try panels.get(p)
  if ends_window(windows, (try slots.get(n)).time) { return none }
  next = slots.get(n + 1) else return (try (try panels.get(p + 1)).first()).time
  next.time
}

// Each slot's fit says how its width compares with the time up to the next slot. Only a window's
// last is open-ended.
pub spec fn has_true_fits(panels: [List<Slot>], windows: [Window], scale: Scale) -> Bool {
  every p, slots in panels {
    every n, slot in slots {
      if time_after(panels, windows, p, n) is some(next) {
        slot.fit.is_true(scale, next - slot.time, slot.end - slot.start)
      } else {
        slot.fit == :open_ended
      }
    }
  }
}

// A slot is idle if it would take more than `idle_width` columns, and then it's at most two columns
// wider than some room that `needs_room(room, time)` allows. No other slot is compressed.
pub spec fn compresses_idle_time(
  panels: [List<Slot>],
  windows: [Window],
  scale: Scale,
  idle_width: Int,
  needs_room: fn(Int, Int) -> Bool,
) -> Bool {
  zero = panels.first()?.first()?.time else return false
  every p, slots in panels {
    every n, slot in slots {
      if time_after(panels, windows, p, n) is some(next) {
        width = slot.end - slot.start
        true_width = scale.columns_between(slot.time - zero, next - zero)
        (slot.fit == :compressed) == (width < true_width)
          and if true_width > idle_width {
            needs_room(width - 2, slot.time)
          } else {
            width >= true_width
          }
      }
    }
  }
}
