// Decides where everything in a picture goes, before any of it is written.
part plan_lemmas

import ./content { Content, Interval, Label }
import ./cut
import ./events { Event, Events, numbers_of }
import ./focus { ends_window }
import ./history { History, Window, is_in_window, value_at }
import ./lane { Lane }
import ./layout { Page, calls_for }
import ./margin { Margin }
import ./options { Options }
import ./rooms { Texts, has_spans_of }
import ./ruler { Slot, is_panel }
import ./scale { Scale, Span }
import ./times
import ./trace { Pen }
import ./track { Change, Track }
import ./zoom

pub type Plan {
  pub readonly lanes: List<Lane>,
  pub readonly events: Events,
  pub readonly windows: List<Window>,
  pub readonly margin: Margin,
  pub readonly pen: Pen,
  pub readonly scale: Scale,
  // Every panel that's laid out, and those of them that are written.
  pub readonly panels: List<List<Slot>>,
  pub readonly kept: List<List<Slot>>,
}
  claim every slots in @panels { is_panel(slots, @pen.width) }
  claim is_in_time_order(@panels)
  claim every lane in @lanes {
    every change in lane.history.changes {
      has_slot(@panels, change.at) == is_in_window(@windows, change.at)
    }
  }
  claim is_in_time_order(@kept) and every slots in @kept { @panels.has(slots) }
  claim cut.marks_each_skip(@kept, @panels, @lanes)
  claim every event in @events.in_order { has_slot(@kept, event.at) }
  claim every window in @windows {
    has_slot(@panels, window.start) and has_slot(@panels, window.end)
  }
  claim every slots in @panels { is_in_one_window(slots, @windows) }
  claim focus.are_in_order(@windows)
  claim has_true_fits(@panels, @windows, @scale)
  claim every lane in @lanes {
    lane.is_tall == lane.history.changes.any(change => change.value is :on | :off)
  }

// Returns none if there are no records and no events.
pub fn Plan.of(tracks: [Track], options: Options) -> Plan? {
  claim (result is none)
    == (options.events.is_empty() and every track in tracks { track.changes.is_empty() })
  claim if result is some(plan) {
    plan.lanes.size == tracks.size
      and every t, track in tracks { plan.lanes[t].history.is_of(track.changes) }
  }

  claim if result is some(plan) {
    plan.margin.name_width + plan.margin.level_width + plan.pen.width == options.width
  }

  claim if result is some(plan) { is_permutation(plan.events.in_order, options.events) }

  // The unfocused picture runs from the earliest record or event to the latest, even if nothing
  // changed then. The windows are cut from that.
  claim if result is some(plan) {
    any extent: Window {
      times.is_extent(extent, tracks, options.events)
        and plan.pen.start == extent.start
        and focus.are_drawn(plan.windows, extent, options.focus, plan.events.in_order, plan.lanes)
    }
  }

  // The earliest and latest records have a slot if they're in a window.
  claim if result is some(plan) {
    every time: Int {
      if times.is_first_or_last(tracks, time) and is_in_window(plan.windows, time) {
        has_slot(plan.panels, time)
      }
    }
  }

  // No other repeat does. So polling can't cut an idle stretch into pieces.
  claim if result is some(plan) {
    every time: Int {
      if has_slot(plan.panels, time) {
        times.is_first_or_last(tracks, time)
          or (any event in options.events { event.at == time })
          or (any window in plan.windows { window.start == time or window.end == time })
          or any lane in plan.lanes { lane.history.changes.any(change => change.at == time) }
      }
    }
  }

  claim if result is some(plan) and options.scale is some(asked) { plan.scale == asked }
  claim if result is some(plan) { plan.compresses_idle_time(options) }
  claim if result is some(plan) {
    cut.are_kept(plan.kept, plan.panels, options.last_panels, plan.events.in_order, plan.lanes)
  }

  claim if result is some(plan)
      and (options.last_panels else plan.panels.size) >= plan.panels.size {
    plan.kept == plan.panels
  }

  lanes = tracks.map(track => Lane(track))
  events = Events(options.events)
  bounds = times.bounds(tracks)
  event_times = options.events.map(event => event.at)
  extent = try times.extent_of(bounds, event_times)
  prove times.is_extent(extent, tracks, options.events)
  windows = focus.windows(extent, options.focus, events, lanes)
  moments = times.moments(lanes, windows, times.landmarks(windows, bounds, event_times))
  margin = Margin(lanes, options)
  width = options.width - margin.name_width - margin.level_width
  pen = Pen { charset: options.charset, start: extent.start, width }
  texts = Texts { lanes, events, pen, origin: options.origin }
  content = rooms.content_of(moments, windows, texts)
  page = Page { width, idle_width: options.idle_width }
  scale = options.scale else zoom.best_scale(content, page)
  panels = arrange(moments, windows, content, scale, page)
  prove every time: Int { has_slot(panels, time) == moments.has(time) }
  prove panels.first()?.first()?.time == moments[0]
  kept = cut.kept_panels(panels, options.last_panels, events, lanes)
  Plan { lanes, events, windows, margin, pen, scale, panels, kept }
}

// The changes that are left out just before a kept panel, or after the last if `place` is their
// number.
pub fn Plan.left_out(self, history: History, place: Size) -> [Change] {
  claim result == history.changes.filter(change => is_left_out(@kept, place, change.at))

  history.changes_between(@kept.get(place - 1)?.last()?.time, @kept.get(place)?.first()?.time)
}

// Gives each moment a slot in a panel.
fn arrange(
  moments: [Int],
  windows: [Window],
  content: Content,
  scale: Scale,
  page: Page,
) -> List<List<Slot>> {
  proved require moments.size > 0 and times.is_rising(moments)
  proved require has_spans_of(content.intervals, moments, windows)
    and fills_windows(moments, windows)
  claim every slots in result { is_panel(slots, page.width) }
  claim is_in_time_order(result)
  claim every time in moments { has_slot(result, time) }
  claim every slots in result {
    every slot in slots { moments.has(slot.time) }
  }

  claim result.size > 0 and result[0][0].time == moments[0]
  claim every slots in result { is_in_one_window(slots, windows) }
  claim has_true_fits(result, windows, scale)
  claim every p, slots in result {
    every n, slot in slots {
      if time_after(result, windows, p, n) is some(next) {
        true_width = scale.columns_between(slot.time - moments[0], next - moments[0])
        any i, time in moments {
          slot.time == time and is_cut_if_idle(slot, true_width, page, content.intervals, i)
        }
      }
    }
  }

  laid_out = layout.lay_out(content, scale, page)
  panels = laid_out.map(panel => ruler.slots(panel, moments, content.intervals, scale))

  prove every p, slots in panels { is_panel(slots, page.width) } by {
    slots_fill_panel(slots, laid_out[p], moments, content.intervals, scale, page)
  }

  prove every p, slots in panels { is_in_one_window(slots, windows) } by {
    panel_stays_in_window(slots, laid_out[p].first, moments, windows)
  }

  // Each moment's slot is in the panel that its interval was laid out in.
  prove every p, panel in laid_out {
    every i, time in moments {
      if panel.first <= i < panel.end() { panels[p][i - panel.first].time == time }
    }
  }

  // The next slot is that of the next moment, even across the end of a panel.
  prove every p, slots in panels {
    every n in 0..slots.size {
      time_after(panels, windows, p, n)
        == if ends_window(windows, slots[n].time) {
          none
        } else {
          moments.get(laid_out[p].first + n + 1)
        }
    }
  }

  panels
}

pub spec fn has_slot(panels: [List<Slot>], time: Int) -> Bool {
  any slots in panels {
    any slot in slots { slot.time == time }
  }
}

// The time is after the panel before this place, and before the one that's there.
pub spec fn is_left_out(panels: [List<Slot>], place: Int, time: Int) -> Bool {
  history.is_between(time, panels.get(place - 1)?.last()?.time, panels.get(place)?.first()?.time)
}

// An earlier moment is further left, or in an earlier panel. So no time has two slots.
pub spec fn is_in_time_order(panels: [List<Slot>]) -> Bool {
  every p, slots in panels {
    every n, slot in slots {
      (every left in slots[..n] { left.time < slot.time }) and every above in panels[..p] {
        every earlier in above { earlier.time < slot.time }
      }
    }
  }
}

pub spec fn is_in_one_window(slots: [Slot], windows: [Window]) -> Bool {
  any window in windows {
    every slot in slots { window.start <= slot.time <= window.end }
  }
}

// Each moment is in a window, and each window ends at a moment.
spec fn fills_windows(moments: [Int], windows: [Window]) -> Bool {
  (every time in moments { is_in_window(windows, time) })
    and every window in windows { moments.has(window.end) }
}

// The time of the slot that follows a panel's nth in its window, whether in that panel or the next.
pub spec fn time_after(panels: [List<Slot>], windows: [Window], p: Int, n: Int) -> Int? {
  slots = try panels.get(p)
  if ends_window(windows, (try slots.get(n)).time) { return none }
  next = slots.get(n + 1) else return (try (try panels.get(p + 1)).first()).time
  next.time
}

// Each slot's fit says how its width compares with the time up to the next slot. Only a window's
// last is open-ended.
pub spec fn has_true_fits(panels: [List<Slot>], windows: [Window], scale: Scale) -> Bool {
  every p, slots in panels {
    every n, slot in slots {
      if time_after(panels, windows, p, n) is some(next) {
        slot.fit.is_true(scale, next - slot.time, slot.end - slot.start)
      } else {
        slot.fit == :open_ended
      }
    }
  }
}

// Every slot but a window's last is cut if it's idle, to suit its time or one of its labels.
pub spec fn Plan.compresses_idle_time(self, options: Options) -> Bool {
  zero = @panels.first()?.first()?.time else return false
  texts = Texts { lanes: @lanes, events: @events, pen: @pen, origin: options.origin }
  every p, slots in @panels {
    every n, slot in slots {
      if time_after(@panels, @windows, p, n) is some(next) {
        width = slot.end - slot.start
        true_width = @scale.columns_between(slot.time - zero, next - zero)
        (slot.fit == :compressed) == (width < true_width)
          and if true_width > options.idle_width or true_width > @pen.width {
            texts.need_room(width - 2, slot.time)
          } else {
            width >= true_width
          }
      }
    }
  }
}

spec fn is_cut_if_idle(
  slot: Slot,
  true_width: Int,
  page: Page,
  intervals: [Interval],
  index: Int,
) -> Bool {
  width = slot.end - slot.start
  is_idle = true_width > page.idle_width or true_width > page.width
  (slot.fit == :compressed) == (width < true_width)
    and if is_idle { calls_for(width - 2, intervals, index) } else { width >= true_width }
}
