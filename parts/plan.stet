// Decides where everything in a picture goes, before any of it is written.
part plan_lemmas

import ./content { Content, Interval, Label }
import ./cut
import ./events { Event, Events, numbers_of }
import ./focus { ends_window }
import ./history { History, Window, is_in_window, value_at }
import ./lane { Lane }
import ./layout { Page, calls_for }
import ./margin { Margin }
import ./options { Options }
import ./ruler { Slot, is_panel }
import ./scale { Scale, Span }
import ./times
import ./trace { Pen }
import ./track { Change, Track }
import ./zoom

pub type Plan {
  pub readonly lanes: List<Lane>,
  pub readonly events: Events,
  pub readonly windows: List<Window>,
  pub readonly margin: Margin,
  pub readonly pen: Pen,
  pub readonly scale: Scale,
  // Every panel that's laid out, and those of them that are written.
  pub readonly panels: List<List<Slot>>,
  pub readonly kept: List<List<Slot>>,
}
  claim every slots in @panels { is_panel(slots, @pen.width) }
  claim is_in_time_order(@panels)
  claim every lane in @lanes {
    every change in lane.history.changes {
      has_slot(@panels, change.at) == is_in_window(@windows, change.at)
    }
  }
  claim is_in_time_order(@kept) and every slots in @kept { @panels.has(slots) }
  claim cut.marks_each_skip(@kept, @panels, @lanes)
  claim every event in @events.in_order { has_slot(@kept, event.at) }
  claim every window in @windows {
    has_slot(@panels, window.start) and has_slot(@panels, window.end)
  }
  claim every slots in @panels { is_in_one_window(slots, @windows) }
  claim focus.are_in_order(@windows)
  claim has_true_fits(@panels, @windows, @scale)
  claim every lane in @lanes {
    lane.is_tall == lane.history.changes.any(change => change.value is :on | :off)
  }

// Returns none if there are no records and no events.
pub fn Plan.of(tracks: [Track], options: Options) -> Plan? {
  claim (result is none)
    == (options.events.is_empty() and every track in tracks { track.changes.is_empty() })
  claim if result is some(plan) {
    plan.lanes.size == tracks.size
      and every t, track in tracks { plan.lanes[t].history.is_of(track.changes) }
  }

  claim if result is some(plan) {
    plan.margin.name_width + plan.margin.level_width + plan.pen.width == options.width
  }

  claim if result is some(plan) { is_permutation(plan.events.in_order, options.events) }

  // The unfocused picture runs from the earliest record or event to the latest, even if nothing
  // changed then. The windows are cut from that.
  claim if result is some(plan) {
    any extent: Window {
      times.is_extent(extent, tracks, options.events)
        and plan.pen.start == extent.start
        and focus.are_drawn(plan.windows, extent, options.focus, plan.events.in_order, plan.lanes)
    }
  }

  // The earliest and latest records have a slot if they're in a window.
  claim if result is some(plan) {
    every time: Int {
      if times.is_first_or_last(tracks, time) and is_in_window(plan.windows, time) {
        has_slot(plan.panels, time)
      }
    }
  }

  // No other repeat does. So polling can't cut an idle stretch into pieces.
  claim if result is some(plan) {
    every time: Int {
      if has_slot(plan.panels, time) {
        times.is_first_or_last(tracks, time)
          or (any event in options.events { event.at == time })
          or (any window in plan.windows { window.start == time or window.end == time })
          or any lane in plan.lanes { lane.history.changes.any(change => change.at == time) }
      }
    }
  }

  claim if result is some(plan) and options.scale is some(asked) { plan.scale == asked }
  claim if result is some(plan) { plan.compresses_idle_time(options) }
  claim if result is some(plan) {
    cut.are_kept(plan.kept, plan.panels, options.last_panels, plan.events.in_order, plan.lanes)
  }

  claim if result is some(plan)
      and (options.last_panels else plan.panels.size) >= plan.panels.size {
    plan.kept == plan.panels
  }

  lanes = tracks.map(track => Lane(track))
  events = Events(options.events)
  bounds = times.bounds(tracks)
  event_times = options.events.map(event => event.at)
  extent = try times.extent_of(bounds, event_times)
  prove times.is_extent(extent, tracks, options.events)
  windows = focus.windows(extent, options.focus, events, lanes)
  moments = times.moments(lanes, windows, times.landmarks(windows, bounds, event_times))
  margin = Margin(lanes, options)
  width = options.width - margin.name_width - margin.level_width
  pen = Pen { charset: options.charset, start: extent.start, width }
  content = Content(intervals_between(moments, windows, lanes, events, pen, options.origin))
  page = Page { width, idle_width: options.idle_width }
  scale = options.scale else zoom.best_scale(content, page)
  prove every i, time in moments {
    every room: Int {
      if calls_for(room, content.intervals, i) {
        needs_room(room, time, lanes, events, pen, options.origin)
      }
    }
  }

  panels = arrange(moments, windows, content, scale, page)
  prove every time: Int { has_slot(panels, time) == moments.has(time) }
  prove panels.first()?.first()?.time == moments[0]
  kept = cut.kept_panels(panels, options.last_panels, events, lanes)
  Plan { lanes, events, windows, margin, pen, scale, panels, kept }
}

// The changes that are left out just before a kept panel, or after the last if `place` is their
// number.
pub fn Plan.left_out(self, history: History, place: Size) -> [Change] {
  claim result == history.changes.filter(change => is_left_out(@kept, place, change.at))

  history.changes_between(@kept.get(place - 1)?.last()?.time, @kept.get(place)?.first()?.time)
}

// Lists what has to be shown from each moment to the next.
fn intervals_between(
  moments: [Int],
  windows: [Window],
  lanes: [Lane],
  events: Events,
  pen: Pen,
  origin: Int,
) -> List<Interval> {
  proved require times.is_rising(moments) and focus.are_in_order(windows)
  claim has_spans_of(result, moments, windows)
  claim asks_only_for_labels(result, moments, lanes, events, pen, origin)

  var intervals = List.filled_by(moments.size, index => {
    is_last = focus.is_last_in_window(windows, moments[index])
    end = if is_last { none } else { elapsed(moments[0], moments[index + 1]) }
    span = Span { start: elapsed(moments[0], moments[index]), end }
    Interval { span, time_room: ruler.time_room(moments[index], origin) }
  })

  for lane in lanes {
    changes = lane.history.changes
    var until: Size = 0
    for n, change in changes {
      if change.value is not :state(_) { continue }
      since = index_from(moments, change.at, guess: until)
      until = index_from(moments, changes.get(n + 1)?.at, guess: since + 1)

      // Measuring takes time, so it's skipped for a label that isn't drawn.
      if since == until { continue }
      room = pen.label_room(change.value) else panic("a state has a label")
      prove every index in since..until { value_at(changes, moments[index]) == change.value }
      intervals[until - 1].ending.push(Label { since, room })
    }
  }

  // Like a state's label, a mark can run past other moments, as far as the next mark.
  for n, event in events.in_order {
    invariant asks_only_for_labels(intervals, moments, lanes, events, pen, origin)

    room = events.mark_room(event.at) else continue
    since = index_from(moments, event.at, guess: 0)
    until = index_from(moments, events.in_order.get(n + 1)?.at, guess: since + 1)
    if since == until { continue }
    prove every index in since..until { is_mark_room(room, moments[index], events.in_order) }
    intervals[until - 1].ending.push(Label { since, room, repeats: false })
  }

  intervals
}

// The index of the first moment from this time on, or their number if there's no time. A label
// often begins where another ended, and ends a moment later, so a guess can save the search.
fn index_from(moments: [Int], start: Int?, guess: Int) -> Size {
  limit = start else return moments.size
  if moments.get(guess) == limit { guess } else { moments.partition_point(time => time < limit) }
}

fn elapsed(start: Int, time: Int) -> u64 { u64(i128(time) - start) }

// Gives each moment a slot in a panel.
fn arrange(
  moments: [Int],
  windows: [Window],
  content: Content,
  scale: Scale,
  page: Page,
) -> List<List<Slot>> {
  proved require moments.size > 0 and times.is_rising(moments)
  proved require has_spans_of(content.intervals, moments, windows)
    and fills_windows(moments, windows)
  claim every slots in result { is_panel(slots, page.width) }
  claim is_in_time_order(result)
  claim every time in moments { has_slot(result, time) }
  claim every slots in result {
    every slot in slots { moments.has(slot.time) }
  }

  claim result.size > 0 and result[0][0].time == moments[0]
  claim every slots in result { is_in_one_window(slots, windows) }
  claim has_true_fits(result, windows, scale)
  claim every p, slots in result {
    every n, slot in slots {
      if time_after(result, windows, p, n) is some(next) {
        true_width = scale.columns_between(slot.time - moments[0], next - moments[0])
        any i, time in moments {
          slot.time == time and is_cut_if_idle(slot, true_width, page, content.intervals, i)
        }
      }
    }
  }

  laid_out = layout.lay_out(content, scale, page)
  panels = laid_out.map(panel => ruler.slots(panel, moments, content.intervals, scale))

  prove every p, slots in panels { is_panel(slots, page.width) } by {
    slots_fill_panel(slots, laid_out[p], moments, content.intervals, scale, page)
  }

  prove every p, slots in panels { is_in_one_window(slots, windows) } by {
    panel_stays_in_window(slots, laid_out[p].first, moments, windows)
  }

  // Each moment's slot is in the panel that its interval was laid out in.
  prove every p, panel in laid_out {
    every i, time in moments {
      if panel.first <= i < panel.end() { panels[p][i - panel.first].time == time }
    }
  }

  // The next slot is that of the next moment, even across the end of a panel.
  prove every p, slots in panels {
    every n in 0..slots.size {
      time_after(panels, windows, p, n)
        == if ends_window(windows, slots[n].time) {
          none
        } else {
          moments.get(laid_out[p].first + n + 1)
        }
    }
  }

  panels
}

pub spec fn has_slot(panels: [List<Slot>], time: Int) -> Bool {
  any slots in panels {
    any slot in slots { slot.time == time }
  }
}

// The time is after the panel before this place, and before the one that's there.
pub spec fn is_left_out(panels: [List<Slot>], place: Int, time: Int) -> Bool {
  history.is_between(time, panels.get(place - 1)?.last()?.time, panels.get(place)?.first()?.time)
}

// An earlier moment is further left, or in an earlier panel. So no time has two slots.
pub spec fn is_in_time_order(panels: [List<Slot>]) -> Bool {
  every p, slots in panels {
    every n, slot in slots {
      (every left in slots[..n] { left.time < slot.time }) and every above in panels[..p] {
        every earlier in above { earlier.time < slot.time }
      }
    }
  }
}

pub spec fn is_in_one_window(slots: [Slot], windows: [Window]) -> Bool {
  any window in windows {
    every slot in slots { window.start <= slot.time <= window.end }
  }
}

// Each moment is in a window, and each window ends at a moment.
spec fn fills_windows(moments: [Int], windows: [Window]) -> Bool {
  (every time in moments { is_in_window(windows, time) })
    and every window in windows { moments.has(window.end) }
}

// The time of the slot that follows a panel's nth in its window, whether in that panel or the next.
pub spec fn time_after(panels: [List<Slot>], windows: [Window], p: Int, n: Int) -> Int? {
  slots = try panels.get(p)
  if ends_window(windows, (try slots.get(n)).time) { return none }
  next = slots.get(n + 1) else return (try (try panels.get(p + 1)).first()).time
  next.time
}

// Each slot's fit says how its width compares with the time up to the next slot. Only a window's
// last is open-ended.
pub spec fn has_true_fits(panels: [List<Slot>], windows: [Window], scale: Scale) -> Bool {
  every p, slots in panels {
    every n, slot in slots {
      if time_after(panels, windows, p, n) is some(next) {
        slot.fit.is_true(scale, next - slot.time, slot.end - slot.start)
      } else {
        slot.fit == :open_ended
      }
    }
  }
}

spec fn has_spans_of(intervals: [Interval], moments: [Int], windows: [Window]) -> Bool {
  intervals.size == moments.size and every i, interval in intervals {
    interval.span.start == moments[i] - moments[0]
      and (interval.span.end is none) == ends_window(windows, moments[i])
      and if interval.span.end is some(end) {
        i + 1 < moments.size and end == moments[i + 1] - moments[0]
      }
  }
}

// Every slot but a window's last is cut if it's idle, to suit its time or one of its labels.
pub spec fn Plan.compresses_idle_time(self, options: Options) -> Bool {
  zero = @panels.first()?.first()?.time else return false
  every p, slots in @panels {
    every n, slot in slots {
      if time_after(@panels, @windows, p, n) is some(next) {
        width = slot.end - slot.start
        true_width = @scale.columns_between(slot.time - zero, next - zero)
        (slot.fit == :compressed) == (width < true_width)
          and if true_width > options.idle_width or true_width > @pen.width {
            needs_room(width - 2, slot.time, @lanes, @events, @pen, options.origin)
          } else {
            width >= true_width
          }
      }
    }
  }
}

spec fn is_cut_if_idle(
  slot: Slot,
  true_width: Int,
  page: Page,
  intervals: [Interval],
  index: Int,
) -> Bool {
  width = slot.end - slot.start
  is_idle = true_width > page.idle_width or true_width > page.width
  (slot.fit == :compressed) == (width < true_width)
    and if is_idle { calls_for(width - 2, intervals, index) } else { width >= true_width }
}

// The time, the latest event's mark, or the label of a track's value at that time, takes at least
// this many columns.
spec fn needs_room(
  room: Int,
  time: Int,
  lanes: [Lane],
  events: Events,
  pen: Pen,
  origin: Int,
) -> Bool {
  room <= signed_decimal(time - origin).size + 1
    or is_mark_room(room, time, events.in_order)
    or any lane in lanes {
      pen.label_room(value_at(lane.history.changes, time)) is some(needed) and room <= needed
    }
}

spec fn is_mark_room(room: Int, time: Int, events: [Event]) -> Bool {
  any n, event in events {
    event.at <= time
      and (n + 1 == events.size or time < events[n + 1].at)
      and room <= numbers_of(events, event.at).size + 2
  }
}

spec fn asks_only_for_labels(
  intervals: [Interval],
  moments: [Int],
  lanes: [Lane],
  events: Events,
  pen: Pen,
  origin: Int,
) -> Bool {
  intervals.size == moments.size and every last, interval in intervals {
    needs_room(interval.time_room, moments[last], lanes, events, pen, origin)
      and every label in interval.ending {
        every i in label.since..=last {
          needs_room(label.room, moments[i], lanes, events, pen, origin)
        }
      }
  }
}
