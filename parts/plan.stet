// Decides where everything in a picture goes, before any of it is written.
part plan_lemmas

import ./events { Events }
import ./focus
import ./history { History, Window, is_in_window }
import ./keep
import ./lane { Lane }
import ./layout { Page }
import ./margin { Margin }
import ./options { Options }
import ./rooms { Texts }
import ./ruler { Slot, is_panel }
import ./scale { Scale }
import ./slots {
  arrange, compresses_idle_time, has_slot, has_true_fits, is_in_one_window, is_in_time_order,
  time_after,
}
import ./times
import ./trace { Pen }
import ./track { Change, Track }
import ./zoom

pub type Plan {
  pub readonly lanes: List<Lane>,
  pub readonly events: Events,
  pub readonly windows: List<Window>,
  pub readonly margin: Margin,
  pub readonly pen: Pen,
  pub readonly scale: Scale,
  // Every panel that's laid out, and those of them that are written.
  pub readonly panels: List<List<Slot>>,
  pub readonly kept: List<List<Slot>>,
}
  claim every slots in @panels { is_panel(slots, @pen.width) }
  claim is_in_time_order(@panels)
  claim every lane in @lanes {
    every change in lane.history.changes {
      has_slot(@panels, change.at) == is_in_window(@windows, change.at)
    }
  }
  claim is_in_time_order(@kept) and every slots in @kept { @panels.has(slots) }
  claim keep.marks_each_skip(@kept, @panels, @lanes)
  claim every event in @events.in_order { has_slot(@kept, event.at) }
  claim every window in @windows {
    has_slot(@panels, window.start) and has_slot(@panels, window.end)
  }
  claim every slots in @panels { is_in_one_window(slots, @windows) }
  claim focus.are_in_order(@windows)
  claim has_true_fits(@panels, @windows, @scale)
  claim every lane in @lanes {
    lane.is_tall == lane.history.changes.any(change => change.value is :on | :off)
  }

// Returns none if there are no records and no events.
pub fn Plan.of(tracks: [Track], options: Options) -> Plan? {
  claim (result is none)
    == (options.events.is_empty() and every track in tracks { track.changes.is_empty() })
  claim if result is some(plan) {
    plan.lanes.size == tracks.size
      and every t, track in tracks { plan.lanes[t].history.is_of(track.changes) }
  }

  claim if result is some(plan) {
    plan.margin.name_width + plan.margin.level_width + plan.pen.width == options.width
  }

  claim if result is some(plan) { is_permutation(plan.events.in_order, options.events) }

  // The unfocused picture runs from the earliest record or event to the latest, even if nothing
  // changed then. The windows lie inside that extent.
  claim if result is some(plan) {
    any extent: Window {
      times.is_extent(extent, tracks, options.events)
        and plan.pen.start == extent.start
        and focus.are_drawn(plan.windows, extent, options.focus, plan.events.in_order, plan.lanes)
    }
  }

  // The earliest and latest records have a slot if they're in a window.
  claim if result is some(plan) {
    every time: Int {
      if times.is_first_or_last(tracks, time) and is_in_window(plan.windows, time) {
        has_slot(plan.panels, time)
      }
    }
  }

  // No other repeat does. So polling can't break up an idle stretch.
  claim if result is some(plan) {
    every time: Int {
      if has_slot(plan.panels, time) {
        times.is_first_or_last(tracks, time)
          or (any event in options.events { event.at == time })
          or (any window in plan.windows { window.start == time or window.end == time })
          or any lane in plan.lanes { lane.history.changes.any(change => change.at == time) }
      }
    }
  }

  claim if result is some(plan) and options.scale is some(asked) { plan.scale == asked }
  claim if result is some(plan) {
    texts = Texts { lanes: plan.lanes, events: plan.events, pen: plan.pen, origin: options.origin }
    idle_width = min(options.idle_width, plan.pen.width)
    compresses_idle_time(plan.panels, plan.windows, plan.scale, idle_width, (room, time) => {
      texts.need_room(room, time)
    })
  }

  claim if result is some(plan) {
    keep.are_kept(plan.kept, plan.panels, options.last_panels, plan.events.in_order, plan.lanes)
  }

  claim if result is some(plan)
      and (options.last_panels else plan.panels.size) >= plan.panels.size {
    plan.kept == plan.panels
  }

  lanes = tracks.map(track => Lane(track))
  events = Events(options.events)
  bounds = times.bounds(tracks)
  event_times = options.events.map(event => event.at)
  extent = try times.extent_of(bounds, event_times)

  // `is_extent` is opaque, and needs just the lines above, so it's proved before the rest is known.
  prove times.is_extent(extent, tracks, options.events)

  windows = focus.windows(extent, options.focus, events, lanes)
  moments = times.moments(lanes, windows, times.landmarks(windows, bounds, event_times))

  margin = Margin(lanes, options)
  width = options.width - margin.name_width - margin.level_width
  pen = Pen { charset: options.charset, start: extent.start, width }

  texts = Texts { lanes, events, pen, origin: options.origin }
  content = rooms.content_of(moments, windows, texts)
  page = Page { width, idle_width: options.idle_width }
  scale = options.scale else zoom.best_scale(content, page)
  panels = arrange(moments, windows, content, scale, page)
  kept = keep.kept_panels(panels, options.last_panels, events, lanes)
  Plan { lanes, events, windows, margin, pen, scale, panels, kept }
}

// The changes that are left out just before a kept panel, or after the last if `place` is their
// number.
pub fn Plan.left_out(self, history: History, place: Size) -> [Change] {
  claim result == history.changes.filter(change => is_left_out(@kept, place, change.at))

  history.changes_between(@kept.get(place - 1)?.last()?.time, @kept.get(place)?.first()?.time)
}

// The time is after the panel before this place, and before the one that's there.
pub spec fn is_left_out(panels: [List<Slot>], place: Int, time: Int) -> Bool {
  history.is_between(time, panels.get(place - 1)?.last()?.time, panels.get(place)?.first()?.time)
}
