// The spec's rules, from the caller's records to the text that `draw` returns.
import ./parts/chart { has_lane, has_pointers, has_row, has_ruler, has_trace, rows_are_in_picture }
import ./parts/events { numbers_of, points_at }
import ./parts/focus { are_drawn, reaches }
import ./parts/history {
  Window, count_between, count_real_changes, is_between, is_in_window, is_real_change, value_at,
}
import ./parts/lane { Lane }
import ./parts/plan {
  Plan, has_one_place, is_left_out, no_change_is_skipped, spanned_change_has_slot,
}
import ./parts/ruler { Slot, is_marked }
import ./parts/scale { Fit }
import ./parts/slots { has_slot, time_after }
import ./parts/strip { Cell, Strip }
import ./parts/trace { Tier, is_edge }
import ./timelines { Change, Event, Options, Track, Value, draw }

// A recorded change that's in focus has a slot. If its panel is kept, a row of its track has an
// edge in that slot's first column. Only the values that the unfocused picture opens with go
// without an edge.
pub proof fn no_change_goes_missing(tracks: [Track], options: Options, t: Size, index: Size) {
  require t < tracks.size and is_real_change(tracks[t].changes, index)
  require is_in_focus(tracks[t].changes[index].at, options)

  spec time = tracks[t].changes[index].at

  claim if Plan.of(tracks, options) returns planned and draw(tracks, options) returns picture {
    planned is some(plan)
      and has_slot(plan.panels, time)
      and if has_slot(plan.kept, time) {
        any slots in plan.kept {
          any slot in slots {
            slot.time == time and any row: Strip {
              is_trace(row, picture, plan, plan.lanes[t], slot, :lower)
                and (is_edge(row.cells[slot.start]) or time == plan.pen.start)
            }
          }
        }
      }
  }

  if Plan.of(tracks, options) is some(plan) and draw(tracks, options) returns picture {
    prove plan.lanes[t].history.changes.any(change => change.at == time)
    prove has_slot(plan.panels, time) by {
      // It's in focus, so it's laid out, whether or not its panel is kept.
      only_focus_is_drawn(tracks, options, t, index)
    }

    prove every p, slots in plan.kept {
      has_trace(picture.bytes, plan, plan.lanes[t], slots, :lower)
    } by {
      rows_are_in_picture(picture.bytes, plan, p)
    }

    // A trace has an edge wherever its track changed. Saying so apart keeps this proof steady.
    if has_slot(plan.kept, time) { lane_has_edge(picture, plan, plan.lanes[t], time) }
  }
}

proof fn lane_has_edge(picture: Str, plan: Plan, lane: Lane, time: Int) {
  require has_slot(plan.kept, time) and lane.history.changes.any(change => change.at == time)
  require every slots in plan.kept { has_trace(picture.bytes, plan, lane, slots, :lower) }
  claim any slots in plan.kept {
    any slot in slots {
      slot.time == time and any row: Strip {
        is_trace(row, picture, plan, lane, slot, :lower)
          and (is_edge(row.cells[slot.start]) or time == plan.pen.start)
      }
    }
  }
}

// With no focus, or no events, all time is in focus.
spec fn is_in_focus(time: Int, options: Options) -> Bool {
  focus = options.focus else return true
  options.events.is_empty()
    or any event in options.events { event.at - focus.before <= time <= event.at + focus.after }
}

// A change that's out of focus has no slot.
pub proof fn only_focus_is_drawn(tracks: [Track], options: Options, t: Size, index: Size) {
  require t < tracks.size and is_real_change(tracks[t].changes, index)

  spec time = tracks[t].changes[index].at

  claim if Plan.of(tracks, options) returns some(plan) {
    has_slot(plan.panels, time) == is_in_focus(time, options)
  }

  if Plan.of(tracks, options) is some(plan) {
    prove plan.lanes[t].history.changes.has(tracks[t].changes[index])
    prove every event: Event { plan.events.in_order.has(event) == options.events.has(event) }
    prove every extent: Window {
      if are_drawn(plan.windows, extent, options.focus, plan.events.in_order, plan.lanes)
          and is_in_window(plan.windows, time)
          and options.focus is some(focus)
          and options.events.size > 0 {
        any event in plan.events.in_order { reaches(focus, event, time) }
      }
    }

    prove is_in_window(plan.windows, time) == is_in_focus(time, options)
  }
}

// A change that has a slot in a kept panel isn't counted as left out, and any other is counted in
// exactly one place.
pub proof fn each_change_is_drawn_or_counted_once(plan: Plan, lane: Lane, change: Change) {
  require plan.lanes.has(lane) and lane.history.changes.has(change)
  claim has_slot(plan.kept, change.at)
    != any place in 0..=plan.kept.size { plan.left_out(lane.history, place).has(change) }
  claim every place in 0..=plan.kept.size {
    every other in 0..place {
      not (plan.left_out(lane.history, place).has(change)
        and plan.left_out(lane.history, other).has(change))
    }
  }

  has_one_place(plan, change.at)

  // That leaves the time that a kept panel spans, where every change is drawn.
  spanned_change_has_slot(plan, lane, change)
}

// Each place counts as many of a track's changes as its records make there.
pub proof fn each_count_is_right(tracks: [Track], options: Options, t: Size, place: Size) {
  require t < tracks.size
  claim if Plan.of(tracks, options) returns some(plan) {
    after = plan.kept.get(place - 1)?.last()?.time
    before = plan.kept.get(place)?.first()?.time
    plan.left_out(plan.lanes[t].history, place).size
      == count_real_changes(tracks[t].changes, after, before)
  }

  if Plan.of(tracks, options) is some(plan) {
    history = plan.lanes[t].history
    after = plan.kept.get(place - 1)?.last()?.time
    before = plan.kept.get(place)?.first()?.time
    prove history.has_count_of(tracks[t].changes)
    prove plan.left_out(history, place).size == count_between(history.changes, after, before) by {
      count_same(
        history.changes,
        change => is_left_out(plan.kept, place, change.at),
        change => is_between(change.at, after, before),
      )
    }
  }
}

// A track doesn't change between one tick and the next, so the value in a slot is the track's for
// all the time that the slot stands for.
pub proof fn each_value_lasts_its_slot(tracks: [Track], options: Options, t: Size, time: Int) {
  require t < tracks.size
  claim if Plan.of(tracks, options) returns some(plan) {
    every p, slots in plan.panels {
      every n, slot in slots {
        if time_after(plan.panels, plan.windows, p, n) is some(next) and slot.time <= time < next {
          value_at(tracks[t].changes, time) == value_at(tracks[t].changes, slot.time)
        }
      }
    }
  }

  if Plan.of(tracks, options) is some(plan) {
    changes = plan.lanes[t].history.changes
    prove every p, slots in plan.panels {
      every n, slot in slots {
        if time_after(plan.panels, plan.windows, p, n) is some(next) and slot.time <= time < next {
          value_at(changes, time) == value_at(changes, slot.time)
        }
      }
    } by {
      no_change_is_skipped(plan, plan.lanes[t], p, n)
    }
  }
}

// An event's time has a slot, and a row of the picture has a pointer in that slot's first column,
// followed by the numbers of the events at that time.
pub proof fn each_event_is_pointed_at(tracks: [Track], options: Options, event: Event) {
  require options.events.has(event)
  claim if Plan.of(tracks, options) returns planned and draw(tracks, options) returns picture {
    planned is some(plan) and any slots in plan.kept {
      any slot in slots {
        slot.time == event.at and any row: Strip {
          has_row(picture.bytes, row.text) and points_at(row.cells, slot, options.events)
        }
      }
    }
  }

  if Plan.of(tracks, options) is some(plan) and draw(tracks, options) returns picture {
    prove plan.events.in_order.has(event)
    prove numbers_of(plan.events.in_order, event.at) == numbers_of(options.events, event.at)
    prove every p, slots in plan.kept { has_pointers(picture.bytes, plan, slots) } by {
      rows_are_in_picture(picture.bytes, plan, p)
    }
  }
}

// In every slot, and so at the start of every kept panel, a track shows the value of its latest
// record.
pub proof fn each_value_is_on_show(tracks: [Track], options: Options, t: Size) {
  require t < tracks.size
  claim if Plan.of(tracks, options) returns some(plan) and draw(tracks, options) returns picture {
    every slots in plan.kept {
      every slot in slots {
        is_on_show(value_at(tracks[t].changes, slot.time), picture, plan, plan.lanes[t], slot)
      }
    }
  }

  if Plan.of(tracks, options) is some(plan) and draw(tracks, options) returns picture {
    lane = plan.lanes[t]
    prove every p, slots in plan.kept {
      every slot in slots {
        is_on_show(value_at(lane.history.changes, slot.time), picture, plan, lane, slot)
      }
    } by {
      rows_are_in_picture(picture.bytes, plan, p)
      lane_shows_values(picture, plan, lane, slots)
    }
  }
}

// A flag or an unknown stretch has the slot's last column to itself, however brief it was. A state
// has its label at the start of each panel.
spec fn is_on_show(value: Value, picture: Str, plan: Plan, lane: Lane, slot: Slot) -> Bool {
  any row: Strip {
    is_trace(row, picture, plan, lane, slot, if value == :on { :upper } else { :lower })
      and match value {
        :on | :off => row.cells[slot.end - 1].glyph == :line
        :unknown => row.cells[slot.end - 1].glyph == :shade
        :state(_) => slot.start > 0 or plan.pen.has_label(row.cells[0], value)
      }
  }
}

proof fn lane_shows_values(picture: Str, plan: Plan, lane: Lane, slots: [Slot]) {
  require plan.lanes.has(lane) and has_lane(picture.bytes, plan, lane, slots)
  claim every slot in slots {
    is_on_show(value_at(lane.history.changes, slot.time), picture, plan, lane, slot)
  }
}

// From each tick to the next in its window, the ruler is right to within a column, or else has the
// mark that says which way it's off.
pub proof fn each_break_is_marked(tracks: [Track], options: Options) {
  claim if Plan.of(tracks, options) returns some(plan) and draw(tracks, options) returns picture {
    every p, slots in plan.panels {
      if plan.kept.has(slots) { has_true_ruler(picture, plan, p) }
    }
  }

  if Plan.of(tracks, options) is some(plan) and draw(tracks, options) returns picture {
    prove every p, slots in plan.panels {
      if plan.kept.has(slots) { has_true_ruler(picture, plan, p) }
    } by {
      if plan.kept.find(slots) is some(k) {
        rows_are_in_picture(picture.bytes, plan, k)
        ruler_shows_fits(picture, plan, p)
      }
    }
  }
}

spec fn has_true_ruler(picture: Str, plan: Plan, p: Int) -> Bool {
  0 <= p < plan.panels.size and any line: Strip {
    has_row(picture.bytes, line.text) and every n, slot in plan.panels[p] {
      if time_after(plan.panels, plan.windows, p, n) is some(next) {
        fit_on_show(line.cells, slot).is_true(plan.scale, next - slot.time, slot.end - slot.start)
      }
    }
  }
}

proof fn ruler_shows_fits(picture: Str, plan: Plan, p: Int) {
  require 0 <= p < plan.panels.size and has_ruler(picture.bytes, plan.panels[p])
  claim has_true_ruler(picture, plan, p)

  // The marks over a slot are those of its fit, and the plan says that the fit is true.
  prove every line: Strip, slot: Slot {
    if is_marked(slot, line.cells) and slot.fit != :open_ended {
      fit_on_show(line.cells, slot) == slot.fit
    }
  }
}

// What a reader would make of the ruler over a slot.
spec fn fit_on_show(line: [Cell], slot: Slot) -> Fit {
  if any column in slot.start..slot.end { line.get(column)?.glyph == :gap } { return :compressed }
  if any column in slot.start..slot.end { line.get(column)?.glyph == :widened } { return :widened }
  :to_scale
}

// The picture has this row, and in this slot it's one of the track's.
spec fn is_trace(row: Strip, picture: Str, plan: Plan, lane: Lane, slot: Slot, tier: Tier) -> Bool {
  has_row(picture.bytes, row.text) and plan.pen.shows(row.cells, lane.history, slot, tier)
}

// The kept panels are chosen from those of the picture with no limit, and are drawn from the same
// things.
pub proof fn limit_leaves_layout_alone(tracks: [Track], options: Options) {
  claim if Plan.of(tracks, options) returns some(plan)
      and Plan.of(tracks, Options { ..options, last_panels: none }) returns some(whole) {
    plan.panels == whole.kept
      and plan.scale == whole.scale
      and plan.margin == whole.margin
      and plan.pen == whole.pen
      and identical(plan.lanes, whole.lanes)
      and identical(plan.events, whole.events)
  }
}
