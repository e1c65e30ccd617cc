// The spec's rules, from the caller's records to the text that `draw` returns.
import ./parts/chart { has_lane, has_row, has_ruler, has_trace, rows_are_in_picture }
import ./parts/history { is_real_change, value_at }
import ./parts/plan { Lane, Plan, has_slot, time_after }
import ./parts/ruler { Slot, is_marked }
import ./parts/scale { Fit }
import ./parts/strip { Cell, Strip }
import ./parts/trace { Tier, is_edge }
import ./timelines { Options, Track, Value, draw }

// A recorded change has a slot, and a row of its track has an edge in that slot's first column.
// Only the values that a picture opens with go without an edge.
pub proof fn no_change_goes_missing(tracks: [Track], options: Options, t: Size, index: Size) {
  require t < tracks.size and is_real_change(tracks[t].changes, index)

  spec time = tracks[t].changes[index].at

  claim if Plan.of(tracks, options) returns planned and draw(tracks, options) returns picture {
    planned is some(plan) and any slots in plan.panels {
      any slot in slots {
        slot.time == time and any row: Strip {
          is_trace(row, picture, plan, plan.lanes[t], slot, :lower)
            and (is_edge(row.cells[slot.start]) or time == plan.pen.start)
        }
      }
    }
  }

  if Plan.of(tracks, options) is some(plan) and draw(tracks, options) returns picture {
    prove plan.lanes[t].history.changes.any(change => change.at == time)
    prove every p, slots in plan.panels {
      has_trace(picture.bytes, plan, plan.lanes[t], slots, :lower)
    } by {
      rows_are_in_picture(picture.bytes, plan, p)
    }
  }
}

// In every slot, and so at the start of every panel, a track shows the value of its latest record.
pub proof fn each_value_is_on_show(tracks: [Track], options: Options, t: Size) {
  require t < tracks.size
  claim if Plan.of(tracks, options) returns some(plan) and draw(tracks, options) returns picture {
    every slots in plan.panels {
      every slot in slots {
        is_on_show(value_at(tracks[t].changes, slot.time), picture, plan, plan.lanes[t], slot)
      }
    }
  }

  if Plan.of(tracks, options) is some(plan) and draw(tracks, options) returns picture {
    lane = plan.lanes[t]
    prove every p, slots in plan.panels {
      every slot in slots {
        is_on_show(value_at(lane.history.changes, slot.time), picture, plan, lane, slot)
      }
    } by {
      rows_are_in_picture(picture.bytes, plan, p)
      lane_shows_values(picture, plan, lane, slots)
    }
  }
}

// A flag or an unknown stretch has the slot's last column to itself, however brief it was. A state
// has its label at the start of each panel.
spec fn is_on_show(value: Value, picture: Str, plan: Plan, lane: Lane, slot: Slot) -> Bool {
  any row: Strip {
    is_trace(row, picture, plan, lane, slot, if value == :on { :upper } else { :lower })
      and match value {
        :on | :off => row.cells[slot.end - 1].glyph == :line
        :unknown => row.cells[slot.end - 1].glyph == :shade
        :state(_) => slot.start > 0 or plan.pen.has_label(row.cells[0], value)
      }
  }
}

proof fn lane_shows_values(picture: Str, plan: Plan, lane: Lane, slots: [Slot]) {
  require plan.lanes.has(lane) and has_lane(picture.bytes, plan, lane, slots)
  claim every slot in slots {
    is_on_show(value_at(lane.history.changes, slot.time), picture, plan, lane, slot)
  }
}

// From each tick to the next, the ruler is right to within a column, or else has the mark that says
// which way it's off.
pub proof fn each_break_is_marked(tracks: [Track], options: Options) {
  claim if Plan.of(tracks, options) returns some(plan) and draw(tracks, options) returns picture {
    every p in 0..plan.panels.size { has_true_ruler(picture, plan, p) }
  }

  if Plan.of(tracks, options) is some(plan) and draw(tracks, options) returns picture {
    prove every p in 0..plan.panels.size { has_true_ruler(picture, plan, p) } by {
      rows_are_in_picture(picture.bytes, plan, p)
      ruler_shows_fits(picture, plan, p)
    }
  }
}

spec fn has_true_ruler(picture: Str, plan: Plan, p: Int) -> Bool {
  0 <= p < plan.panels.size and any line: Strip {
    has_row(picture.bytes, line.text) and every n, slot in plan.panels[p] {
      if time_after(plan.panels, p, n) is some(next) {
        fit_on_show(line.cells, slot).is_true(plan.scale, next - slot.time, slot.end - slot.start)
      }
    }
  }
}

proof fn ruler_shows_fits(picture: Str, plan: Plan, p: Int) {
  require 0 <= p < plan.panels.size and has_ruler(picture.bytes, plan.panels[p])
  claim has_true_ruler(picture, plan, p)

  // The marks over a slot are those of its fit, and the plan says that the fit is true.
  prove every line: Strip, slot: Slot {
    if is_marked(slot, line.cells) and slot.fit != :open_ended {
      fit_on_show(line.cells, slot) == slot.fit
    }
  }
}

// What a reader would make of the ruler over a slot.
spec fn fit_on_show(line: [Cell], slot: Slot) -> Fit {
  if any column in slot.start..slot.end { line.get(column)?.glyph == :gap } { return :compressed }
  if any column in slot.start..slot.end { line.get(column)?.glyph == :widened } { return :widened }
  :to_scale
}

// The picture has this row, and in this slot it's one of the track's.
spec fn is_trace(row: Strip, picture: Str, plan: Plan, lane: Lane, slot: Slot, tier: Tier) -> Bool {
  has_row(picture.bytes, row.text) and plan.pen.shows(row.cells, lane.history, slot, tier)
}
