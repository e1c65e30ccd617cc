// Chooses which of the panels that were laid out are written.
import ./events { Event, Events }
import ./lane { Lane, any_changed_between, has_change_between }
import ./ruler { Slot, time_covered }
import ./scale { Positive }
import ./slots { has_slot, is_in_time_order }

// Returns the last so many panels, after any earlier ones that the picture can't do without.
pub fn kept_panels(
  panels: [List<Slot>],
  last_panels: Positive?,
  events: Events,
  lanes: [Lane],
) -> List<List<Slot>> {
  proved require is_in_time_order(panels) and every slots in panels { slots.size > 0 }
  claim is_in_time_order(result) and every slots in result { panels.has(slots) }
  claim are_kept(result, panels, last_panels, events.in_order, lanes)
  claim if (last_panels else panels.size) >= panels.size { result == panels }

  // The limit costs a reader no event, and never makes the ruler skip time without saying so.
  claim every event in events.in_order {
    if has_slot(panels, event.at) { has_slot(result, event.at) }
  }

  claim marks_each_skip(result, panels, lanes)

  first_of_last = panels.size - (last_panels else panels.size)
  var kept = List<List<Slot>>(), next = 0
  for index, slots in panels {
    invariant 0 <= next <= index and kept.last() == panels[..next].last()

    // Panels are only ever added from beyond those that are kept, so they stay in order.
    invariant is_in_time_order(kept) and every seen in kept { panels[..next].has(seen) }
    invariant next == 0 or is_needed(panels, next - 1, last_panels, events.in_order)
    invariant every p, seen in panels {
      if kept.has(seen) { may_be_kept(panels, p, last_panels, events.in_order, lanes) }
    }

    // A limit that covers every panel leaves none out.
    invariant if first_of_last <= 0 { next == index and kept == panels[..index] }

    // Every event is pointed at, however early it is.
    if index < first_of_last and not slots.any(slot => events.has_time(slot.time)) { continue }

    // Only a count of changes can tell a reader that the ruler skips some panels.
    if 0 < next < index {
      last_time = time_covered(panels[next - 1]).end
      if not any_changed_between(lanes, last_time, slots[0].time) {
        kept.extend(panels[next..index])
      }
    }

    kept.push(slots)
    next = index + 1
  }

  kept
}

pub spec fn are_kept(
  kept: [List<Slot>],
  panels: [List<Slot>],
  last_panels: Int?,
  events: [Event],
  lanes: [Lane],
) -> Bool {
  opaque

  every p, slots in panels {
    (if is_needed(panels, p, last_panels, events) { kept.has(slots) })
      and if kept.has(slots) { may_be_kept(panels, p, last_panels, events, lanes) }
  }
}

// The panel is needed, or lies between two that are, with no change between those.
spec fn may_be_kept(
  panels: [List<Slot>],
  p: Int,
  last_panels: Int?,
  events: [Event],
  lanes: [Lane],
) -> Bool {
  is_needed(panels, p, last_panels, events) or any above, earlier in panels {
    any below, later in panels {
      above < p < below
        and is_needed(panels, above, last_panels, events)
        and is_needed(panels, below, last_panels, events)
        and not skips_a_change(earlier, later, lanes)
    }
  }
}

// The panel is one of the last so many, or has an event.
spec fn is_needed(panels: [List<Slot>], p: Int, last_panels: Int?, events: [Event]) -> Bool {
  limit = last_panels else return true
  p >= panels.size - limit
    or (0 <= p < panels.size and any slot in panels[p] {
      any event in events { event.at == slot.time }
    })
}

// Each kept panel is followed by the one that was laid out after it, or else a change lies between.
pub spec fn marks_each_skip(kept: [List<Slot>], panels: [List<Slot>], lanes: [Lane]) -> Bool {
  every k in 1..kept.size {
    skips_a_change(kept[k - 1], kept[k], lanes)
      or any p in 1..panels.size { panels[p - 1] == kept[k - 1] and panels[p] == kept[k] }
  }
}

// Some track changed after the earlier panel's last tick, and before the later one's first.
pub spec fn skips_a_change(earlier: [Slot], later: [Slot], lanes: [Lane]) -> Bool {
  earlier.size > 0
    and later.size > 0
    and has_change_between(lanes, earlier[earlier.size - 1].time, later[0].time)
}
