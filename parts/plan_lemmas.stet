// Why each of a plan's changes is either drawn or left out, and never skipped.
part of plan

// A change between two slots of a window would be in that window, and so have a slot between them.
pub proof fn no_change_is_skipped(plan: Plan, lane: Lane, p: Int, n: Int) {
  require plan.lanes.has(lane) and 0 <= p < plan.panels.size and 0 <= n < plan.panels[p].size
  claim if time_after(plan.panels, plan.windows, p, n) is some(next) {
    every change in lane.history.changes { not plan.panels[p][n].time < change.at < next }
  }

  time = plan.panels[p][n].time
  if time_after(plan.panels, plan.windows, p, n) is some(next) {
    prove every other: Int {
      if has_slot(plan.panels, other) { not time < other < next }
    }
  }
}

// The places before, between and after the kept panels share out all the time that none spans.
pub proof fn has_one_place(plan: Plan, time: Int) {
  claim if has_slot(plan.kept, time) {
    every place in 0..=plan.kept.size { not is_left_out(plan.kept, place, time) }
  }

  claim is_spanned(plan.kept, time)
    or any place in 0..=plan.kept.size { is_left_out(plan.kept, place, time) }
  claim every place in 0..=plan.kept.size {
    every other in 0..place {
      not (is_left_out(plan.kept, place, time) and is_left_out(plan.kept, other, time))
    }
  }

  first_later = plan.kept.find_where(slots => time < slots[0].time) else plan.kept.size
  prove is_spanned(plan.kept, time) or is_left_out(plan.kept, first_later, time)
}

// The time is from some panel's first tick to its last.
pub spec fn is_spanned(panels: [List<Slot>], time: Int) -> Bool {
  any slots in panels {
    slots.size > 0 and slots[0].time <= time <= slots[slots.size - 1].time
  }
}

// A change that a kept panel spans is in that panel's window, and so has a slot in that panel.
pub proof fn spanned_change_has_slot(plan: Plan, lane: Lane, change: Change) {
  require plan.lanes.has(lane) and lane.history.changes.has(change)
  claim if is_spanned(plan.kept, change.at) { has_slot(plan.kept, change.at) }
}
