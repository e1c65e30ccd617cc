// Chooses which of the panels that were laid out are written.
import ./events { Events }
import ./plan { Lane }
import ./ruler { Slot, extent }
import ./scale { Positive }

// Returns the last so many panels, after any earlier ones that the picture can't do without.
pub fn kept_panels(
  panels: [List<Slot>],
  last_panels: Positive?,
  events: Events,
  lanes: [Lane],
) -> List<List<Slot>> {
  first_of_last = panels.size - (last_panels else panels.size)
  var kept = List<List<Slot>>(), next = 0
  for index, slots in panels {
    // Every event is pointed at, however early it is.
    if index < first_of_last and not slots.any(slot => events.has_time(slot.time)) { continue }

    // Only a count of changes can tell a reader that the ruler skips some panels.
    if 0 < next < index and not has_change_between(panels[next - 1], slots, lanes) {
      kept.extend(panels[next..index])
    }

    kept.push(slots)
    next = index + 1
  }

  kept
}

fn has_change_between(earlier: [Slot], later: [Slot], lanes: [Lane]) -> Bool {
  lanes.any(lane => {
    not lane.history.changes_between(extent(earlier).end, extent(later).start).is_empty()
  })
}
