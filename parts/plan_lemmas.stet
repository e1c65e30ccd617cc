// Carries what's known of the layout over to the slots.
part of plan

proof fn slots_fill_panel(
  slots: [Slot],
  panel: layout.Panel,
  moments: [Int],
  intervals: [Interval],
  scale: Scale,
  page: Page,
) {
  require ruler.are_slots_of(slots, panel, moments, intervals, scale)
  require layout.is_in_order(panel, page)
    and layout.compresses_idle_time(panel, intervals, scale, page)
  require every i, interval in intervals {
    interval.span.end is not none or i + 1 == intervals.size
  }

  claim is_panel(slots, page.width)

  prove every n, slot in slots {
    layout.is_fair_width(slot.end - slot.start, intervals[panel.first + n], scale, page)
  }
}
