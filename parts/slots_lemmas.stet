// Carries what's known of the layout over to the slots.
part of slots

proof fn slots_fill_panel(
  slots: [Slot],
  panel: layout.Panel,
  moments: [Int],
  intervals: [Interval],
  scale: Scale,
  page: Page,
) {
  require ruler.are_slots_of(slots, panel, moments, intervals, scale)
  require layout.is_in_order(panel, page) and layout.has_fair_widths(panel, intervals, scale, page)
  require layout.stops_at_open_end(panel, intervals)
  claim is_panel(slots, page.width)

  prove every n, slot in slots {
    layout.is_fair_width(slot.end - slot.start, intervals, panel.first + n, scale, page)
  }
}

// A panel stops at the first moment that ends a window, so it can't get past its own window's end.
proof fn panel_stays_in_window(slots: [Slot], first: Int, moments: [Int], windows: [Window]) {
  require is_rising(moments) and fills_windows(moments, windows)
  require slots.size > 0 and 0 <= first and first + slots.size <= moments.size
  require every n, slot in slots { slot.time == moments[first + n] }
  require every i in first..first + slots.size - 1 { not ends_window(windows, moments[i]) }
  claim is_in_one_window(slots, windows)
}
