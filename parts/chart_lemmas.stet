// What has been written stays in the picture as more is added.
part of chart

proof fn rows_stay(before: [u8], after: [u8]) {
  require before.is_prefix_of(after)
  claim every row: Strip {
    if has_row(before, row.text) { has_row(after, row.text) }
  }
}

proof fn panels_stay(before: [u8], after: [u8], plan: Plan, panels: [List<Slot>]) {
  require before.is_prefix_of(after) and has_panels(before, plan, panels)
  claim has_panels(after, plan, panels)
}

// Whatever is in a panel's text is in the whole picture.
pub proof fn rows_are_in_picture(picture: [u8], plan: Plan, p: Int) {
  require has_panels(picture, plan, plan.kept) and 0 <= p < plan.kept.size
  claim has_ruler(picture, plan.kept[p])
    and has_pointers(picture, plan, plan.kept[p])
    and every lane in plan.lanes { has_lane(picture, plan, lane, plan.kept[p]) }

  panel_is_in_picture(picture, plan, plan.kept, p)
}

proof fn panel_is_in_picture(picture: [u8], plan: Plan, panels: [List<Slot>], p: Int) {
  require has_panels(picture, plan, panels) and 0 <= p < panels.size
  claim is_panel_text(picture, plan, panels[p])
  decreases panels.size

  prove every end in 0..=picture.size {
    every start in 0..=end {
      if is_panel_text(picture[start..end], plan, panels[panels.size - 1])
          and has_panels(picture[..start], plan, panels[..panels.size - 1]) {
        is_panel_text(picture, plan, panels[p])
      }
    }
  } by {
    if p + 1 == panels.size {
      part_is_in_whole(picture, start, end, plan, panels[p])
    } else {
      panel_is_in_picture(picture[..start], plan, panels[..panels.size - 1], p)
      part_is_in_whole(picture, 0, start, plan, panels[p])
    }
  }
}

proof fn part_is_in_whole(picture: [u8], start: Int, end: Int, plan: Plan, slots: [Slot]) {
  require 0 <= start <= end <= picture.size and is_panel_text(picture[start..end], plan, slots)
  claim is_panel_text(picture, plan, slots)

  prove every row: Strip {
    if has_row(picture[start..end], row.text) { has_row(picture, row.text) }
  }
}

proof fn one_more_panel(before: [u8], after: [u8], text: [u8], plan: Plan, panels: [List<Slot>]) {
  require panels.size > 0 and has_panels(before, plan, panels[..panels.size - 1])
  require is_panel_text(text, plan, panels[panels.size - 1])
  require after == before + text
  claim has_panels(after, plan, panels)

  start = after.size - text.size
  prove after[start..after.size] == text
}
