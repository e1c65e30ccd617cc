// What has been written stays in the picture as more is added.
part of chart

proof fn rows_stay(before: [u8], after: [u8]) {
  require before.is_prefix_of(after)
  claim every row: Strip {
    if has_row(before, row.text) { has_row(after, row.text) }
  }
}

proof fn panels_stay(before: [u8], after: [u8], plan: Plan, panels: [List<Slot>]) {
  require before.is_prefix_of(after) and has_panels(before, plan, panels)
  claim has_panels(after, plan, panels)
}

proof fn one_more_panel(before: [u8], after: [u8], text: [u8], plan: Plan, panels: [List<Slot>]) {
  require panels.size > 0 and has_panels(before, plan, panels[..panels.size - 1])
  require is_panel_text(text, plan, panels[panels.size - 1])
  require after == before + text or after == before + ['\n'] + text
  claim has_panels(after, plan, panels)

  start = after.size - text.size
  panels_stay(before, after[..start], plan, panels[..panels.size - 1])
  prove after[start..after.size] == text
}
