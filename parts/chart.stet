// Writes a planned picture: the tracks' names on the left, and the ruler and traces beside them.
part chart_lemmas

import unicode { display_width }
import ./events { points_at }
import ./lane { Lane }
import ./legend { Legend }
import ./options { Options }
import ./plan { Plan }
import ./ruler { Slot, is_marked }
import ./strip { Strip }
import ./text { printable }
import ./trace { Tier, draws_shade }
import ./track { Change, Track }
import ./wrap { wrap }

type Chart { plan: Plan, options: Options }

pub fn draw(tracks: [Track], options: Options) -> Text {
  claim if Plan.of(tracks, options) is some(plan) { has_panels(result.bytes, plan, plan.kept) }

  plan = Plan.of(tracks, options) else return ""
  chart = Chart { plan, options }
  var picture = ""
  for index, slots in chart.plan.kept {
    // The panels so far stay in the picture, whatever is written after them.
    invariant has_panels(picture.bytes, chart.plan, chart.plan.kept[..index])

    spec before = picture.bytes
    chart.add_not_shown(edit picture, place: index)
    begin_paragraph(edit picture)
    spec begun = picture.bytes
    proof panels_stay(before, begun, chart.plan, chart.plan.kept[..index])
    panel = chart.panel(slots)
    picture.add(panel)
    spec drawn = picture.bytes
    proof one_more_panel(begun, drawn, panel.bytes, chart.plan, chart.plan.kept[..index + 1])
    chart.add_notes(edit picture, slots)

    // The notes only add to the text, so the new panel stays in it too.
    proof panels_stay(drawn, picture.bytes, chart.plan, chart.plan.kept[..index + 1])
  }

  chart.add_not_shown(edit picture, place: chart.plan.kept.size)
  chart.add_legend(edit picture)
  picture
}

fn Chart.panel(self, slots: [Slot]) -> Text {
  proved require @plan.panels.has(slots)
  claim is_panel_text(result.bytes, @plan, slots)

  var text = ""
  @add_row(edit text, @options.heading(), "", ruler.draw_times(slots, @options.origin))
  line = ruler.draw_line(slots, @options.charset)
  @add_row(edit text, "", "", line.text)
  for done, lane in @plan.lanes {
    invariant every drawn in @plan.lanes[..done] { has_lane(text.bytes, @plan, drawn, slots) }

    spec before = text.bytes
    @add_lane(edit text, lane, slots)
    proof rows_stay(before, text.bytes)
  }

  marks = @plan.events.draw(slots, @options.charset)
  spec traces = text.bytes
  if marks.columns > 0 { @add_row(edit text, "", "", marks.text) }
  proof rows_stay(traces, text.bytes)
  text
}

fn Chart.add_lane(self, edit text: Text, lane: Lane, slots: [Slot]) {
  proved require @plan.panels.has(slots) and @plan.lanes.has(lane)
  claim (old text).bytes.is_prefix_of(text.bytes) and has_lane(text.bytes, @plan, lane, slots)

  lower = @plan.pen.draw(lane.history, slots, :lower)
  if not lane.is_tall { return @add_row(edit text, lane.name, "", lower.text) }

  // A line that stays level doesn't show whether it's high or low, so the margin says.
  value = lane.history.step_at(slots[0].time).after
  upper = @plan.pen.draw(lane.history, slots, :upper)
  @add_row(edit text, lane.name, if value == :on { "on " } else { "" }, upper.text)
  spec before = text.bytes
  @add_row(edit text, "", if value == :off { "off " } else { "" }, lower.text)
  proof rows_stay(before, text.bytes)
}

fn Chart.add_notes(self, edit picture: Text, slots: [Slot]) {
  claim (old picture).bytes.is_prefix_of(picture.bytes)

  for slot in slots {
    for note in @plan.events.notes(slot.time, @options.origin) { @add_wrapped(edit picture, note) }
  }

  for slot in slots {
    for lane in @plan.lanes {
      note = @plan.pen.note(lane.history, slot) else continue
      time = ruler.time_label(slot.time, @options.origin)
      @add_wrapped(edit picture, "* {lane.name} at {time}: {note}")
    }
  }
}

// Counts the changes that are left out before the kept panel at this index, or after the last.
fn Chart.add_not_shown(self, edit picture: Text, place: Size) {
  claim (old picture).bytes.is_prefix_of(picture.bytes)

  counts = @plan.lanes.filter_map(lane => {
    count = try count_of(@plan.left_out(lane.history, place), @options.origin)
    "{lane.name} {count}"
  })

  if counts.is_empty() { return }
  begin_paragraph(edit picture)
  @add_wrapped(edit picture, "Not shown: {counts.join("; ")}")
}

// Says how many changes there are and when, if there are any.
fn count_of(changes: [Change], origin: Int) -> Text? {
  first = ruler.time_label((try changes.first()).at, origin)
  last = ruler.time_label((try changes.last()).at, origin)
  count = if changes.size == 1 { "1 change" } else { "{changes.size} changes" }
  if first == last { "{count} at {first}" } else { "{count} from {first} to {last}" }
}

fn Chart.add_legend(self, edit picture: Text) {
  claim (old picture).bytes.is_prefix_of(picture.bytes)

  fits = Set.of(@plan.kept.flat_map(slots => slots.map(slot => slot.fit)))
  has_unknown = @plan.lanes.any(lane => {
    @plan.kept.any(slots => draws_shade(lane.history, ruler.time_covered(slots)))
  })

  unit = printable(@options.unit)
  legend = Legend { scale: @plan.scale, unit, origin: @options.origin, fits, has_unknown }
  entries = legend.entries(@options.charset)
  if entries.is_empty() { return }
  begin_paragraph(edit picture)

  // The entries share a line if they can, and otherwise each starts its own.
  together = entries.join(", ")
  if display_width(together) <= @options.width { return add_line(edit picture, together) }
  for entry in entries { @add_wrapped(edit picture, entry) }
}

fn Chart.add_row(self, edit picture: Text, name: Str, level: Str, drawing: Str) {
  claim (old picture).bytes.is_prefix_of(picture.bytes) and has_row(picture.bytes, drawing)

  name_fits = display_width(name) <= @plan.margin.name_width
  if not name_fits { @add_wrapped(edit picture, name) }
  var line = unicode.pad_end(if name_fits { name } else { "" }, @plan.margin.name_width)
  line.add(level.pad_start(@plan.margin.level_width))
  line.add(drawing)
  add_line(edit picture, line)
}

fn Chart.add_wrapped(self, edit picture: Text, words: Str) {
  claim (old picture).bytes.is_prefix_of(picture.bytes)

  for line in wrap(words, @options.width) { add_line(edit picture, line) }
}

fn begin_paragraph(edit picture: Text) {
  if not picture.is_empty() { picture.push('\n') }
}

fn add_line(edit picture: Text, line: Str) {
  picture.add(line.trim_end())
  picture.push('\n')
}

// Each of the panels is somewhere in the picture, below the one before it.
pub spec fn has_panels(picture: [u8], plan: Plan, panels: [List<Slot>]) -> Bool {
  last = panels.last() else return true
  any end in 0..=picture.size {
    any start in 0..=end {
      is_panel_text(picture[start..end], plan, last)
        and has_panels(picture[..start], plan, panels[..panels.size - 1])
    }
  }
}

// The text has a ruler with the slots' marks, a trace of every track across them, and a pointer at
// each of their events.
pub spec fn is_panel_text(text: [u8], plan: Plan, slots: [Slot]) -> Bool {
  opaque

  has_ruler(text, slots)
    and has_pointers(text, plan, slots)
    and every lane in plan.lanes { has_lane(text, plan, lane, slots) }
}

pub spec fn has_pointers(text: [u8], plan: Plan, slots: [Slot]) -> Bool {
  every slot in slots {
    if plan.events.in_order.any(event => event.at == slot.time) {
      any row: Strip {
        has_row(text, row.text) and points_at(row.cells, slot, plan.events.in_order)
      }
    }
  }
}

pub spec fn has_ruler(text: [u8], slots: [Slot]) -> Bool {
  any line: Strip {
    has_row(text, line.text) and every slot in slots { is_marked(slot, line.cells) }
  }
}

pub spec fn has_lane(text: [u8], plan: Plan, lane: Lane, slots: [Slot]) -> Bool {
  has_trace(text, plan, lane, slots, :lower)
    and (not lane.is_tall or has_trace(text, plan, lane, slots, :upper))
}

pub spec fn has_trace(text: [u8], plan: Plan, lane: Lane, slots: [Slot], tier: Tier) -> Bool {
  any row: Strip {
    has_row(text, row.text)
      and every slot in slots { plan.pen.shows(row.cells, lane.history, slot, tier) }
  }
}

// A line of the text ends with this drawing, apart from its trailing spaces.
pub spec fn has_row(text: [u8], drawing: Str) -> Bool {
  opaque
  text.contains(drawing.trim_end().bytes + ['\n'])
}
