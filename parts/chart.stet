// Writes a planned picture: the tracks' names on the left, and the ruler and traces beside them.
import unicode { display_width }
import ./legend { Legend }
import ./options { Options }
import ./plan { Plan }
import ./ruler { Slot }
import ./text { printable, wrap }
import ./track { Track }

type Chart { plan: Plan, options: Options }

pub fn draw(tracks: [Track], options: Options) -> Text {
  plan = Plan.of(tracks, options) else return ""
  chart = Chart { plan, options }
  var picture = ""
  for index, slots in chart.plan.panels {
    if index > 0 { picture.add("\n") }
    chart.add_panel(edit picture, slots)
    chart.add_notes(edit picture, slots)
  }

  chart.add_legend(edit picture)
  picture
}

fn Chart.add_panel(self, edit picture: Text, slots: [Slot]) {
  proved require @plan.panels.has(slots)

  @add_row(edit picture, @options.heading(), "", ruler.draw_times(slots, @options.origin))
  @add_row(edit picture, "", "", ruler.draw_line(slots, @options.charset).text)
  for lane in @plan.lanes {
    lower = @plan.pen.draw(lane.history, slots, :lower).text
    if not lane.is_tall {
      @add_row(edit picture, lane.name, "", lower)
      continue
    }

    // A line that stays level doesn't show whether it's high or low, so the margin says.
    value = lane.history.step_at(slots[0].time).after
    upper = @plan.pen.draw(lane.history, slots, :upper).text
    @add_row(edit picture, lane.name, if value == :on { "on " } else { "" }, upper)
    @add_row(edit picture, "", if value == :off { "off " } else { "" }, lower)
  }
}

fn Chart.add_notes(self, edit picture: Text, slots: [Slot]) {
  for slot in slots {
    for lane in @plan.lanes {
      note = @plan.pen.note(lane.history, slot) else continue
      time = ruler.time_label(slot.time, @options.origin)
      @add_wrapped(edit picture, "* {lane.name} at {time}: {note}")
    }
  }
}

fn Chart.add_legend(self, edit picture: Text) {
  fits = Set.of(@plan.panels.flat_map(slots => slots.map(slot => slot.fit)))
  has_unknown = @plan.lanes.any(lane => @plan.pen.draws_shade(lane.history))
  unit = printable(@options.unit)
  legend = Legend { scale: @plan.scale, unit, origin: @options.origin, fits, has_unknown }
  entries = legend.entries(@options.charset)
  if entries.is_empty() { return }
  picture.add("\n")

  // The entries share a line if they can, and otherwise each starts its own.
  together = entries.join(", ")
  if display_width(together) <= @options.width { return add_line(edit picture, together) }
  for entry in entries { @add_wrapped(edit picture, entry) }
}

fn Chart.add_row(self, edit picture: Text, name: Str, level: Str, drawing: Str) {
  name_fits = display_width(name) <= @plan.margin.name_width
  if not name_fits { @add_wrapped(edit picture, name) }
  var line = unicode.pad_end(if name_fits { name } else { "" }, @plan.margin.name_width)
  line.add(level.pad_start(@plan.margin.level_width))
  line.add(drawing)
  add_line(edit picture, line)
}

fn Chart.add_wrapped(self, edit picture: Text, words: Str) {
  for line in wrap(words, @options.width) { add_line(edit picture, line) }
}

fn add_line(edit picture: Text, line: Str) {
  picture.add(line.trim_end())
  picture.push('\n')
}
