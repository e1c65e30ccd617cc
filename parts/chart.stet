// Puts the picture together: the tracks' names on the left, and the ruler and traces beside them.
import unicode { display_width }
import ./glyphs { Charset }
import ./history { History }
import ./layout { Interval, Label, Page }
import ./legend { Legend }
import ./ruler { Slot }
import ./scale { Fit, Positive, Scale, Span }
import ./text { printable, wrap }
import ./trace { Pen, has_upper_tier }
import ./track { Track }
import ./zoom

// In 40 columns, the widest margin (18) still leaves room for the longest time and a space (22).
pub type Width = Int where it >= 40

pub data Options {
  // No line is wider than this many columns.
  width: Width = 80,
  // What time is counted in, such as "ms". It names the ruler.
  unit: Text = "",
  // This is subtracted from each time that's shown, to keep long timestamps short.
  origin: Int = 0,
  // If this is none, a round scale is chosen that keeps the picture compact and has few breaks.
  scale: Scale? = none,
  // An interval that would take more columns than this is compressed, as far as its labels and the
  // gap mark allow.
  idle_width: Positive = 24,
  charset: Charset = :unicode,
}

// A track that's ready to be drawn.
data Lane { name: Text, history: History, is_tall: Bool }

// The margin holds the names, and then the word "on" or "off" if any track is a flag.
data Margin { name_width: Int, level_width: Int }

type Chart { lanes: List<Lane>, margin: Margin, pen: Pen, options: Options }

pub fn draw(tracks: [Track], options: Options) -> Text {
  histories = tracks.map(track => History(track.changes))
  moments = history.moments(histories, history.bounds(tracks))
  start = moments.first() else return ""
  chart = Chart(tracks, histories, start, options)
  intervals = chart.intervals(moments)
  page = Page { width: chart.pen.width, idle_width: options.idle_width }
  scale = options.scale else zoom.best_scale(intervals, page)

  var picture = "", fits = Set<Fit>()
  for index, panel in layout.lay_out(intervals, scale, page) {
    if index > 0 { picture.add("\n") }
    slots = ruler.slots(panel, moments, intervals, scale)
    chart.add_panel(edit picture, slots)
    chart.add_notes(edit picture, slots)
    for slot in slots { fits.add(slot.fit) }
  }

  chart.add_legend(edit picture, scale, fits)
  picture
}

fn Chart.new(
  tracks: [Track],
  take histories: List<History>,
  start: Int,
  options: Options,
) -> Chart {
  var lanes = List<Lane>()
  for index, history in take histories {
    is_tall = has_upper_tier(history)
    lanes.push(Lane { name: printable(tracks[index].name), history, is_tall })
  }

  // A name that would take over a third of the width gets a line to itself instead.
  name_widths =
    (lanes.map(lane => lane.name) + [options.heading()]).map(name => display_width(name))
  margin = Margin {
    name_width: name_widths.filter(width => width <= options.width / 3).max() else 0,
    level_width: if lanes.any(lane => lane.is_tall) { " off ".size } else { 2 },
  }

  width = options.width - margin.name_width - margin.level_width
  Chart { lanes, margin, pen: Pen { charset: options.charset, start, width }, options }
}

fn Options.heading(self) -> Text {
  if @unit.is_empty() { "time" } else { printable(@unit) }
}

// Lists what has to be shown from each moment to the next.
fn Chart.intervals(self, moments: [Int]) -> List<Interval> {
  var intervals = List.filled_by(moments.size, index => {
    end = moments.get(index + 1).map(time => @elapsed(time))
    time = Label {
      since: index,
      room: ruler.time_room(moments[index], @options.origin),
      ends: true,
    }

    Interval { span: Span { start: @elapsed(moments[index]), end }, labels: [time] }
  })

  for lane in @lanes {
    changes = lane.history.changes
    for n, change in changes {
      room = @pen.label_room(change.value) else continue
      since = moments.partition_point(time => time < change.at)
      next = changes.get(n + 1)
      until = next.map(c => moments.partition_point(time => time < c.at)) else moments.size
      for index in since..until {
        intervals[index].labels.push(Label { since, room, ends: index + 1 == until })
      }
    }
  }

  intervals
}

fn Chart.elapsed(self, time: Int) -> u64 { u64(i128(time) - @pen.start) }

fn Chart.add_panel(self, edit picture: Text, slots: [Slot]) {
  @add_row(edit picture, @options.heading(), "", ruler.draw_times(slots, @options.origin))
  @add_row(edit picture, "", "", ruler.draw_line(slots, @options.charset))
  for lane in @lanes {
    lower = @pen.draw(lane.history, slots, :lower)
    if not lane.is_tall {
      @add_row(edit picture, lane.name, "", lower)
      continue
    }

    // A line that stays level doesn't show whether it's high or low, so the margin says.
    value = lane.history.step_at(slots[0].time).after
    upper = @pen.draw(lane.history, slots, :upper)
    @add_row(edit picture, lane.name, if value == :on { "on " } else { "" }, upper)
    @add_row(edit picture, "", if value == :off { "off " } else { "" }, lower)
  }
}

fn Chart.add_notes(self, edit picture: Text, slots: [Slot]) {
  for slot in slots {
    for lane in @lanes {
      note = @pen.note(lane.history, slot) else continue
      time = ruler.time_label(slot.time, @options.origin)
      @add_wrapped(edit picture, "* {lane.name} at {time}: {note}")
    }
  }
}

fn Chart.add_legend(self, edit picture: Text, scale: Scale, take fits: Set<Fit>) {
  has_unknown = @lanes.any(lane => @pen.draws_shade(lane.history))
  unit = printable(@options.unit)
  legend = Legend { scale, unit, origin: @options.origin, fits, has_unknown }
  entries = legend.entries(@options.charset)
  if entries.is_empty() { return }
  picture.add("\n")

  // The entries share a line if they can, and otherwise each starts its own.
  together = entries.join(", ")
  if display_width(together) <= @options.width { return add_line(edit picture, together) }
  for entry in entries { @add_wrapped(edit picture, entry) }
}

fn Chart.add_row(self, edit picture: Text, name: Str, level: Str, drawing: Str) {
  name_fits = display_width(name) <= @margin.name_width
  if not name_fits { @add_wrapped(edit picture, name) }
  var line = unicode.pad_end(if name_fits { name } else { "" }, @margin.name_width)
  line.add(level.pad_start(@margin.level_width))
  line.add(drawing)
  add_line(edit picture, line)
}

fn Chart.add_wrapped(self, edit picture: Text, words: Str) {
  for line in wrap(words, @options.width) { add_line(edit picture, line) }
}

fn add_line(edit picture: Text, line: Str) {
  picture.add(line.trim_end())
  picture.push('\n')
}
