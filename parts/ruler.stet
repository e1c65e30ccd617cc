// Draws the top of a panel: each moment's time, and a line that shows where the scale breaks.
import ./glyphs { Charset, Glyph }
import ./layout { Interval, Panel }
import ./scale { Fit, Scale }
import ./text { Row }

// A moment in its panel. It's drawn at `start`, and the values that it led to are drawn up to
// `end`.
pub data Slot { time: Int, start: Int, end: Int, fit: Fit }

// The fit comes from the columns that an interval ended up with, whatever the reason for them.
pub fn slots(panel: Panel, moments: [Int], intervals: [Interval], scale: Scale) -> List<Slot> {
  List.filled_by(panel.edges.size - 1, n => {
    start = panel.edges[n]
    end = panel.edges[n + 1]
    fit = intervals[panel.first + n].span.fit(scale, end - start)
    Slot { time: moments[panel.first + n], start, end, fit }
  })
}

// Fills the rest of a slot with a stroke, and cuts that with the gap mark if time is compressed.
pub fn Slot.finish(self, edit row: Row, stroke: Glyph, charset: Charset) {
  gap_column = max(@start + 1, @end - 2)
  if @fit == :compressed and row.columns <= gap_column {
    row.fill_to(gap_column, stroke.text(charset))
    row.write(Glyph.gap.text(charset))
  }

  row.fill_to(@end, stroke.text(charset))
}

pub fn time_label(time: Int, origin: Int) -> Text { (i128(time) - origin).text() }

pub fn time_room(time: Int, origin: Int) -> Size {
  claim result == signed_decimal(time - origin).size + 1

  time_label(time, origin).size + 1
}

pub fn draw_times(slots: [Slot], origin: Int) -> Text {
  var row = Row()
  for slot in slots {
    row.fill_to(slot.start, " ")
    row.write(time_label(slot.time, origin))
  }

  row.text
}

pub fn draw_line(slots: [Slot], charset: Charset) -> Text {
  var row = Row()
  for slot in slots {
    row.write(Glyph.tick.text(charset))
    match slot.fit {
      :to_scale | :compressed => slot.finish(edit row, :line, charset)
      :widened => slot.finish(edit row, :widened, charset)
      :open_ended => {}
    }
  }

  row.text
}

// The slots fill the first columns of this width, side by side, and each has at least two.
pub spec fn is_panel(slots: [Slot], width: Int) -> Bool {
  slots.size > 0 and every n, slot in slots {
    slot.start == (if n == 0 { 0 } else { slots[n - 1].end })
      and slot.start + 2 <= slot.end <= width
  }
}
