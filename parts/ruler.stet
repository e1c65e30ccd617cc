// Draws the top of a panel: each moment's time, and a line that shows where the scale breaks.
import ./content { Interval }
import ./glyphs { Charset, Glyph }
import ./history { Window }
import ./layout { Panel }
import ./scale { Fit, Scale }
import ./strip { Cell, Strip }

// A moment in its panel. It's drawn at `start`, and the values that it led to are drawn up to
// `end`.
pub data Slot { time: Int, start: Int, end: Int, fit: Fit }

// The fit comes from the columns that an interval ended up with, whatever the reason for them.
pub fn slots(panel: Panel, moments: [Int], intervals: [Interval], scale: Scale) -> List<Slot> {
  claim are_slots_of(result, panel, moments, intervals, scale)

  List.filled_by(panel.edges.size - 1, n => {
    start = panel.edges[n]
    end = panel.edges[n + 1]
    fit = intervals[panel.first + n].span.fit(scale, end - start)
    Slot { time: moments[panel.first + n], start, end, fit }
  })
}

// The time from a panel's first tick to its last.
pub fn time_covered(slots: [Slot]) -> Window {
  Window { start: slots[0].time, end: slots[slots.size - 1].time }
}

// What a stroke looks like in one of a slot's columns. A compressed slot has the gap mark in one.
pub fn Slot.glyph_at(self, column: Int, stroke: Glyph) -> Glyph {
  if @fit == :compressed and column == @end - 2 { :gap } else { stroke }
}

pub fn time_label(time: Int, origin: Int) -> Text { (i128(time) - origin).text() }

pub fn time_room(time: Int, origin: Int) -> Size {
  claim result == signed_decimal(time - origin).size + 1

  time_label(time, origin).size + 1
}

// A time is ASCII, so each of the row's bytes is one column.
pub fn draw_times(slots: [Slot], origin: Int) -> Text {
  var row = ""
  for slot in slots {
    while row.size < slot.start { row.push(' ') }
    row.add(time_label(slot.time, origin))
  }

  row
}

pub fn draw_line(slots: [Slot], charset: Charset) -> Strip {
  proved require is_row(slots)
  claim every slot in slots { is_marked(slot, result.cells) }

  var line = Strip(charset)
  for done, slot in slots {
    invariant is_drawn_up_to(line.cells, slots[..done])

    for column in slot.start..slot.ruler_end() {
      invariant line.columns == column and is_drawn_up_to(line.cells[..slot.start], slots[..done])
      invariant every c in slot.start..column {
        line.cells[c] == Cell { glyph: slot.ruler_glyph(c), label: none }
      }

      line.put(slot.ruler_glyph(column))
    }
  }

  line
}

// The ruler stops at the tick of a window's last moment.
fn Slot.ruler_end(self) -> Int {
  if @fit == :open_ended { @start + 1 } else { @end }
}

fn Slot.ruler_glyph(self, column: Int) -> Glyph {
  if column == @start { return :tick }
  @glyph_at(column, if @fit == :widened { :widened } else { :line })
}

// The slots have the panel's columns, and its moments' times.
pub spec fn are_slots_of(
  slots: [Slot],
  panel: Panel,
  moments: [Int],
  intervals: [Interval],
  scale: Scale,
) -> Bool {
  opaque
  slots.size == panel.edges.size - 1 and every n, slot in slots {
    slot.start == panel.edges[n]
      and slot.end == panel.edges[n + 1]
      and moments.get(panel.first + n) == slot.time
      and intervals.get(panel.first + n) is some(interval)
      and interval.span.has_fit(slot.fit, scale, slot.end - slot.start)
  }
}

// The slot has a tick in its first column, and one piece of ruler in each of the others. It has the
// gap mark just if it's compressed, and dots just if it's widened.
pub spec fn is_marked(slot: Slot, line: [Cell]) -> Bool {
  end = if slot.fit == :open_ended { slot.start + 1 } else { slot.end }
  0 <= slot.start < end <= line.size
    and (every column in slot.start..end {
      (line[column].glyph == :tick) == (column == slot.start)
        and line[column].glyph is some(:tick | :line | :widened | :gap)
        and line[column].label is none
    })
    and (any column in slot.start..end { line[column].glyph == :gap }) == (slot.fit == :compressed)
    and (any column in slot.start..end { line[column].glyph == :widened }) == (slot.fit == :widened)
}

spec fn is_drawn_up_to(line: [Cell], slots: [Slot]) -> Bool {
  line.size == (slots.last()?.ruler_end() else 0) and every slot in slots { is_marked(slot, line) }
}

// The slots lie side by side from column 0, and only the last can be open-ended. Each has at least
// two columns, and a compressed one has four, so that its mark can't hide a value.
pub spec fn is_row(slots: [Slot]) -> Bool {
  every n, slot in slots {
    slot.start == (if n == 0 { 0 } else { slots[n - 1].end })
      and slot.end - slot.start >= (if slot.fit == :compressed { 4 } else { 2 })
      and (slot.fit != :open_ended or n + 1 == slots.size)
  }
}

pub spec fn is_panel(slots: [Slot], width: Int) -> Bool {
  slots.size > 0 and is_row(slots) and every slot in slots { slot.end <= width }
}
