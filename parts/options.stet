// What the caller can choose about a picture.
import ./events { Event }
import ./focus { Focus }
import ./glyphs { Charset }
import ./scale { Positive, Scale }
import ./text { printable }

// In 40 columns, the widest margin (18) still leaves room for the longest time and a space (22).
pub type Width = Int where it >= 40

pub data Options {
  // No line is wider than this many columns.
  width: Width = 80,
  // What time is counted in, such as "ms". It names the ruler.
  unit: Text = "",
  // This is subtracted from each time that's shown, to keep long timestamps short.
  origin: Int = 0,
  // If this is none, a round scale is chosen that keeps the picture compact and has few breaks.
  scale: Scale? = none,
  // An interval that would take more columns than this is compressed, as far as its labels and the
  // gap mark allow.
  idle_width: Positive = 24,
  charset: Charset = :unicode,
  // Times to point at, in any order. Each gets a column, a numbered mark and a note.
  events: List<Event> = [],
  // If there are events, only the time around them is drawn, and the other changes are counted.
  focus: Focus? = none,
  // This many panels are kept from the end, and any that has an event. Other changes are counted.
  last_panels: Positive? = none,
}

pub fn Options.heading(self) -> Text {
  unit = printable(@unit)
  if unit.is_empty() { "time" } else { unit }
}
