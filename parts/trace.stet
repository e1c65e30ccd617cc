// Draws one track across one panel.
import unicode
import ./glyphs { Charset, Glyph }
import ./history { History, Step }
import ./ruler { Slot }
import ./strip { Strip }
import ./text { printable }
import ./track { Value }

// Every track has a lower row. One that's ever on or off has an upper row too.
pub type Tier = upper | lower

// `start` is the picture's first moment, and `width` is the most columns that a trace can take.
pub data Pen { charset: Charset, start: Int, width: Int }

pub fn has_upper_tier(history: History) -> Bool {
  history.changes.any(change => change.value is :on | :off)
}

// An unknown value that lasted no time is only named in a note, so it isn't shaded.
pub fn Pen.draws_shade(self, history: History) -> Bool {
  history.step_at(@start).after == :unknown or history.changes.any(change => {
    change.value == :unknown and history.step_at(change.at).after == :unknown
  })
}

// A label follows its band's edge, and has a space on each side.
const label_margin = 3

// Returns the columns that a value's label needs, counted from its edge, if it has a label.
pub fn Pen.label_room(self, value: Value) -> Size? {
  unicode.display_width(try @label(value)) + label_margin
}

// A label is shortened only if a whole panel can't hold it.
fn Pen.label(self, value: Value) -> Text? {
  :state(label) = value else return none
  unicode.truncate(printable(label), @width - label_margin, Glyph.ellipsis.text(@charset))
}

pub fn Pen.draw(self, history: History, slots: [Slot], tier: Tier) -> Strip {
  var row = Strip(@charset)
  for slot in slots {
    step = history.step_at(slot.time)
    if writes_value(slot, step) {
      if row.columns != slot.start { panic("the layout leaves room for each label") }
      glyph = opening(step, tier, is_first: slot.time == @start)
      if tier == :lower and @label(step.after) is some(label) {
        row.put_labeled(glyph, label)
      } else {
        row.put(glyph)
      }
    }

    level = stroke(step.after, tier)
    for column in row.columns..slot.end { row.put(slot.glyph_at(column, level)) }
  }

  row
}

// Spells out what a slot has no room to show: values that lasted no time, or a shortened label.
pub fn Pen.note(self, history: History, slot: Slot) -> Text? {
  step = history.step_at(slot.time)
  if not step.brief.is_empty() {
    values = [step.before] + step.brief + [step.after]
    return values.map(value => describe(value)).join(" {Glyph.arrow.text(@charset)} ")
  }

  if not writes_value(slot, step) { return none }
  in_full = describe(step.after)
  if (try @label(step.after)) != in_full { in_full } else { none }
}

// A value is written out at the start of a panel, whether or not it has changed.
fn writes_value(slot: Slot, step: Step) -> Bool { slot.start == 0 or step.is_change() }

fn describe(value: Value) -> Text {
  match value {
    :off => "off"
    :on => "on"
    :state(label) => printable(label)
    :unknown => "unknown"
  }
}

// What goes in a moment's own column. The values that a picture opens with have no edge, since
// nothing says that they began just then.
fn opening(step: Step, tier: Tier, is_first: Bool) -> Glyph {
  if not step.brief.is_empty() { return :flicker }
  if is_first or not step.is_change() { return stroke(step.after, tier) }
  edge(tier, stroke(step.before, tier), stroke(step.after, tier))
}

table stroke(value: Value, tier: Tier) -> Glyph {
  :on       | :upper => :line
  :off      | :lower => :line
  :state(_) | :lower => :band
  :unknown  | _      => :shade
  _         | _      => :blank
}

// Joins the strokes on either side of a change.
table edge(tier: Tier, left: Glyph, right: Glyph) -> Glyph {
  _      | :band | :band => :band_change
  _      | :band | _     => :band_end
  _      | _     | :band => :band_start
  :upper | :line | _     => :fall_top
  :upper | _     | :line => :rise_top
  :lower | :line | _     => :rise_bottom
  :lower | _     | :line => :fall_bottom
  _      | _     | _     => :edge
}
