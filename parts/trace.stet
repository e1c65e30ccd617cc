// Draws one track across one panel.
import unicode
import ./burst
import ./glyphs { Charset, Glyph }
import ./history { History, Step, Window, value_at }
import ./ruler { Slot, is_row }
import ./strip { Cell, Strip }
import ./text { printable, printable_within }
import ./track { Value }

// Every track has a lower row. One that's ever on or off has an upper row too.
pub type Tier = upper | lower

// `start` is the unfocused picture's first moment, and `width` is the most columns that a trace can
// take.
pub data Pen { charset: Charset, start: Int, width: Int }

// An unknown value that lasted no time is only named in a note, so it isn't shaded.
pub fn draws_shade(history: History, window: Window) -> Bool {
  history.step_at(window.start).after == :unknown or history.changes_in(window).any(change => {
    change.value == :unknown and history.step_at(change.at).after == :unknown
  })
}

// A label follows its band's edge, and has a space on each side.
const label_margin = 3

// Returns the columns that a value's label needs, counted from its edge, if it has a label.
pub fn Pen.label_room(self, value: Value) -> Size? {
  unicode.display_width(try @label(value)) + label_margin
}

// A label is shortened only if a whole panel can't hold it.
fn Pen.label(self, value: Value) -> Text? {
  :state(label) = value else return none
  printable_within(label, @width - label_margin, Glyph.ellipsis.text(@charset))
}

pub fn Pen.draw(self, history: History, slots: [Slot], tier: Tier) -> Strip {
  proved require is_row(slots) and skips_no_change(slots, history)
  claim every slot in slots { @shows(result.cells, history, slot, tier) }

  var row = Strip(@charset)
  for done, slot in slots {
    invariant every drawn in slots[..done] { @shows(row.cells, history, drawn, tier) }
    invariant if slots[..done].last() is some(last) {
      is_label_or_nothing(row.cells, last.end, value_at(history.changes, last.time), tier)
    } else {
      row.columns == 0
    }

    spec before = row.cells
    step = history.step_at(slot.time)
    if writes_value(slot, step) {
      if row.columns != slot.start { panic("the layout leaves room for each label") }
      glyph = opening(step, tier, is_first: slot.time == @start)
      if tier == :lower and @label(step.after) is some(label) {
        row.put_labeled(glyph, label)
      } else {
        row.put(glyph)
      }
    }

    level = stroke(step.after, tier)
    spec opened = row.cells
    for column in row.columns..slot.end {
      invariant row.cells
        == opened + range_list(opened.size, column)
          .map(c => Cell { glyph: slot.glyph_at(c, level), label: none })

      row.put(slot.glyph_at(column, level))
    }

    // The row only grows, so it still shows the earlier slots.
    prove before.is_prefix_of(row.cells)
    prove @shows(row.cells, history, slot, tier)
  }

  row
}

// Spells out what a slot has no room to show: values that lasted no time, or a shortened label.
pub fn Pen.note(self, history: History, slot: Slot) -> Text? {
  step = history.step_at(slot.time)
  if not step.brief.is_empty() {
    values = [step.before] + step.brief.map(change => change.value) + [step.after]
    arrow = " {Glyph.arrow.text(@charset)} "
    return burst.items(values).map(item => describe_item(item, arrow)).join(arrow)
  }

  if not writes_value(slot, step) { return none }
  in_full = describe(step.after)
  if (try @label(step.after)) != in_full { in_full } else { none }
}

// A value is written out at the start of a panel, whether or not it has changed.
fn writes_value(slot: Slot, step: Step) -> Bool { slot.start == 0 or step.is_change() }

fn describe_item(item: burst.Item, arrow: Str) -> Text {
  match item {
    :single(value) => describe(value)
    :pairs(first, second, count) => "({describe(first)}{arrow}{describe(second)}) {count} times"
  }
}

fn describe(value: Value) -> Text {
  match value {
    :off => "off"
    :on => "on"
    :state(label) => printable(label)
    :unknown => "unknown"
  }
}

// What goes in a moment's own column. The values that a picture opens with have no edge, since
// nothing says that they began just then.
fn opening(step: Step, tier: Tier, is_first: Bool) -> Glyph {
  if not step.brief.is_empty() { return :flicker }
  if is_first or not step.is_change() { return stroke(step.after, tier) }
  edge(tier, stroke(step.before, tier), stroke(step.after, tier))
}

table stroke(value: Value, tier: Tier) -> Glyph {
  :on       | :upper => :line
  :off      | :lower => :line
  :state(_) | :lower => :band
  :unknown  | _      => :shade
  _         | _      => :blank
}

// Two values look the same only if both are states, and then their labels tell them apart.
claim every a: Value, b: Value {
  if stroke(a, :upper) == stroke(b, :upper) and stroke(a, :lower) == stroke(b, :lower) {
    a == b or (a is :state(_) and b is :state(_))
  }
}

// A line is high only for on and low only for off, and nothing but unknown is shaded.
claim every value: Value, tier: Tier {
  (stroke(value, tier) == :line) == (value == if tier == :upper { Value.on } else { Value.off })
    and (stroke(value, tier) == :shade) == (value == :unknown)
    and (stroke(value, tier) == :band) == (value is :state(_) and tier == :lower)
}

// Joins the strokes on either side of a change.
table edge(tier: Tier, left: Glyph, right: Glyph) -> Glyph {
  _      | :band | :band => :band_change
  _      | :band | _     => :band_end
  _      | _     | :band => :band_start
  :upper | :line | _     => :fall_top
  :upper | _     | :line => :rise_top
  :lower | :line | _     => :rise_bottom
  :lower | _     | :line => :fall_bottom
  _      | _     | _     => :edge
}

// What a reader can rely on, in one slot of one of a track's rows.
pub spec fn Pen.shows(self, row: [Cell], history: History, slot: Slot, tier: Tier) -> Bool {
  if not 0 <= slot.start < slot.end <= row.size { return false }
  first = row[slot.start]
  changes = history.changes
  value = value_at(changes, slot.time)
  has_changed = changes.any(change => change.at == slot.time)
  has_flickered = any i in 1..changes.size {
    changes[i - 1].at == slot.time and changes[i].at == slot.time
  }

  // A change has an edge in the slot's first column, unless it's what the picture opens with.
  has_edges = is_edge(first) == (has_flickered or (has_changed and slot.time != @start))
    and (first.glyph == :flicker) == has_flickered
    and every column in slot.start + 1..slot.end { not is_edge(row[column]) }

  // A label is written when it changes and when a panel begins. Any other value is in the slot's
  // last column, which no mark or label covers.
  has_value = if tier == :lower and value is :state(_) {
    (slot.start != 0 and not has_changed) or @has_label(first, value)
  } else {
    row[slot.end - 1].glyph == stroke(value, tier)
  }

  // No column shows any other value.
  has_nothing_else = every column in slot.start..slot.end {
    is_edge(row[column]) or agrees(row[column], value, tier, slot)
  }

  has_no_other_label = every column in slot.start..slot.end {
    row[column].label is none or (tier == :lower and @has_label(row[column], value))
  }

  has_edges and has_value and has_nothing_else and has_no_other_label
}

// The cell has the value's stroke, or the mark of a real gap, or else lies under a state's label.
spec fn agrees(cell: Cell, value: Value, tier: Tier, slot: Slot) -> Bool {
  glyph = cell.glyph else return tier == :lower and value is :state(_)
  glyph == stroke(value, tier) or (glyph == :gap and slot.fit == :compressed)
}

pub spec fn Pen.has_label(self, cell: Cell, value: Value) -> Bool {
  opaque

  cell.label is not none and if @label(value) returns label { cell.label == label }
}

pub spec fn is_edge(cell: Cell) -> Bool {
  cell.glyph is some(
    :edge | :rise_top | :rise_bottom | :fall_top | :fall_bottom | :band_start | :band_change
      | :band_end | :flicker
  )
}

// The slots are in order of time, and the track doesn't change between one and the next.
pub spec fn skips_no_change(slots: [Slot], history: History) -> Bool {
  every n in 1..slots.size {
    slots[n - 1].time < slots[n].time
      and every change in history.changes { not slots[n - 1].time < change.at < slots[n].time }
  }
}

// The row reaches this column, and only this value's label can run past it.
spec fn is_label_or_nothing(row: [Cell], column: Int, value: Value, tier: Tier) -> Bool {
  0 <= column <= row.size
    and (row.size == column or (tier == :lower and value is :state(_)))
    and every c in column..row.size { row[c] == Cell { glyph: none, label: none } }
}
