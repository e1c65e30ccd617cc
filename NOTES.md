# Notes

## Open questions about the spec
- **Should a word's own backslash be told from a cut?** If a word such as `C:\logs\` happens to end
  a wrapped line, it reads as if the next line continued it. It's left as it is, since every picture
  with no cut word has to stay the same. The other way is to write a backslash as two.

## Rules that must always hold
1. Changes that happened at the same time are in the same column.
2. An earlier change is drawn before a later one: further left, or in an earlier panel.
3. No change goes missing, however briefly its value lasted. It's either drawn or counted as not
   shown, exactly once.
4. Every panel begins with each track's current value.
5. Wherever the ruler isn't to scale, it says so.
6. Every label can be read in full, and no line is wider than I asked for.
7. Focus never alters the value that a track shows at a time that's drawn.
8. Every event is pointed at in its own time's column, and its caption can be read in full.
9. A panel that's kept reads exactly as it does without `last_panels`, with the same notes.
10. A panel that has an event is kept, on top of the number that `last_panels` asks for.
11. A picture lines up the same whether a terminal measures an emoji whole or adds up its
    characters' widths.
12. Every value that lasted no time can be read back from its note, in order.

## Other rules
- The values that the unfocused picture opens with are drawn without an edge. Any other change has
  one, even at either end of a window.
- The traces run a little past a window's last moment, to show the final values. There's no ruler
  there. Without focus, the whole picture is one window.
- A panel ends between two intervals, and never in the middle of one. Each window begins a new one.
- A track that's ever on or off takes two rows, and any other takes one. That and the margin are the
  same with focus as without.
- A name that would take more than a third of the width gets its own line, above its trace.
- A gap keeps the room for its labels and two more columns, so that its mark hides no value. An idle
  interval that's no wider than that isn't compressed.
- A widened interval is a break in the scale too, and has a mark of its own.
- A pulse that starts and ends at the same time has one column, with a mark of its own, and a note
  under the panel lists the values in order.
- A note's pairs are found by their values, and not by how they read. So the state "on" doesn't
  continue a run of on and off.
- Labels are never quoted, even if they look like something else.
- A shortened label is given in full under every panel that it's in.
- Control characters in names, labels, captions and the unit are written out, as in `\n` or
  `\u{1b}`.
- A U+200D is inside an emoji if it joins two pictographs by Unicode's rule for graphemes, once
  U+FE0F is left out. So one that only begins or ends an emoji stays.
- A unit with nothing but U+FE0F counts as no unit.
- A word that's too long for a line begins on a line of its own. It's cut between letters, as late
  as the backslash allows, even inside an escape such as `\u{1b}`. The backslash comes after any
  U+200E.
- The one legend comes last, and has only the entries for what's drawn.
- Every line ends with a newline and has no trailing spaces. With no records and no events, the text
  is empty.

### Events
- An event adds no edge. Only a panel with events has the row of marks, directly under its traces.
- A mark gets room as a label does: it may run past other moments, and has a space before the next
  mark. Unlike a label, it isn't repeated in the next panel.
- The events' notes come ahead of a panel's other notes.
- The earliest or latest record keeps its column when an event lies beyond it, even if it changed
  nothing. So adding an event never takes a tick away.
- If an event comes before the first record, the picture opens at the event with every track
  unknown, and the first values get an edge.

### Focus
- Each event's window includes both its ends, and is cut to the extent of the unfocused picture.
- Neighboring windows are joined unless some track changed strictly between them. Both ends of the
  joined window have a column, and the ends that were joined don't.
- Where no change is left out, there's no "Not shown" paragraph. A count is plain digits, with no
  commas, as a time is.
- A first known value counts as a change, and so does each of several at one time. A repeat doesn't.
- All windows share one scale. If none is given, it's chosen for what's drawn. Only the
  windows' moments count toward the 10,000 beyond which it's chosen from a sample.

### Last panels
- The panels, the margin and the scale are worked out for the whole picture, with any focus, before
  any panel is left out. One that's left out takes its notes and its legend entries with it.
- The panels between two kept ones are kept too, if nothing changed between those two. There'd be no
  "Not shown" paragraph in their place, so the ruler would skip time without saying so (rule 5).
- One "Not shown" paragraph counts all that's left out in its place, by the focus or by this limit.
