# Notes

## Rules that must always hold
1. Changes that happened at the same time are in the same column. An earlier change is drawn before
   a later one: further left, or in an earlier panel.
2. No change goes missing, however briefly its value lasted. It's either drawn or counted as not
   shown, exactly once. Where it's drawn, every value that lasted no time can be read back from its
   note, in order.
3. Every panel begins with each track's current value, and a focus never alters the value that a
   track shows at a time that's drawn.
4. Wherever the ruler isn't to scale, it says so.
5. Every label and caption can be read in full, and no line is wider than the caller asked for.
6. Every event is pointed at in its own time's column. So a panel that has an event is kept, on top
   of the number that `last_panels` asks for.
7. A panel that's kept reads exactly as it does without `last_panels`, with the same notes.
8. A picture lines up the same whether a terminal measures an emoji whole or adds up its
   characters' widths.

## Other rules
These are the ones that neither SPEC.md nor README.md gives.

### Panels
- A panel ends between two intervals, and never in the middle of one.
- The traces run a little past a window's last moment, to show the final values. There's no ruler
  there.
- A track that's ever on or off takes two rows, and any other takes one. The rows and the margin are
  worked out from all the records, whether or not they're drawn.
- A name or a unit that would take more than a third of the width gets its own line, above its row.
- The one legend comes last, and has only the entries for what's drawn.

### Text
- Every line ends with a newline and has no trailing spaces. With no records and no events, the text
  is empty.
- A time or a count of changes is plain digits. The legend's count of columns has commas, as in
  `1,000 columns = 1001`.
- A word that's too long for a line begins on a line of its own. It's cut between letters, as late
  as the backslash allows. The backslash comes after any U+200E.
- A word can be cut, and a label shortened, even inside an escape such as `\u{1b}`.
- A U+200D is inside an emoji if it joins two pictographs by Unicode's rule for graphemes, once
  U+FE0F is left out. One that only begins or ends an emoji isn't inside it.
- A unit with nothing but U+FE0F counts as no unit.
- A note's pairs are found by their values, and not by how they read. So the state "on" doesn't
  continue a run of on and off.

### Events
- Only a panel with events has the row of marks, directly under its traces. The events' notes come
  ahead of the panel's other notes.
- A mark gets room as a label does: it may run past other moments, and has a space before the next
  mark. Unlike a label, it isn't repeated in the next panel.
- If an event comes before the first record, the picture opens at the event with every track
  unknown, and the first values get an edge.

### What's left out
- A window includes both its ends, so only a change that's strictly between two windows keeps them
  apart. Where two are joined, the ends that met get no column of their own.
- All windows share one scale. If none is given, it's chosen for the windows alone, and only their
  moments count toward the 10,000 beyond which it's chosen from a sample.
- One "Not shown" paragraph counts all that's left out in its place, by the focus or by
  `last_panels`. Where no change is left out, there's no paragraph.
- A first known value counts as a change, and so does each of several at one time. A change that's
  left out has no note.
