# Notes

## Open questions about the spec
- **Is an idle interval compressed when it's only a few columns wide?** With `idle_width` 1, one of
  three columns is idle. In two, the gap mark would hide its value, and the spec says that a pulse
  stays visible. So a gap keeps the room for its labels and two more columns, and an idle interval
  that's no wider than that isn't compressed.
- **Is a widened interval a break in the time scale?** The spec only names compressed gaps. A reader
  would misjudge a widened interval just as badly, so it's marked too, in a different way.
- **How is a pulse drawn that starts and ends at the same timestamp?** Its changes have to share a
  column, yet it has to be visible. That column gets a mark of its own, and a note under the panel
  lists the values in order.
- **Should a label be quoted if it looks like something else?** Labels are written as they are. So
  in a note, the state "on" reads like the flag's on, and in ASCII the label `x | y` reads like a
  change. A backslash and an n read like an escaped newline. Quotes would settle those, but would
  cost two columns a label, and double the backslashes in paths.
- **Should a shortened label be given in full under every panel?** It is, so that each panel can be
  read alone. But a 40 KB label that lasts through 40,000 changes makes 150 MB of text. The other
  way is to give it once, where the state begins.

## Rules that must always hold
1. Changes that happened at the same time are in the same column.
2. An earlier change is drawn before a later one: further left, or in an earlier panel.
3. No change goes missing, however briefly its value lasted.
4. Every panel begins with each track's current value.
5. Wherever the ruler isn't to scale, it says so.
6. Every label can be read in full, and no line is wider than I asked for.

## Other rules
- The values that a picture opens with are drawn without an edge.
- The traces run a little past the last moment, to show the final values. There's no ruler there.
- A panel ends between two intervals, and never in the middle of one.
- A track that's ever on or off takes two rows, and any other takes one.
- A name that would take more than a third of the width gets its own line, above its trace.
- An interval is never compressed to less than its labels need.
- Control characters in names, labels and the unit are written out, as in `\n` or `\u{1b}`.
- The legend has only the entries that the picture uses.
- Every line ends with a newline and has no trailing spaces. With no records, the text is empty.
