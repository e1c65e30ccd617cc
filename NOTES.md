# Notes

## Open questions about the spec
- **Is a widened interval a break in the time scale?** The spec only names compressed gaps. A reader
  would misjudge a widened interval just as badly, so it's marked too, in a different way.
- **How is a pulse drawn that starts and ends at the same timestamp?** Its changes have to share a
  column, yet it has to be visible. That column gets a mark of its own, and a note under the panel
  lists the values in order.

## Rules that must always hold
1. Changes that happened at the same time are in the same column.
2. An earlier change is drawn before a later one: further left, or in an earlier panel.
3. No change goes missing, however briefly its value lasted.
4. Every panel begins with each track's current value.
5. Wherever the ruler isn't to scale, it says so.
6. Every label can be read in full, and no line is wider than I asked for.
