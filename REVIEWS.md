# Reviews

## 2027-01-09, at 6f22c48: no bug found
Everything was tried from a separate project that added the package as the README says.
- 30,000 random inputs, each drawn whole, with `last_panels` and in ASCII. They had unsorted records,
  ties, repeats, long names and labels, events, focuses, and times, origins and scales at the ends
  of Int. A reader written for this review checked the Unicode pictures' ticks, breaks, edges,
  values, marks, notes, counts and legends, and that each kept panel is the whole picture's. The
  ASCII ones were checked for width, and for having only ASCII.
- 30,000 more with emoji, joiners, accents, control characters and right-to-left text in every name,
  label, caption and unit. None panicked, and no line was too wide. No browser was tried.
- By hand: no tracks, tracks with the same name or none, blank labels, text that looks like the
  picture's own marks, and each option just past its limit, which is refused.
- Size: a million changes on eight tracks took 4 to 7 s whole, 1 to 4 s with `last_panels` and under
  0.05 s with a small focus. 200,000 events, or texts of 300,000 characters, took under 0.3 s.

### For the owner to decide
README.md or NOTES.md allows each of these, but they could hurt a user.
1. **Regular events undo `last_panels`.** Take the heartbeat of the ticket's case 6, with
   `last_panels: 2`. With no events, it prints 13 lines. With an event every 5000 ms, as from a
   helper that marks each step of a test, it prints 121 panels in 940 lines. With one every 3000 ms,
   it prints all 168 panels, in 1,208 lines. That's the buried log that the ticket set out to end,
   and the ticket says that the earlier panels are left out. It's the open question in NOTES.md.
2. **A short picture can still need gigabytes.** With `last_panels`, time and memory grow with the
   number of tracks that have states, times the number of moments. A million changes between two
   states on 100 tracks, with `last_panels: 2`, took 20 s and 3 GB for 41 kB of text. 4,000 tracks
   of four states each, with `last_panels: 1`, took 4 s and 1.2 GB. The README says that the other
   panels are still laid out, but not what memory that takes.
3. **Unquoted labels can be misread,** as the README warns. In ASCII, the state `x | y` and then the
   state `z` are drawn as `= x | y | z`, and only the ruler shows that there was one change. Going
   from the state "on" to `:on` and back at one time gives the note `on -> on -> on`.

## 2027-01-09, at ffa06a0: no bug found
This one looked where the review above didn't, again from a separate project.
- 10,000 random inputs, each drawn again with one thing changed that shouldn't matter: records and
  events shuffled, polls added, times and origin moved together to the ends of Int, tracks reversed,
  a focus or `last_panels` that covers everything, and the legend's scale passed in. All agreed.
- 2,500 inputs gave the same text natively, as JavaScript and as WebAssembly.
- 6,000 pictures with Hebrew, Arabic, digits and brackets in their texts went through FriBidi, an
  implementation of Unicode's bidirectional rules. No tick, edge, arrow or mark moved. Still no
  browser was tried.
- 22 labels, mostly in Asian and right-to-left scripts or with emoji, were printed in tmux 3.3a. All
  lined up with the ruler, except the emoji in the first item below.
- Size: irregular nanosecond times, a million shuffled records under a focus (0.2 s), 2,000 windows
  on 2,000 tracks (6 s for 393 MB), and the largest `width`.

### For the owner to decide
README.md or NOTES.md allows each of these, or names the gap. The three above are still open.
1. **In some terminals, emoji put changes in the wrong order.** The package takes ✔️, ⚠️ and 👍🏽 to
   be two columns wide, as many terminals do. In tmux 3.3a they take one, one and four, and the
   error adds up along a row. At 1 column to 1, let "db" alternate between "✔️ ok" and "⚠️ slow" at
   0, 10, 20, 30 and 41, and "link" be "up" at 0 and "down" at 40. In tmux, db's change at 41 is in
   column 45, left of link's at 40, in column 46. Its tick is in column 49. The README says only
   that widths are "those of a terminal", and `:ascii` leaves labels as they are.
2. **Notes can bury the log, even in one panel.** A flag that changes 5,000 times in each of ten
   ticks of a coarse clock, with `last_panels: 1`, prints 3,466 lines, since every value is listed.
   And a 40-line stack trace as another track's one state takes the ticket's heartbeat from 841
   lines to 5,545, since it's given in full under every panel.
3. **Choosing a scale is slow when the times are irregular.** A million state changes on eight
   tracks took 5 s when evenly spaced, near the README's four, but 13 s with gaps from 1 ns to 10 s.
   With `last_panels: 2`, those took 9 s for 30 lines, or 0.6 s when a scale was given.
4. **Wrapping can hide a space.** At width 40, a caption of 40 x's and then "y" prints the same with
   or without a space before the "y". That matters if a test failed over that very space.
