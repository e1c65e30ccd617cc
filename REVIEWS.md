# Reviews

## 2027-01-09, at 6f22c48: no bug found
Everything was tried from a separate project that added the package as the README says.
- 30,000 random inputs, each drawn whole, with `last_panels` and in ASCII. They had unsorted records,
  ties, repeats, long names and labels, events, focuses, and times, origins and scales at the ends
  of Int. A reader written for this review checked the Unicode pictures' ticks, breaks, edges,
  values, marks, notes, counts and legends, and that each kept panel is the whole picture's. The
  ASCII ones were checked for width, and for having only ASCII.
- 30,000 more with emoji, joiners, accents, control characters and right-to-left text in every name,
  label, caption and unit. None panicked, and no line was too wide. No browser was tried.
- By hand: no tracks, tracks with the same name or none, blank labels, text that looks like the
  picture's own marks, and each option just past its limit, which is refused.
- Size: a million changes on eight tracks took 4 to 7 s whole, 1 to 4 s with `last_panels` and under
  0.05 s with a small focus. 200,000 events, or texts of 300,000 characters, took under 0.3 s.

### For the owner to decide
README.md or NOTES.md allows each of these, but they could hurt a user.
1. **Regular events undo `last_panels`.** Take the heartbeat of the ticket's case 6, with
   `last_panels: 2`. With no events, it prints 13 lines. With an event every 5000 ms, as from a
   helper that marks each step of a test, it prints 121 panels in 940 lines. With one every 3000 ms,
   it prints all 168 panels, in 1,208 lines. That's the buried log that the ticket set out to end,
   and the ticket says that the earlier panels are left out. It's the open question in NOTES.md.
2. **A short picture can still need gigabytes.** With `last_panels`, time and memory grow with the
   number of tracks that have states, times the number of moments. A million changes between two
   states on 100 tracks, with `last_panels: 2`, took 20 s and 3 GB for 41 kB of text. 4,000 tracks
   of four states each, with `last_panels: 1`, took 4 s and 1.2 GB. The README says that the other
   panels are still laid out, but not what memory that takes.
3. **Unquoted labels can be misread,** as the README warns. In ASCII, the state `x | y` and then the
   state `z` are drawn as `= x | y | z`, and only the ruler shows that there was one change. Going
   from the state "on" to `:on` and back at one time gives the note `on -> on -> on`.
