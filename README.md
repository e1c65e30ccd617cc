# timelines
This Stet package draws how several values changed over time, as lines of text under one time ruler.
Use it in a bug report or a failing test, where a reader needs to see what changed and when. It
compresses idle stretches, keeps even the briefest pulse visible, and always shows which change came
first.

## Drawing a picture
Add the package to your project with `stet add DIR local/timelines`, where DIR is this folder. Make
a `Track` for each value that you want to follow, and pass the tracks to `draw`, which returns the
picture as text. Save this program as upload.stet:

```stet
import local/timelines { Options, Track }

fn main() {
  online = Track("online", [(0, :off), (20, :on), (9000, :off), (9001, :on), (9060, :unknown)])

  // A track can also be recorded as things happen.
  var upload = Track("upload")
  upload.record(0, :state("idle"))
  upload.record(20, :state("sending"))
  upload.record(9000, :state("failed"))
  upload.record(9000, :state("retrying"))
  upload.record(9030, :state("sending"))
  upload.record(9100, :state("stalled"))

  Console.print(timelines.draw([online, upload], Options { unit: "ms" }))
}
```

`stet run upload.stet` prints:

```text
ms         0      20          9000 9001  9030  9060    9100
           ┬······┬─────────≈─┬····┬─────┬─────┬───────┬
online            ┌─────────≈─┐    ┌───────────┐░░░░░░░░░░░░░░░░░
       off ───────┘         ≈ └────┘           │░░░░░░░░░░░░░░░░░
upload     ═ idle ╪ sending ≈═║ retrying ╪ sending ════╪ stalled
* upload at 9000: sending → failed → retrying

1 column = 5 ms, ··· widened, ≈ compressed, ░ unknown
```

A value is `:on`, `:off`, `:state(label)` or `:unknown`, and one track can mix them. It lasts until
the track's next value, and a track is unknown before its first. A time is any Int, in a unit that
the tracks share, such as a test's step number or `Clock.now().ms()`.

Records can come in any order, except that a track's records with the same time count as listed.
Repeating a value changes nothing, so you can record every poll.

## Reading a picture
The picture runs from the earliest record or event to the latest. Each moment at which something
changed has one column, with a tick on the ruler and its time above that. A flag is a line that's
high for on and low for off, and a state is a band with its label. A change is drawn as an edge,
such as `┌` or `╪`. The last line is the legend, which gives the scale.

When the width runs out, the picture continues in another panel, which begins with every track's
current value.

| Mark | In ASCII | Meaning |
|-|-|-|
| `┬───` | `+---` | A moment, and then time that's drawn to scale |
| `┬···` | `+...` | Time that's drawn wider than the scale, to show a brief pulse or fit a label |
| `≈` | `~` | Time that's drawn narrower than the scale |
| `░░░` | `???` | The value is unknown |
| `║` | `!` | The track changed more than once at this time. A note under the panel lists the values |
| `…` | `...` | The label is wider than a panel. A note gives it in full |
| `\` ending a line | The same | A word was too long for a line, and goes on in the next with no space. Any other wrapped line ends at a space |
| `^1`, `^2-4` | The same | An event, or several at one time. A note gives each one's caption |

A note reads its values from the left. Where the next two come as a pair ten or more times in a row,
it gives the pair once, with the number of whole pairs, as in `unknown → (on → off) 2500 times`.

## Pointing at a failure
The option `events` marks the times that matter, and `focus` draws only the time around them:

```stet
import local/timelines { Event, Focus, Options, Track }

fn main() {
  var heartbeat = Track("heartbeat")
  for time in 0..600_000 by 1000 {
    heartbeat.record(time, :on)
    heartbeat.record(time + 5, :off)
  }

  db = Track("db", [(0, :state("up")), (431_200, :state("failover")), (433_900, :state("up"))])
  options = Options {
    unit: "ms",
    events: [Event(431_100, "request sent"), Event(431_250, "request timed out")],
    focus: Focus { before: 500, after: 500 },
  }

  Console.print(timelines.draw([heartbeat, db], options))
}
```

```text
Not shown: heartbeat 862 changes from 0 to 430005; db 1 change at 0

ms            430600  431000 431005 431100 431200 431250    431750
              ┬───────┬······┬······┬······┬······┬─────────┬
heartbeat             ┌──────┐
          off ────────┘      └─────────────────────────────────────
db            ═ up ════════════════════════╪ failover ═════════════
                                    ^1            ^2
^1 at 431100: request sent
^2 at 431250: request timed out

Not shown: heartbeat 336 changes from 432000 to 599005; db 1 change at 433900

1 column = 50 ms, ··· widened
```

Events can come in any order, and are numbered in order of time, with ties as listed. Each has a
column, a mark under the traces and a note with its whole caption.

A focus gives each event a window, from `before` it to `after` it, as far as the picture goes.
Neighboring windows are joined unless something changed between them. Each window begins a new
panel, with every track's current value, however old. The changes before, between and after the
windows are counted in a "Not shown" paragraph in that place. With no events, a focus does nothing.

## Keeping only the end
`Options { last_panels: 2 }` keeps the last two panels, just as they are in the whole picture, with
or without a focus. The earlier ones are left out with their notes, and their changes are counted in
a "Not shown" paragraph. The legend lists only what's in the panels that are kept.

An event is never left out. An earlier panel that has one is kept too, so a picture with events can
have more panels than you asked for. The panels between two kept ones are also kept if nothing
changed between those two, since no paragraph would say that time was skipped.

## Options
| Field | Default | Meaning |
|-|-|-|
| `width` | 80 | The most columns in a line. Less than 40 is a panic, so check an outside number with `Width.of(n)` |
| `unit` | `""` | What time is counted in, such as `"ms"` |
| `origin` | 0 | Subtracted from each time that's shown. Set it to your start time if timestamps are long |
| `scale` | chosen for you | For example, `Scale { columns: 1, time: 10 }` |
| `idle_width` | 24 | An interval is idle if it would take more columns than this, or than a panel has |
| `charset` | `:unicode` | `:ascii` draws with ASCII only. Your names, labels and captions stay as they are |
| `events` | `[]` | Times to point at, such as `[Event(14, "timed out")]` |
| `focus` | none | For example, `Focus { before: 1000, after: 3000 }`. A negative time is a panic, so check an outside number with `Reach.of(n)` |
| `last_panels` | no limit | How many panels to keep, from the end. An earlier one that has an event is kept too. Less than 1 is a panic, so check an outside number with `Positive.of(n)` |

An idle interval is compressed to the room that its time and labels need, plus up to two columns for
the mark, and never to fewer than four. If it's no wider than that anyway, it isn't compressed.

With no `scale`, a picture of up to 10,000 moments gets the round scale that best trades width
against breaks. For a longer picture, the scale is chosen from a sample that's spread over the whole
of it and has every size of gap. The choice is the same each time, and doesn't depend on
`last_panels`.

## What's proved, and what's only tested
The proofs cover where things go in a picture, and what the ruler and the traces show in each
column. The words around those, and the handling of your text, are only tested.

### Proved
These rules hold for any tracks and options, with the records in any order, whenever `draw` returns.
Without a focus, or without events, the whole picture counts as one window. With `last_panels`,
every panel is laid out by these rules, and the kept ones are drawn.

**Changes and values**
- Each time in a window at which a track changed has one column, which all the tracks share. An
  earlier time is further left, or in an earlier panel, and the panels are drawn in order.
- The only other times with a column are the events, the ends of the windows, and the earliest and
  latest records if they're in a window. Each of those has one, even if nothing changed then.
- No change goes missing. It's drawn if it's in focus and its panel is kept, and otherwise it's
  counted in exactly one place. The count that's worked out for each place matches your records.
- Each change that's drawn has an edge, apart from the values that the unfocused picture opens with.
  A track has no other edges. Where it changed more than once at one time, the edge is `║`.
- Every panel begins with each track's current value, which is that of its latest record by then.
  No column of a trace shows a wrong value.
- A focus never alters a value. With one or without, a track shows its current value at each tick,
  and really had that value until the window's next tick.
- Even the briefest pulse is visible. If on, off or unknown lasts any time at all in a kept panel,
  it has a column that no edge, label or `≈` covers. A state's label follows its edge.
- Grouping a list of values into counted pairs loses none of them, and keeps their order.

**The ruler**
- The ruler has a tick at each moment. From one tick to the window's next, it's to scale within a
  column, or else has `≈` if it's narrower and dots if it's wider. A trace has `≈` only where time
  is compressed. The scale is yours, if you gave one.
- Only idle intervals are compressed, and never to fewer than four columns. An idle one is at most
  two columns wider than the room that its time, one of its labels or the latest mark asks for.
- Each panel is laid out to fit in `width`, with its margin.

**Events, focus and last panels**
- Every event is pointed at, whatever `last_panels` is. Its column has a `^`, and then the numbers
  of the events at that time.
- The windows cover each event's focus, as far as the picture goes, and each starts and ends where
  some event's focus does. Neighbors are joined just if nothing changed between them. No panel has
  parts of two windows.
- The last panels are kept, and so is each that has an event. Any other is kept only if it lies
  between two of those that have no change between them. Wherever panels are left out between two
  kept ones, there's a change to count.
- `last_panels` doesn't alter the scale, the margin or any panel's columns.

### Checked on every call
No label covers its track's next change, and no event's mark covers the next mark. If one did,
`draw` would panic. The layout is proved to give each the room that it asks for, but asking for
enough is only tested.

### Only tested
The tests read generated pictures back, and compare what they say with a plain model. They're all
that checks the following.
- **Panics.** It isn't proved that `draw` never panics.
- **Which row is which.** Each ruler, trace and row of marks is proved to be on some line of its
  panel. Tests check that the rows are in order, that each trace is beside the right name, and that
  the margin's "on" and "off" are right.
- **That there's nothing more,** such as an extra line, or a panel that should have been left out.
- **That the columns line up.** The proofs count columns from the end of the margin, and take each
  drawing character to be one wide. They take on trust a label's text, the room that it asks for,
  and the columns that it or a mark really covers. Tests check those, and that a picture lines up
  the same whether a terminal measures an emoji whole or adds up its characters' widths.
- **The words.** These are the times over the ruler, the notes, the "Not shown" paragraphs and the
  legend. That includes which caption goes with which number, which values a note lists and which of
  its pairs get a count, and that a caption or a shortened label is given in full.
- **Your text.** Tests check how it's escaped, measured, shortened and wrapped, and so that no line
  is wider than `width`. They also check that right-to-left text doesn't reorder the rest of a line.
- **The characters** that the edges, strokes and marks are drawn with, in Unicode and in ASCII.
- **The choice of a scale,** and that an interval is widened no more than its labels need.
- **That a kept panel and its notes read as they do without `last_panels`,** byte for byte.
- **Speed.** Bursts, unsorted records, long texts and many events take about as long as a plain
  trace. A small window takes far less, and the last panels take no longer than the whole picture.
  For the last panels, 100 tracks take at most three times the time and the memory of eight, and
  irregular times take at most three times as long as even ones.

## Limits and warnings

### Some text can be misread
Control characters in a name, label, caption or unit are written out, as in `\n` or `\u{1b}`. But
labels aren't quoted, and a backslash isn't doubled, so some text looks like something else.
- In a note, a state called "on", "off" or "unknown" reads like that value, and a label with an
  arrow in it reads like two values.
- In ASCII, the label `x | y` reads like a change.
- A backslash followed by an n reads like an escaped newline, in a label or a caption.
- If a word's own backslash ends a line, as `C:\logs\` may, it reads as if the word were cut there.
- You can't count the spaces at the end of a text, or where several meet the end of a line. A space
  can also go missing before a word that fills its line, if nothing before it on that line takes
  room.

### Wide letters, right-to-left text and emoji
Widths are those of a terminal, where 接 takes two columns. **Fonts and browsers can misalign
emoji,** so leave them out where the columns matter.

Terminals disagree about how wide an emoji of several characters is, so none is drawn, apart from
flags. In every name, label, caption and unit, U+FE0F is left out. A skin tone (U+1F3FB to U+1F3FF)
and a U+200D inside an emoji are written out, as in `👍\u{1f3fd}` and `👨\u{200d}👩\u{200d}👧`. Any
other U+200D stays. Two states that differ only by U+FE0F look alike, but have an edge between them.

A name, label, caption or unit that has right-to-left text gets an invisible U+200E on each side,
even with `:ascii`, so that a browser doesn't reverse the times and changes around it.

### Notes can be long
A note leaves no value out, and only pairs get a count. Any other burst, such as one that goes round
three values, is listed in full, however long it is. A shortened label's note is repeated under
every panel that the label is in.

### Time and memory
These were measured on a million changes between two states, in a native build with no `scale`.
The memory is the whole program's, with its records, and the irregular gaps run from 1 ns to 10 s.

| Tracks | Times | The whole picture | With `last_panels: 2` |
|-|-|-|-|
| 8 | Even | 2.5 s and 390 MB, for 210 MB of text | 0.4 s and 280 MB |
| 8 | Irregular | 3 s and 600 MB, for 420 MB of text | 0.5 s and 290 MB |
| 100 | Even | 30 s and 2.6 GB, for 2.4 GB of text | 0.5 s and 320 MB |

A small window on a million changes takes a few hundredths of a second. `last_panels` saves the time
that it takes to write the other panels, but they still have to be laid out.

## Working on the package
NOTES.md has the rules that must always hold. `stet prove --thorough` proves the claims, and
`stet test --thorough --scripts` runs all the tests.

| Where | What's there |
|-|-|
| timelines.stet | All that a caller can use |
| parts/plan.stet | Decides where everything goes. `Plan.of` calls each stage in turn, so start there |
| parts/chart.stet | Writes a plan out as text |
| proved.stet | The claims that run from your records to the text. The others are in parts/ |
| timelines.tests, tests/ | Tests of whole pictures. Each module in parts/ may have its own beside it |
| tests/support/ | The tests' inputs, model, picture reader, checks and other shared helpers |
| test/ | Scripts that draw large pictures, and time them |
| demo/ | The two programs above |
