# timelines
A Stet package that draws how several values changed over time, as aligned text traces for a bug
report or a test failure. It compresses idle stretches, and always shows which change came first.

Add it to a project with `stet add DIR local/timelines`, where DIR is this folder. Then:

```stet
import local/timelines { Options, Track }

fn main() {
  online = Track("online", [(0, :off), (20, :on), (9000, :off), (9001, :on), (9060, :unknown)])

  // A track can also be recorded as things happen.
  var upload = Track("upload")
  upload.record(0, :state("idle"))
  upload.record(20, :state("sending"))
  upload.record(9000, :state("failed"))
  upload.record(9000, :state("retrying"))
  upload.record(9030, :state("sending"))
  upload.record(9100, :state("stalled"))

  Console.print(timelines.draw([online, upload], Options { unit: "ms" }))
}
```

```text
ms         0      20          9000 9001  9030  9060    9100
           ┬······┬─────────≈─┬····┬─────┬─────┬───────┬
online            ┌─────────≈─┐    ┌───────────┐░░░░░░░░░░░░░░░░░
       off ───────┘         ≈ └────┘           │░░░░░░░░░░░░░░░░░
upload     ═ idle ╪ sending ≈═║ retrying ╪ sending ════╪ stalled
* upload at 9000: sending → failed → retrying

1 column = 5 ms, ··· widened, ≈ compressed, ░ unknown
```

That program is demo/main.stet.

## Tracks
A value is `:on`, `:off`, `:state(label)` or `:unknown`, and one track can mix them. It lasts until
the track's next value, and a track is unknown before its first. A time is any Int, in a unit that
the tracks share, such as a test's step number or `Clock.now().ms()`.

Records can come in any order, except that a track's records with the same time count as listed.
Repeating a value changes nothing, so you can record every poll. The picture runs from the earliest
record to the latest, so to extend it to the time of a failure, repeat a value then.

## Reading a picture
Each moment at which something changed has one column, with its time above it. When the width runs
out, the picture continues in another panel, which begins with every track's current value.

| Mark | In ASCII | Meaning |
|-|-|-|
| `┬───` | `+---` | A moment, and then time that's drawn to scale |
| `┬···` | `+...` | Time that's drawn wider than the scale, to show a brief pulse or fit a label |
| `≈` | `~` | Time that's drawn narrower than the scale |
| `░░░` | `???` | The value is unknown |
| `║` | `!` | The track changed more than once at this time. A note under the panel lists the values |
| `…` | `...` | The label is wider than a panel. A note gives it in full |

Widths are those of a terminal, where 接 takes two columns. A name, label or unit that has
right-to-left text gets an invisible U+200E on each side, even with `:ascii`, so that a browser
doesn't reverse the times and changes around it.

## Options
| Field | Default | Meaning |
|-|-|-|
| `width` | 80 | The most columns in a line. Less than 40 is a panic, so check an outside number with `Width.of(n)` |
| `unit` | `""` | What time is counted in, such as `"ms"` |
| `origin` | 0 | Subtracted from each time that's shown. Set it to your start time if timestamps are long |
| `scale` | chosen for you | For example, `Scale { columns: 1, time: 10 }` |
| `idle_width` | 24 | An interval is idle if it would take more columns than this, or than a panel has |
| `charset` | `:unicode` | `:ascii` draws with ASCII only. Your names and labels stay as they are |

An idle interval is compressed to the room that its time and labels need, plus up to two columns for
the mark, and never to fewer than four. If it's no wider than that anyway, it isn't compressed.

A million changes on eight tracks take about four seconds, and make a few hundred MB of text. A
shortened label's note is repeated under every panel that the label is in.

## What's proved
These hold for any tracks and options, whenever `draw` returns. They're proved from your records, in
whatever order they came, to the rulers and traces in the text (proved.stet, and the claims in
parts/plan.stet, parts/chart.stet and parts/trace.stet).
- **Order.** Each time at which a track changed has one column, which all the tracks share. An
  earlier one is further left, or in an earlier panel, and the text has every panel, in order.
  The earliest and latest records have a column too, and no other time does.
- **No change goes missing.** A track has an edge in the column of each of its changes, and in no
  other. The exception is the value that a picture opens with, which has none. Where a track changed
  more than once at the same time, the edge is `║`.
- **Even the briefest pulse is visible.** If on, off or unknown lasts any time at all, it has a
  column that no edge, label or gap mark covers. A state's label follows its edge.
- **Every panel begins with each track's current value,** which is that of its latest record. No
  column of a trace shows any other value, and a gap mark is only drawn where time is compressed.
- **Breaks are marked.** The ruler has a tick at each moment. From one tick to the next it's right
  to within a column, or else has `≈` if it's narrower and dots if it's wider. The scale is yours,
  if you gave one.
- **Idle intervals are compressed, and no others.** An idle one has at most two columns more than
  its time or its widest label needs, and a compressed one has at least four.
- The columns that are allotted to a panel fit in `width`, beside its margin.

The proofs count columns from the end of the margin, and take each glyph to be one column wide. They
find each ruler and trace at the end of some line of its panel, and don't say which line. They take
a label's text as the package works it out, and don't say how many columns it covers in the text.
Nor do they rule out a panic.

**Checked on every call:** no label covers its track's next change. The layout is proved to give
each label the room that's asked for it, but asking for enough is only tested.

**Only tested:**
- The margin: the names, the words "on" and "off", and that the rows line up and are in order.
- That a trace still lines up with the ruler after a label.
- The times over the ruler, the notes and the legend. So the values that lasted no time are only
  tested to be listed in order, and a shortened label to be given in full.
- Escaping, measuring, shortening and wrapping text, and so that no line is wider than `width`.
- That right-to-left text doesn't change the order in which a viewer shows the rest of its line.
- Which characters the edges, strokes and marks are drawn with, in Unicode and in ASCII.
- The choice of a scale, and that an interval is widened no more than its labels need.
- That bursts, unsorted records and long texts take about as long as a plain trace does.

The tests read generated pictures back, and compare their names, times, edges, strokes, widths,
notes and legends with a plain model.
