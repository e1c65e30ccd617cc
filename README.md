# timelines
A Stet package that draws how several values changed over time, as aligned text traces for a bug
report or a test failure. It compresses idle stretches, and always shows which change came first.

Add it to a project with `stet add DIR local/timelines`, where DIR is this folder. Then:

```stet
import local/timelines { Options, Track }

fn main() {
  online = Track("online", [(0, :off), (20, :on), (9000, :off), (9001, :on), (9060, :unknown)])

  // A track can also be recorded as things happen.
  var upload = Track("upload")
  upload.record(0, :state("idle"))
  upload.record(20, :state("sending"))
  upload.record(9000, :state("failed"))
  upload.record(9000, :state("retrying"))
  upload.record(9030, :state("sending"))
  upload.record(9100, :state("stalled"))

  Console.print(timelines.draw([online, upload], Options { unit: "ms" }))
}
```

```text
ms         0      20          9000 9001  9030  9060    9100
           ┬······┬─────────≈─┬····┬─────┬─────┬───────┬
online            ┌─────────≈─┐    ┌───────────┐░░░░░░░░░░░░░░░░░
       off ───────┘         ≈ └────┘           │░░░░░░░░░░░░░░░░░
upload     ═ idle ╪ sending ≈═║ retrying ╪ sending ════╪ stalled
* upload at 9000: sending → failed → retrying

1 column = 5 ms, ··· widened, ≈ compressed, ░ unknown
```

That program is demo/main.stet.

## Tracks
A value is `:on`, `:off`, `:state(label)` or `:unknown`, and one track can mix them. It lasts until
the track's next value, and a track is unknown before its first. A time is any Int, in a unit that
the tracks share, such as a test's step number or `Clock.now().ms()`.

Records can come in any order, except that a track's records with the same time count as listed.
Repeating a value changes nothing, so you can record every poll. The picture runs from the earliest
record to the latest, so to extend it to the time of a failure, repeat a value then.

## Reading a picture
Each moment at which something changed has one column, with its time above it. When the width runs
out, the picture continues in another panel, which begins with every track's current value.

| Mark | In ASCII | Meaning |
|-|-|-|
| `┬───` | `+---` | A moment, and then time that's drawn to scale |
| `┬···` | `+...` | Time that's drawn wider than the scale, to show a brief pulse or fit a label |
| `≈` | `~` | Time that's drawn narrower than the scale |
| `░░░` | `???` | The value is unknown |
| `║` | `!` | The track changed more than once at this time. A note under the panel lists the values |
| `…` | `...` | The label is wider than a panel. A note gives it in full |

Widths are those of a terminal, where 接 takes two columns. A viewer that reorders right-to-left
text may move the marks that lie between two such labels.

## Options
| Field | Default | Meaning |
|-|-|-|
| `width` | 80 | The most columns in a line. Less than 40 is a panic, so check an outside number with `Width.of(n)` |
| `unit` | `""` | What time is counted in, such as `"ms"` |
| `origin` | 0 | Subtracted from each time that's shown. Set it to your start time if timestamps are long |
| `scale` | chosen for you | For example, `Scale { columns: 1, time: 10 }` |
| `idle_width` | 24 | An interval is idle if it would take more columns than this, or than a panel has |
| `charset` | `:unicode` | `:ascii` draws with ASCII only. Your names and labels stay as they are |

An idle interval is compressed to the room that its time and labels need, plus two columns for the
mark, which makes at least four. If it's no wider than that anyway, it isn't compressed.

A million changes on eight tracks take about four seconds, and make about 200 MB of text.

## What's proved
These are proved of the steps that plan a picture:
- Each time at which a track changed is listed as a moment exactly once, in order.
- Once a track's records are sorted, dropping the repeats keeps every value that it changed to, with
  its time. A change is never taken for a steady value, even if it's undone at the same time, and the
  value that's looked up for a moment is that of the track's last change up to then.
- Every moment gets a place in exactly one panel, in order, and at least two columns, so no pulse is
  squeezed out. No panel is wider than the space that it was given, and each label gets the room
  that was asked for it.
- An interval is classed as to scale only if its width is right to within a column. One that's
  classed as widened or compressed really is wider or narrower.

Sorting the records, measuring labels and margins, choosing a scale, and turning the plan into text
are only tested. The tests read generated pictures back, and compare their times, edges, values,
notes and ruler marks with a plain model. That no label covers its track's next change is also
checked on every call.
