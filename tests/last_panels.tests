// Only the last few panels are kept, and the changes in the others are counted.
import sim
import tasks
import timelines { Event, Focus, Options, Positive, Track, Value, draw }
import ./support/samples { heartbeat_and_db, one_to_one }

const narrow = Options { width: 40, unit: "ms", scale: one_to_one }

// On the narrow page, these take three panels, which begin at 0, 30 and 60.
fn link_and_job() -> List<Track> {
  link = List.filled_by(8, n => (10 * n, if n % 2 == 0 { Value.off } else { Value.on }))
  job = [(0, "idle"), (20, "run"), (60, "fail"), (60, "retry")]
  [Track("link", link), Track("job", job.map(((at, label)) => (at, Value.state(label))))]
}

test "the last panel is kept, and the changes before it are counted" {
  expect draw(link_and_job(), Options { ..narrow, last_panels: 1 }) == """
    Not shown: link 6 changes from 0 to 50;
    job 2 changes from 0 to 20

    ms       60        70
             ┬─────────┬
    link     ┐         ┌──
         off └─────────┘
    job      ║ retry ═════
    * job at 60: run → fail → retry

    1 column = 1 ms

    """
}

test "the last two panels have no paragraph between them" {
  expect draw(link_and_job(), Options { ..narrow, last_panels: 2 }) == """
    Not shown: link 3 changes from 0 to 20;
    job 2 changes from 0 to 20

    ms       30        40        50
             ┬─────────┬─────────┬─────────
    link  on ┌─────────┐         ┌─────────
             ┘         └─────────┘
    job      ═ run ════════════════════════

    ms       60        70
             ┬─────────┬
    link     ┐         ┌──
         off └─────────┘
    job      ║ retry ═════
    * job at 60: run → fail → retry

    1 column = 1 ms

    """
}

test "a picture with no more panels than the limit is whole" {
  limit = each(3, 4, Int.max_value())
  expect draw(link_and_job(), Options { ..narrow, last_panels: limit })
    == draw(link_and_job(), narrow)
}

expect draw([], Options { last_panels: 1 }) == ""

test "a limit of less than 1 is refused" {
  limit = each(0, -1, Int.min_value())
  expect Positive.of(limit) is none
  sim.allow_panics(1)
  expect tasks.isolated(() => draw(link_and_job(), Options { last_panels: limit })) fails _
}

test "a kept panel has its marks and notes, and the counts start from the origin" {
  options = Options { ..narrow, events: [Event(65, "gave up")], origin: 60, last_panels: 1 }
  expect draw(link_and_job(), options) == """
    Not shown: link 6 changes from -60 to
    -10; job 2 changes from -60 to -40

    ms       0    5    10
             ┬────┬────┬
    link     ┐         ┌──
         off └─────────┘
    job      ║ retry ═════
                  ^1
    ^1 at 5: gave up
    * job at 0: run → fail → retry

    1 column = 1 ms, 0 is 60 ms

    """
}

test "one paragraph counts what the focus and the limit leave out" {
  focus = Focus { before: 45, after: 2 }
  options = Options { ..narrow, events: [Event(65, "gave up")], focus, last_panels: 1 }
  expect draw(link_and_job(), options) == """
    Not shown: link 5 changes from 0 to 40;
    job 2 changes from 0 to 20

    ms       50        60   65 67
             ┬─────────┬────┬··┬
    link  on ┌─────────┐
             ┘         └──────────
    job      ═ run ════║ retry ═══
                            ^1
    ^1 at 65: gave up
    * job at 60: run → fail → retry

    Not shown: link 1 change at 70

    1 column = 1 ms, ··· widened

    """
}

test "the legend lists only what's in the kept panels" {
  tracks = [
    Track("a", [(0, :unknown), (1000, :on), (1001, :off), (1021, :on), (1041, :off), (1061, :on)]),
  ]

  options = Options { ..narrow, unit: "" }
  expect draw(tracks, options).ends_with("\n1 column = 1\n··· widened\n≈ compressed\n░ unknown\n")
  expect draw(tracks, Options { ..options, last_panels: 2 }) == """
    Not shown: a 2 changes from 1000 to 1001

    time     1021
             ┬───────────────────
    a     on ┌───────────────────
             ┘

    time     1041                1061
             ┬───────────────────┬
    a        ┐                   ┌────
         off └───────────────────┘

    1 column = 1

    """
}

test "panels that are left out get no paragraph if nothing changed in them" {
  tracks = [Track("a", [(0, :unknown), (20, :on), (40, :off)])]
  expect draw(tracks, Options { ..narrow, last_panels: 1 }) == """
    ms     20                  40
           ┬───────────────────┬
    a   on ┌───────────────────┐
           │                   └──

    1 column = 1 ms

    """
}

test "the last two panels of a ten-minute test are kept, and the rest are counted" {
  tracks = heartbeat_and_db()
  whole = draw(tracks, Options { unit: "ms" }).split_text("\n\n").list().map(p => copy p)
  panels = whole[..whole.size - 1]
  expect panels.size == 168
  expect panels[166..].map(panel => copy panel.words().list()[1]) == ["594000", "597005"]
  expect draw(tracks, Options { unit: "ms", last_panels: 2 }) == """
    Not shown: heartbeat 1188 changes from 0 to 593005; db 3 changes from 0 to
    433900

    {panels[166]}

    {panels[167]}

    1 column = 100 ms, ··· widened

    """
}

test "an earlier panel is kept if it has an event" {
  options = Options { ..narrow, events: [Event(10, "sent")], last_panels: 1 }
  expect draw(link_and_job(), options) == """
    ms       0         10        20
             ┬─────────┬─────────┬─────────
    link               ┌─────────┐
         off ──────────┘         └─────────
    job      ═ idle ═════════════╪ run ════
                       ^1
    ^1 at 10: sent

    Not shown: link 3 changes from 30 to 50

    ms       60        70
             ┬─────────┬
    link     ┐         ┌──
         off └─────────┘
    job      ║ retry ═════
    * job at 60: run → fail → retry

    1 column = 1 ms

    """
}

// The middle panel has only the last record, which changed nothing. Without it, the 20 columns from
// the first tick to the next would stand for 40 ms.
test "a panel isn't left out if nothing would say that the ruler skips it" {
  tracks = [Track("link", [(0, :on), (20, :on)])]
  options = Options { ..narrow, events: [Event(0, "sent"), Event(40, "late"), Event(60, "lost")] }
  whole = draw(tracks, options)
  expect whole.lines().filter(line => line.starts_with("ms ")).map(line => line.words().count())
    == [2, 2, 3]
  expect draw(tracks, Options { ..options, last_panels: 1 }) == whole
}
