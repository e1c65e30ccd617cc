// A focus draws only the time around the events, and counts the changes that it leaves out.
import timelines { Event, Focus, Options, Track, Value, draw }
import ./support/inputs { Probe, Record, events_of, tracks_of }
import ./support/samples { heartbeat_and_db, one_to_one }

fn around(times: [Int], before: Int, after: Int) -> Options {
  events = times.map(time => Event(time, "probe"))
  Options { scale: one_to_one, events, focus: Focus { before, after } }
}

test "a focus draws four seconds of a ten-minute test, and counts the rest" {
  request =
    Track("request", [(0, :state("ok")), (431_250, :state("timeout")), (434_000, :state("ok"))])
  events = [Event(431_250, "request timed out")]
  options = Options { width: 120, events, focus: Focus { before: 1000, after: 3000 } }
  expect draw(heartbeat_and_db() + [request], options).lines().map(outline) == [
    "Not shown: heartbeat 862 changes from 0 to 430005; db 1 change at 0; request 1 change at 0",
    "",
    "time 430250 431000 431005 431200 431250 432000 432005 433000 433005 433900 434000 434005 434250",
    "┬┬┬┬┬┬┬┬┬┬┬┬┬",
    "heartbeat ┌┐ ┌┐ ┌┐ ┌┐",
    "off ┘ └┘ └┘ └┘ └",
    "db up ╪ failover ╪ up",
    "request ok ╪ timeout ╪ ok",
    "^1",
    "^1 at 431250: request timed out",
    "",
    "Not shown: heartbeat 330 changes from 435000 to 599005",
    "",
    "1 column = 100, widened",
  ]
}

// A line without its strokes, and with one space between its words.
fn outline(line: Str) -> Text {
  line.replace("─", "").replace("═", "").replace("·", "").words().list().join(" ")
}

test "each window has its own panel, and the changes between them are counted" {
  flag = Track("flag", [(0, :off), (50, :on), (50, :off), (70, :off), (100, :on)])
  expect draw([flag], around([20, 80], 5, 5)) == """
    Not shown: flag 1 change at 0

    time     15   20   25
             ┬────┬────┬
    flag
         off ─────────────
                  ^1
    ^1 at 20: probe

    Not shown: flag 2 changes at 50

    time     75   80   85
             ┬────┬────┬
    flag
         off ─────────────
                  ^2
    ^2 at 80: probe

    Not shown: flag 1 change at 100

    1 column = 1

    """
}

test "windows with no change between them are drawn as one" {
  flag = Track("flag", [(0, :off), (70, :off), (100, :on)])
  expect draw([flag], around([20, 80], 5, 5)) == """
    Not shown: flag 1 change at 0

    time     15   20   80   85
             ┬────┬──≈─┬────┬
    flag             ≈
         off ────────≈─────────
                  ^1   ^2
    ^1 at 20: probe
    ^2 at 80: probe

    Not shown: flag 1 change at 100

    1 column = 1, ≈ compressed

    """
}

fn job() -> Track {
  states = [(0, "idle"), (10, "run"), (20, "fail"), (20, "retry"), (21, "done")]
  Track("job", states.map(((at, label)) => (at, Value.state(label))))
}

test "a change at either end of a window has its edge and its note" {
  expect draw([job()], Options { ..around([15], 5, 5), origin: 15 }) == """
    Not shown: job 1 change at -15

    time  -5   0    5
          ┬────┬────┬
    job   ╪ run ════║ retry
               ^1
    ^1 at 0: probe
    * job at 5: run → fail → retry

    Not shown: job 1 change at 6

    1 column = 1, 0 is 15

    """
}

test "a window can be a single moment" {
  expect draw([job()], around([15], 0, 0)) == """
    Not shown: job 2 changes from 0 to 10

    time  15
          ┬
    job   ═ run
          ^1
    ^1 at 15: probe

    Not shown: job 3 changes from 20 to 21

    """
}

test "a focus that takes in everything, or has no events, changes nothing" {
  widest = Options { ..around([15], Int.max_value(), Int.max_value()), scale: none }
  expect draw([job()], widest) == draw([job()], Options { ..widest, focus: none })
  expect draw([job()], Options { focus: Focus { before: 5, after: 5 } }) == draw([job()])
}

test "no records are drawn differently under a focus that takes in everything, or has no events" (
  records: List<Record>,
  probes: List<Probe>,
  focus: Focus,
) {
  tracks = tracks_of(records.filter(record => record.era is not :dawn | :dusk))
  expect draw(tracks, Options { focus }) == draw(tracks)

  events = events_of(probes.filter(probe => probe.era is not :dawn | :dusk))
  everything = Focus { before: Int.max_value(), after: Int.max_value() }
  expect draw(tracks, Options { events, focus: everything }) == draw(tracks, Options { events })
}

test "a window stops at an event that's after the last record" {
  expect draw([job()], Options { ..around([], 2, 2), events: [Event(30, "gave up")] }) == """
    Not shown: job 5 changes from 0 to 21

    time  28 30
          ┬··┬
    job   ═ done
             ^1
    ^1 at 30: gave up

    1 column = 1, ··· widened

    """
}

test "the legend leaves out what isn't drawn, and a long count has no commas and wraps" {
  var clock = Track("the clock", [(0, :unknown)])
  for time in 1..=1000 {
    clock.record(time, if time % 2 == 0 { :on } else { :off })
  }

  expect draw([clock], Options { ..around([2000], 0, 0), width: 40 }) == """
    Not shown: the clock 1000 changes from 1
    to 1000

    time          2000
                  ┬
    the clock  on ─────

                  ^1
    ^1 at 2000: probe

    """
}
