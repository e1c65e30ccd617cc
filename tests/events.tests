// Events point at the times that matter, such as when a test failed.
import timelines { Event, Options, Scale, Track, draw }

const one_to_one = Scale { columns: 1, time: 1 }

test "events are numbered in time order, and have a column but no edge" {
  link = Track("link", [(0, :off), (10, :on), (20, :off)])
  events = [Event(14, "timed out"), Event(10, "dialed")]
  expect draw([link], Options { unit: "ms", scale: one_to_one, events }) == """
    ms       0         10  14    20
             ┬─────────┬───┬─────┬
    link               ┌─────────┐
         off ──────────┘         └──
    ^1 at 10: dialed
    ^2 at 14: timed out

    1 column = 1 ms

    """
}

test "the picture extends to reach its events, and their notes come first" {
  job = Track("job", [(106, :state("a")), (106, :state("b")), (112, :state("b"))])
  events = [Event(118, "gave up"), Event(100, "")]
  expect draw([job], Options { origin: 100, scale: one_to_one, events }) == """
    time  0     6     12    18
          ┬─────┬─────┬─────┬
    job   ░░░░░░║ b ═══════════
    ^1 at 0:
    ^2 at 18: gave up
    * job at 6: unknown → a → b

    1 column = 1, 0 is 100, ░ unknown

    """
}

test "an event is drawn even if there are no tracks" {
  expect draw([], Options { events: [Event(7, "alone")] }) == """
    time  7
          ┬
    ^1 at 7: alone

    """
}
