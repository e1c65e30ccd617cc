// Events point at the times that matter, such as when a test failed.
import timelines { Event, Options, Track, draw }
import ./support/samples { one_to_one }

test "events are numbered in time order, and have a column but no edge" {
  link = Track("link", [(0, :off), (10, :on), (20, :off)])
  events = [Event(14, "timed out"), Event(10, "dialed")]
  expect draw([link], Options { unit: "ms", scale: one_to_one, events }) == """
    ms       0         10  14    20
             ┬─────────┬───┬─────┬
    link               ┌─────────┐
         off ──────────┘         └──
                       ^1  ^2
    ^1 at 10: dialed
    ^2 at 14: timed out

    1 column = 1 ms

    """
}

test "the picture extends to reach its events, and their notes come first" {
  job = Track("job", [(106, :state("a")), (106, :state("b")), (112, :state("b"))])
  events = [Event(118, "gave up"), Event(100, "")]
  expect draw([job], Options { origin: 100, scale: one_to_one, events }) == """
    time  0     6     12    18
          ┬─────┬─────┬─────┬
    job   ░░░░░░║ b ═══════════
          ^1                ^2
    ^1 at 0:
    ^2 at 18: gave up
    * job at 6: unknown → a → b

    1 column = 1, 0 is 100, ░ unknown

    """
}

test "an event is drawn even if there are no tracks" {
  expect draw([], Options { events: [Event(7, "alone")] }) == """
    time  7
          ┬
          ^1
    ^1 at 7: alone

    """
}

test "events at one time share a mark, and a caption is escaped and wrapped but never shortened" {
  events = [Event(4, "b"), Event(3, "a"), Event(4, "c\n" + "d".repeat(60))]
  options = Options { width: 40, charset: :ascii, scale: one_to_one, events }
  expect draw([Track("a")], options) == """
    time  3  4
          +..+
    a     ????????
          ^1 ^2-3
    ^1 at 3: a
    ^2 at 4: b
    ^3 at 4:
    c\\n{"d".repeat(36)}\\
    {"d".repeat(24)}

    1 column = 1, ... widened, ? unknown

    """
}

test "a mark runs past other moments, and widens only the interval before the next mark" {
  led = Track("led", [(0, :off), (2, :on), (4, :off)])
  events = [Event(0, "a"), Event(0, "b"), Event(4, "c")]
  expect draw([led], Options { scale: one_to_one, events }) == """
    time     0 2  4
             ┬─┬··┬
    led        ┌──┐
         off ──┘  └──
             ^1-2 ^3
    ^1 at 0: a
    ^2 at 0: b
    ^3 at 4: c

    1 column = 1, ··· widened

    """
}

test "a mark moves to the next panel if it doesn't fit, and only that panel has the row" {
  led = Track("led", [(0, :off), (15, :on), (28, :off)])
  events = [Event(28, "a"), Event(28, "b")]
  expect draw([led], Options { width: 40, scale: one_to_one, events }) == """
    time     0              15
             ┬──────────────┬────────────
    led                     ┌────────────
         off ───────────────┘

    time     28
             ┬
    led      ┐
         off └────
             ^1-2
    ^1 at 28: a
    ^2 at 28: b

    1 column = 1

    """
}
