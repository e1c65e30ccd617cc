import unicode
import ./tests/support/samples { one_to_one }

test "tracks are drawn under one ruler" {
  tracks = [
    Track("power", [(0, :off), (8, :on), (500, :off), (501, :on)]),
    Track("door", [(8, :state("open")), (14, :state("shut"))]),
  ]

  expect draw(tracks, Options { unit: "ms", scale: one_to_one }) == """
    ms        0       8      14   500 501
              ┬───────┬······┬──≈─┬···┬
    power             ┌─────────≈─┐   ┌───
          off ────────┘         ≈ └───┘
    door      ░░░░░░░░╞ open ╪ shut ══════

    1 column = 1 ms, ··· widened, ≈ compressed, ░ unknown

    """
}

test "each panel begins with the current values" {
  tracks = [
    Track("power", [(0, :on)]),
    Track("door", [(0, :state("shut")), (40, :state("open"))]),
    Track("step", [(0, :state("one")), (20, :state("two"))]),
  ]

  expect draw(tracks, Options { width: 40, scale: one_to_one, charset: :ascii }) == """
    time      0
              +-------------------
    power  on --------------------

    door      = shut =============
    step      = one ==============

    time      20                  40
              +-------------------+
    power  on ---------------------------

    door      = shut =============| open
    step      | two =====================

    1 column = 1

    """
}

test "a long name gets a line to itself, and times can be counted from an origin" {
  tracks = [
    Track("pool.connections.state", [(1_700_000_000, :state("a")), (1_700_000_009, :unknown)]),
  ]
  expect draw(tracks, Options { width: 40, origin: 1_700_000_000, scale: one_to_one }) == """
    time  0        9
          ┬────────┬
    pool.connections.state
          ═ a ═════╡░

    1 column = 1, 0 is 1700000000, ░ unknown

    """
}

test "a unit that would take over a third of the width gets a line to itself" {
  tracks = [Track("job", [(0, :state("a")), (10, :state("b"))])]
  expect draw(tracks, Options { width: 40, scale: one_to_one, unit: "simulation steps" }) == """
    simulation steps
         0         10
         ┬─────────┬
    job  ═ a ══════╪ b

    1 column = 1 simulation steps

    """
}

test "a name that's wider than the page is wrapped" {
  tracks = [Track("the number of connections that are waiting for a worker", [(0, :state("3"))])]
  expect draw(tracks, Options { width: 40 }) == """
    time  0
          ┬
    the number of connections that are
    waiting for a worker
          ═ 3

    """
}

// U+FE0F is left out, so the hand before it is one column wide.
test "a name that's one enormous letter is wrapped to the page" {
  name = "\u{261d}\u{fe0f}" + "\u{903}".repeat(50)
  lines = draw([Track(name, [(0, :state("a"))])], Options { width: 40 }).lines().map(l => copy l)
  expect lines[2..4].map(line => unicode.display_width(line)) == [40, 12]
}

test "values that lasted no time are listed under their panel" {
  tracks = [
    Track("irq", [(0, :off), (6, :on), (6, :off)]),
    Track("job", [(0, :state("new")), (0, :state("run")), (6, :unknown), (6, :state("done"))]),
  ]

  expect draw(tracks, Options { scale: one_to_one }) == """
    time     0     6
             ┬─────┬
    irq            ║
         off ──────║──────
    job      ║ run ║ done
    * job at 0: unknown → new → run
    * irq at 6: off → on → off
    * job at 6: run → unknown → done

    1 column = 1

    """
}

test "a note counts its time from the origin, as the ruler does" {
  tracks = [Track("irq", [(1000, :off), (1006, :on), (1006, :off)])]
  expect draw(tracks, Options { origin: 1000, scale: one_to_one }) == """
    time     0     6
             ┬─────┬
    irq            ║
         off ──────║─
    * irq at 6: off → on → off

    1 column = 1, 0 is 1000

    """
}

test "a label that's wider than a panel is shortened, and given in full below" {
  label = "waiting for the lock on\norders and on customers"
  expect draw([Track("job", [(0, :state(label))])], Options { width: 40 }) == """
    time  0
          ┬
    job   ═ waiting for the lock on\\norder…
    * job at 0: waiting for the lock
    on\\norders and on customers

    """
}

test "the ellipsis and the arrows have ASCII forms too" {
  tracks = [
    Track("job", [(0, :state("waiting for the lock on orders and on customers"))]),
    Track("irq", [(0, :on), (0, :off)]),
  ]

  expect draw(tracks, Options { width: 40, charset: :ascii }) == """
    time     0
             +
    job      = waiting for the lock on o...
    irq      !
         off !------------------------------
    * job at 0: waiting for the lock on
    orders and on customers
    * irq at 0: unknown -> on -> off

    """
}

test "a scale is chosen, and a legend that's too wide gets a line for each entry" {
  tracks = [Track("led", [(0, :on), (200, :off), (201, :on), (401, :off), (9000, :unknown)])]
  expect draw(tracks, Options { width: 40, unit: "us", charset: :ascii }) == """
    us      0   200 201 401   9000
            +---+...+---+---~-+
    led  on ----+   +---+   ~ |????
                +---+   +---~-+????

    1 column = 50 us
    ... widened
    ~ compressed
    ? unknown

    """
}

// A sample has more than its share of a rare kind of gap. If its weights were ignored, the one long
// gap here would count for too much, and lead to another scale.
test "one long gap among 20,000 moments counts for no more than its share in choosing a scale" {
  var flag = Track("f")
  for n in 0..20_000 {
    flag.record(if n <= 10_000 { n } else { n + 9999 }, if n % 2 == 0 { :off } else { :on })
  }

  picture = draw([flag], Options { width: 1_000_000_000, idle_width: 1_000_000_000 })
  expect picture.count("┬") == 20_000
  expect not picture.contains("·") and not picture.contains("≈")
  expect picture.lines().last() == "6 columns = 1"
}

test "the legend has a comma in a count of columns, and none in a time" {
  tracks = [Track("f", [(0, :state("a")), (10, :state("b"))])]
  expect draw(tracks, Options { scale: Scale { columns: 1000, time: 1001 } }) == """
    time  0        10
          ┬────────┬
    f     ═ a ═════╪ b

    1,000 columns = 1001

    """
}

// The ruler over a flag that's on for this long, at a column for each unit of time.
fn ruler_over_pulse(duration: Int, options: Options) -> Text {
  tracks = [Track("led", [(0, :on), (duration, :off)])]
  draw(tracks, Options { ..options, scale: one_to_one }).lines()[1].trim()
}

test "the caller says how long an interval has to be to count as idle" {
  expect ruler_over_pulse(8, Options { idle_width: 8 }) == "┬───────┬"
  expect ruler_over_pulse(9, Options { idle_width: 8 }) == "┬─≈─┬"
  expect ruler_over_pulse(40, Options { idle_width: 40 }) == "┬{"─".repeat(39)}┬"
  expect ruler_over_pulse(24, Options {}) == "┬{"─".repeat(23)}┬"
  expect ruler_over_pulse(25, Options {}) == "┬─≈─┬"
}

test "an idle interval stays to scale if compressing it would save nothing" {
  expect ruler_over_pulse(3, Options { idle_width: 1 }) == "┬──┬"
  expect ruler_over_pulse(4, Options { idle_width: 1 }) == "┬───┬"
  expect ruler_over_pulse(5, Options { idle_width: 1 }) == "┬─≈─┬"
}

test "the legend has the marks of every panel" {
  tracks = [Track("led", [(0, :on), (20, :off), (35, :on), (36, :off), (900, :on)])]
  expect draw(tracks, Options { width: 40, scale: one_to_one }) == """
    time     0
             ┬───────────────────
    led   on ────────────────────


    time     20             35 36   900
             ┬──────────────┬··┬──≈─┬
    led      ┐              ┌──┐  ≈ ┌───
         off └──────────────┘  └──≈─┘

    1 column = 1, ··· widened, ≈ compressed

    """
}

test "the longest time fits beside the widest margin on the narrowest page" {
  tracks = [Track("thirteen wide", [(Int.min_value(), :on), (Int.max_value(), :off)])]
  lines = draw(tracks, Options { width: 40, origin: Int.max_value(), scale: one_to_one })
    .lines()
    .map(line => copy line)
  expect lines[0] == "time              -18446744073709551615"
  expect lines[2] == "thirteen wide  on {"─".repeat(20)}≈─"
}

test "the widest page has a single panel" {
  var clock = Track("clock")
  for time in 0..100 {
    clock.record(time, if time % 2 == 0 { :on } else { :off })
  }

  expect draw([clock], Options { width: Int.max_value() }).count("time") == 1
}

// A clock that's stopped, or coarse, gives a whole burst of changes the same time.
test "a link that drops many times at one moment is drawn promptly" {
  var link = Track("link")
  for _ in 0..150_000 {
    link.record(0, :unknown)
    link.record(0, :on)
  }

  picture = draw([link])
  expect picture.ends_with("* link at 0: (unknown → on) 150000 times\n")
  expect not picture.contains("░")
}

test "a burst that goes round three values is drawn promptly, and they're all listed" {
  var link = Track("link")
  for _ in 0..100_000 {
    for value in [Value.unknown, Value.on, Value.off] { link.record(0, value) }
  }

  picture = draw([link])
  expect picture.count("→") == 299_999 and not picture.contains("░")
}

expect draw([]) == ""
expect draw([Track("silent")]) == ""
