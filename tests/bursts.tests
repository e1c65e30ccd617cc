// A note lists the values that lasted no time, and gives a pair that keeps coming back just once.
import timelines { Event, Focus, Options, Track, Value, draw }
import ./support/inputs { PageWidth }

// Records on, off, on and so on.
fn flap(edit track: Track, time: Int, count: Int) {
  for n in 0..count {
    track.record(time, if n % 2 == 0 { :on } else { :off })
  }
}

fn notes_of(picture: Str) -> List<Text> {
  picture.lines().filter(line => line.starts_with("* ")).map(line => copy line)
}

test "a flag that flaps 5,000 times in each tick has a line for each tick" {
  var flag = Track("f")
  for time in 0..10 { flap(edit flag, time, 5000) }
  picture = draw([flag], Options { last_panels: 1 })
  expect picture.lines().size == 16
  expect notes_of(picture)
    == ["* f at 0: unknown → (on → off) 2500 times"]
      + List.filled_by(9, n => "* f at {n + 1}: (off → on) 2500 times → off")
}

test "a pair is only counted if it comes ten times" {
  var flag = Track("f", [(0, :off)])
  flap(edit flag, 5, 18)
  expect notes_of(draw([flag], Options { width: 200 }))
    == ["* f at 5: {"off → on → ".repeat(9)}off"]

  flag.record(5, :on)
  expect notes_of(draw([flag])) == ["* f at 5: (off → on) 10 times"]
  expect notes_of(draw([flag], Options { charset: :ascii })) == ["* f at 5: (off -> on) 10 times"]
}

test "the values around the pairs are still listed" {
  var flag = Track("f", [(0, :off)])
  flap(edit flag, 5, 20)
  flag.record(5, :state("crashed"))
  flap(edit flag, 5, 21)
  expect notes_of(draw([flag]))
    == ["* f at 5: (off → on) 10 times → off → crashed → (on → off) 10 times → on"]
}

test "states that only look alike aren't counted as the same pair" {
  var track = Track("f", [(0, :off)])
  for n in 0..10 {
    track.record(5, if n == 4 { :state("on") } else { :on })
    track.record(5, :off)
  }

  expect notes_of(draw([track], Options { width: 200 }))
    == ["* f at 5: {"off → on → ".repeat(10)}off"]
}

test "states that differ only by U+FE0F make a pair, whose two values read alike" {
  var track = Track("f", [(0, :state("\u{26a0}"))])
  for n in 0..19 {
    track.record(5, :state(if n % 2 == 0 { "\u{26a0}\u{fe0f}" } else { "\u{26a0}" }))
  }

  expect notes_of(draw([track])) == ["* f at 5: (\u{26a0} → \u{26a0}) 10 times"]
}

test "a burst that's out of focus has each of its changes counted, and no note" {
  var flag = Track("f", [(0, :off)])
  flap(edit flag, 5, 5000)
  options = Options { events: [Event(9, "failed")], focus: Focus { before: 0, after: 0 } }
  expect draw([flag], options) == """
    Not shown: f 5001 changes from 0 to 5

    time     9
             ┬
    f
         off ───
             ^1
    ^1 at 9: failed

    """
}

const values: List<(Value, Text)> = [
  (:on, "on"),
  (:off, "off"),
  (:unknown, "unknown"),
  (:state("up"), "up"),
  (:state("down"), "down"),
]

type Pick = Int where 0 <= it <= 4
type Length = Int where 0 <= it <= 45

// Two values take turns, until there have been this many.
data Burst { first: Pick, second: Pick, length: Length }

// Returns the names of the values that a track goes through in these bursts, and the note on them.
fn names_and_note(bursts: [Burst], width: Int) -> (List<Text>, Text) {
  var track = Track("f", [(0, :state("new")), (0, :state("ready"))])
  var names: List<Text> = ["unknown", "new", "ready"]
  for burst in bursts {
    for n in 0..burst.length {
      (value, name) = values[if n % 2 == 0 { burst.first } else { burst.second }]
      track.record(0, value)
      if names.last() != name { names.push(name) }
    }
  }

  note = draw([track], Options { width }).cut_text("* f at 0: ").1 else panic("no note")
  (names, note.cut_text("\n\n").0.lines().join(" "))
}

test "any burst can be read back from its note, which counts every pair that it can" (
  bursts: List<Burst>,
  width: PageWidth,
) {
  (names, note) = names_and_note(bursts, width)
  var read = List<Text>()
  for item in note.replace(" → ", ",").replace(" times", "").split(',') {
    if item.starts_with("(") {
      read.push(item.trim_prefix("("))
    } else if item.cut_text(") ") is (second, some(digits)) {
      count = digits.to_int() else panic("no count")
      first = read.pop() else panic("no pair")
      expect count >= 10
      for _ in 0..count { read.append([copy first, copy second]) }
      expect not comes_again(names[read.size..], [copy first, copy second], 1)
    } else {
      rest = names[read.size..]
      expect rest.size < 2 or not comes_again(rest, rest[..2], 10)
      read.push(item)
    }
  }

  expect read == names
}

// The names begin with the pair, this many times in a row.
fn comes_again(names: [Text], pair: [Text], count: Int) -> Bool {
  names.first_items(2 * count) == List.filled(count, copy pair).flatten()
}
