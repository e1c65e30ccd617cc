// A note lists the values that lasted no time, and gives a pair that keeps coming back just once.
import timelines { Options, Track, Value, draw }

// Records on, off, on and so on.
fn flap(edit track: Track, time: Int, count: Int) {
  for n in 0..count {
    track.record(time, if n % 2 == 0 { :on } else { :off })
  }
}

fn notes_of(picture: Str) -> List<Text> {
  picture.lines().filter(line => line.starts_with("* ")).map(line => copy line)
}

test "a flag that flaps 5,000 times in each tick has a line for each tick" {
  var flag = Track("f")
  for time in 0..10 { flap(edit flag, time, 5000) }
  picture = draw([flag], Options { last_panels: 1 })
  expect picture.lines().size == 16
  expect notes_of(picture)
    == ["* f at 0: unknown → (on → off) 2500 times"]
      + List.filled_by(9, n => "* f at {n + 1}: (off → on) 2500 times → off")
}

test "a pair is only counted if it comes ten times" {
  var flag = Track("f", [(0, :off)])
  flap(edit flag, 5, 18)
  expect notes_of(draw([flag], Options { width: 200 }))
    == ["* f at 5: {"off → on → ".repeat(9)}off"]

  flag.record(5, :on)
  expect notes_of(draw([flag])) == ["* f at 5: (off → on) 10 times"]
  expect notes_of(draw([flag], Options { charset: :ascii })) == ["* f at 5: (off -> on) 10 times"]
}

test "the values around the pairs are still listed" {
  var flag = Track("f", [(0, :off)])
  flap(edit flag, 5, 20)
  flag.record(5, :state("crashed"))
  flap(edit flag, 5, 21)
  expect notes_of(draw([flag]))
    == ["* f at 5: (off → on) 10 times → off → crashed → (on → off) 10 times → on"]
}

test "states that only look alike aren't counted as the same pair" {
  var track = Track("f", [(0, :off)])
  for n in 0..10 {
    track.record(5, if n == 4 { :state("on") } else { :on })
    track.record(5, :off)
  }

  expect notes_of(draw([track], Options { width: 200 }))
    == ["* f at 5: {"off → on → ".repeat(10)}off"]
}
