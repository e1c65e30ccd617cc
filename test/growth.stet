// Draws traces of many shapes, and checks that none takes much longer than a plain one with as many
// records. Work that grows faster than the input shows up here, on a fast machine or a slow one.
import timelines { Event, Focus, Options, Track, Value }
import ../tests/support/timing { against_limit, passes_in_three_tries, time_to_draw }

const record_count = 50_000

// A shape may take this many times as long as the plain trace.
const tolerance = 10

const values: List<Value> = [:off, :on, :unknown, :state("busy")]

type Timing = rising | falling | in_bursts | at_once

fn time_of(timing: Timing, n: Int) -> Int {
  match timing {
    :rising => n
    :falling => -n
    :in_bursts => n / 1000
    :at_once => 0
  }
}

fn alternating(first: Value, second: Value, timing: Timing) -> Track {
  var track = Track("busy")
  for n in 0..record_count {
    track.record(time_of(timing, n), if n % 2 == 0 { first } else { second })
  }

  track
}

fn is_prompt(shape: Str, tracks: [Track], options: Options, limit: Duration) -> Bool {
  passes = passes_in_three_tries(() => against_limit(time_to_draw(tracks, options), limit))
  if not passes { Console.print("too slow: {shape}") }
  passes
}

fn main() -> u8 {
  limit = time_to_draw([alternating(:off, :on, :rising)], Options {}) * tolerance
  var slow = 0
  for timing in Timing.all {
    for first in values {
      for second in values {
        track = alternating(first, second, timing)
        if not is_prompt("{first} and {second}, {timing}", [track], Options {}, limit) { slow += 1 }
      }
    }

    // No pair comes often enough to be counted, so every value is listed.
    var restless = alternating(:off, :on, timing)
    for n in 0..record_count by 19 { restless.changes[n].value = :unknown }
    if not is_prompt("short runs, {timing}", [restless], Options {}, limit) { slow += 1 }

    // In a single panel, each of these texts is only written once.
    long = "word ".repeat(2 * record_count)
    tracks = [alternating(:off, :on, timing), Track(long, [(-record_count, :state(long))])]
    endless = Options { width: Int.max_value(), unit: long }
    if not is_prompt("long texts, {timing}", tracks, endless, limit) { slow += 1 }

    // There's an event at every other record, so a focus can leave a change between any two.
    events = List.filled_by(record_count / 2, n => Event(time_of(timing, 2 * n), "probe"))
    busy = [alternating(:on, :state("busy"), timing)]
    for reach in [0, 1, record_count] {
      options = Options { events: copy events, focus: Focus { before: reach, after: reach } }
      if not is_prompt("events and a focus of {reach}, {timing}", busy, options, limit) {
        slow += 1
      }
    }
  }

  if slow == 0 { 0 } else { 1 }
}
