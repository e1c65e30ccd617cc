// Checks that a small window on a million changes takes a small part of the time that they all do,
// and that keeping their last panels takes no longer than drawing them all.
import timelines { Event, Focus, Options, Track }

const change_count = 1_000_000

// Drawing everything has to take at least this many times as long.
const least_speedup = 5

fn timed(tracks: [Track], options: Options) -> (Text, Duration) {
  start = Clock.monotonic()
  picture = timelines.draw(tracks, options)
  (picture, Clock.monotonic() - start)
}

// The machine may be busy for a moment, so this gets three tries too.
fn last_panels_are_prompt(tracks: [Track], everything: Options, whole_time: Duration) -> Bool {
  limited = Options { ..everything, last_panels: 2 }
  for _ in 0..3 {
    (picture, last_time) = timed(tracks, limited)
    Console.print("{last_time} for the last panels, and {whole_time} for everything")

    // The event's panel is kept as well as the last two.
    if picture.count("\ntime ") != 3 or picture.count("Not shown:") != 2 { return false }
    if last_time <= whole_time { return true }
  }

  false
}

fn main() -> u8 {
  var tracks = [Track("flag"), Track("job")]
  for time in 0..change_count / 2 {
    tracks[0].record(time, if time % 2 == 0 { :on } else { :off })
    tracks[1].record(time, :state("step {time}"))
  }

  everything = Options { events: [Event(200_000, "failed")] }
  (_, whole_time) = timed(tracks, everything)
  if not last_panels_are_prompt(tracks, everything, whole_time) { return 1 }
  focused = Options { ..everything, focus: Focus { before: 10, after: 10 } }
  before = "Not shown: flag 199990 changes from 0 to 199989; job 199990 changes from 0 to"

  // The machine may be busy for a moment, so the window gets three tries.
  for _ in 0..3 {
    (picture, window_time) = timed(tracks, focused)
    Console.print("{window_time} for a window, and {whole_time} for everything")
    if picture.count("┬") != 21 or not picture.starts_with(before) { return 1 }
    if window_time * least_speedup <= whole_time { return 0 }
  }

  1
}
