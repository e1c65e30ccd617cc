// Checks that a small window on a million changes takes a small part of the time that they all do,
// and that keeping their last panels takes no longer than drawing them all.
import timelines { Event, Focus, Options, Track }
import ../tests/support/timing { against_limit, passes_in_three_tries, time_to_draw, timed }

const change_count = 1_000_000

// Drawing everything has to take at least this many times as long.
const least_speedup = 5

fn last_panels_are_prompt(tracks: [Track], everything: Options, whole_time: Duration) -> Bool {
  limited = Options { ..everything, last_panels: 2 }
  passes_in_three_tries(() => {
    (picture, time) = timed(tracks, limited)
    Console.print("{time} for the last panels, and {whole_time} for everything")

    // The event's panel is kept as well as the last two.
    if picture.count("\ntime ") != 3 or picture.count("Not shown:") != 2 { return :wrong }
    against_limit(time, whole_time)
  })
}

fn window_is_prompt(tracks: [Track], everything: Options, whole_time: Duration) -> Bool {
  focused = Options { ..everything, focus: Focus { before: 10, after: 10 } }
  before = "Not shown: flag 199990 changes from 0 to 199989; job 199990 changes from 0 to"
  passes_in_three_tries(() => {
    (picture, time) = timed(tracks, focused)
    Console.print("{time} for a window, and {whole_time} for everything")
    if picture.count("┬") != 21 or not picture.starts_with(before) { return :wrong }
    against_limit(time * least_speedup, whole_time)
  })
}

fn main() -> u8 {
  var tracks = [Track("flag"), Track("job")]
  for time in 0..change_count / 2 {
    tracks[0].record(time, if time % 2 == 0 { :on } else { :off })
    tracks[1].record(time, :state("step {time}"))
  }

  everything = Options { events: [Event(200_000, "failed")] }
  whole_time = time_to_draw(tracks, everything)
  results = [
    last_panels_are_prompt(tracks, everything, whole_time),
    window_is_prompt(tracks, everything, whole_time),
  ]

  if results.has(false) { 1 } else { 0 }
}
