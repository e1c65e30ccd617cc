// Checks that choosing a scale for a million irregular times takes about as long as for even ones.
import random
import timelines { Options, Track }
import ../tests/support/legend { read_scale }
import ../tests/support/timing { against_limit, passes_in_three_tries, time_to_draw }

// Irregular times may take this many times as long.
const tolerance = 3

const last_two = Options { last_panels: 2 }

// The changes go to eight tracks in turn, and `gap` gives the time that follows the nth.
fn tracks_with(gap: fn(Int) -> Int) -> List<Track> {
  var tracks = List.filled_by(8, n => Track("t{n}")), time = 0
  for n in 0..1_000_000 {
    tracks[n % 8].record(time, :state(if n / 8 % 2 == 0 { "idle" } else { "busy" }))
    time += gap(n)
  }

  tracks
}

fn is_prompt(shape: Str, tracks: [Track], even: Duration) -> Bool {
  passes_in_three_tries(() => {
    time = time_to_draw(tracks, last_two)
    Console.print("{shape}: {time}, against {even}")
    against_limit(time, even * tolerance)
  })
}

// The picture is the same each time, and with the scale that its legend names, whatever is kept.
fn has_one_scale(tracks: [Track]) -> Bool {
  picture = timelines.draw(tracks, last_two)
  scale = read_scale(picture) else return false
  picture == timelines.draw(tracks, last_two)
    and picture == timelines.draw(tracks, Options { ..last_two, scale })
    and scale == read_scale(timelines.draw(tracks, Options { last_panels: 500 }))
}

fn main() -> u8 {
  even = time_to_draw(tracks_with(_ => 10), last_two)
  cycling = tracks_with(n => 10.pow(n % 11))
  var rng = random.new(1)
  results = [
    is_prompt("1 ns to 10 s in turn", cycling, even),
    is_prompt("at random", tracks_with(_ => 1 + rng.below(10.pow(rng.below(14)))), even),
    is_prompt("slowing down", tracks_with(n => 1 + n * n), even),
    is_prompt("one of every size", tracks_with(n => if n <= 18 { 10.pow(n) } else { 10 }), even),
    has_one_scale(cycling),
  ]

  if results.has(false) { 1 } else { 0 }
}
