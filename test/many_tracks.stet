// Checks that a short picture of many tracks takes about the time and the memory that as many
// changes on eight tracks do.
import random
import timelines { Options, Scale, Track }
import unix { Process }
import ../tests/support/timing { against_limit, passes_in_three_tries }

// Many tracks may take this many times as much of each.
const tolerance = 3

const last_two = Options { last_panels: 2 }

// Which track each change goes to, and what its label is.
type Shape = in_turn | one_busy | at_random | many_widths

// The changes come 10 apart. Each track's states are "idle", "busy", "idle" and so on.
fn tracks_of(shape: Shape, track_count: Size, change_count: Size) -> List<Track> {
  var tracks = List.filled_by(track_count, n => Track("t{n}")), rng = random.new(1)
  for n in 0..change_count {
    edit track = tracks[
      match shape {
        :in_turn | :many_widths => n % track_count
        :one_busy => min(n, track_count - 1)
        :at_random => rng.below(track_count)
      }
    ]

    label = if track.changes.size % 2 == 0 { "idle" } else { "busy" }
    extra = if shape == :many_widths { rng.below(80) } else { 0 }
    track.record(10 * n, :state(label + "!".repeat(extra)))
  }

  tracks
}

// The processor's time in microseconds, and the most bytes that this script has needed so far.
data Usage { time: Int, memory: Int }

fn usage() -> Usage {
  :ok(user, system, memory) = Process.resource_usage() else panic("can't measure this process")
  Usage { time: user + system, memory }
}

fn usage_of(tracks: [Track]) -> Usage {
  before = usage()
  if timelines.draw(tracks, last_two).is_empty() { panic("nothing was drawn") }
  after = usage()
  Usage { time: after.time - before.time, memory: after.memory }
}

fn is_cheap(shape: Str, tracks: [Track], eight: Usage) -> Bool {
  passes_in_three_tries(() => {
    many = usage_of(tracks)
    Console.print("{shape}: {many}, against {eight}")
    if many.memory > eight.memory * tolerance { return :wrong }
    against_limit(many.time, eight.time * tolerance)
  })
}

// A million changes on 100 tracks, at a column for each unit of time.
fn is_drawn_right(tracks: [Track]) -> Bool {
  picture = timelines.draw(tracks, Options { ..last_two, scale: Scale { columns: 1, time: 1 } })
  var counts = List<Text>()
  var first = "time  {List.filled_by(7, n => "{9_999_920 + 10 * n}").join("   ")}\n"
    + "      {"┬─────────".repeat(7)}\n"
  var second = "time  9999990\n      ┬\n"
  for n in 0..100 {
    count = if n < 92 { 10_000 } else { 9999 }
    counts.push("t{n} {count} changes from {10 * n} to {1000 * (count - 1) + 10 * n}")
    bands = match n {
      0..=91 => band("═ busy ", 70)
      92 => band("╪ busy ", 70)
      93..=98 => band("═ idle ", 10 * (n - 92)) + band("╪ busy ", 10 * (99 - n))
      else => band("═ idle ", 70)
    }

    name = "t{n}".pad_end(6)
    first.add("{name}{bands}\n")
    second.add("{name}{if n == 99 { "╪" } else { "═" }} busy ═\n")
  }

  (not_shown, panels) = picture.cut_text("\n\n")
  not_shown.replace("\n", " ") == "Not shown: {counts.join("; ")}"
    and panels == "{first}\n{second}\n1 column = 1\n"
}

fn band(start: Str, columns: Int) -> Text { start + "═".repeat(columns - start.char_count()) }

fn main() -> u8 {
  // The most memory so far never goes down, so what should need less is drawn first.
  baselines = Shape.all.map(shape => usage_of(tracks_of(shape, 8, 100_000)))
  for n, shape in Shape.all {
    if not is_cheap("1,000 tracks, {shape}", tracks_of(shape, 1000, 100_000), baselines[n]) {
      return 1
    }
  }

  eight = usage_of(tracks_of(:in_turn, 8, 1_000_000))
  hundred = tracks_of(:in_turn, 100, 1_000_000)
  if is_drawn_right(hundred) and is_cheap("100 tracks in turn", hundred, eight) { 0 } else { 1 }
}
