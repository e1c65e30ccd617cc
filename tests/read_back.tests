// Reads generated pictures back, and compares what they say with what was recorded.
import random
import timelines { Focus, Options, Scale, Track, Value, Event, draw }
import unicode
import ./support/checks { check_last_panels, check_picture }
import ./support/inputs {
  Choice, Distance, Era, Few, NameSize, Offset, PageWidth, Probe, Record, Small, busy_records,
  events_of, tracks_of,
}
import ./support/reader { squeezed }

test "a picture says what was recorded" (
  records: List<Record>,
  name_sizes: [NameSize; 3],
  width: PageWidth,
  ratio: (Small, Small)?,
  idle_width: Small,
  origin: Era,
) {
  scale = ratio.map(((columns, time)) => Scale { columns, time })
  options = Options { width, scale, idle_width, origin: origin.start }
  check_picture(tracks_of(records, name_sizes), options)
}

test "so does one with events and a focus" (
  records: List<Record>,
  name_sizes: [NameSize; 3],
  probes: List<Probe>,
  reach: (Distance, Distance)?,
  width: PageWidth,
  ratio: (Small, Small)?,
  origin: Era,
) {
  scale = ratio.map(((columns, time)) => Scale { columns, time })
  focus = reach.map(((before, after)) => Focus { before: before.time, after: after.time })
  options = Options { width, scale, origin: origin.start, events: events_of(probes), focus }
  check_picture(tracks_of(records, name_sizes), options)
}

test "so does a long, busy one" (seed: u64, width: PageWidth) {
  var rng = random.new(seed)
  check_picture(tracks_of(busy_records(edit rng, 80)), Options { width })
}

test "and one with a burst between two values" (
  records: List<Record>,
  first: Record,
  second: Choice,
  count: Small,
  width: PageWidth,
) {
  burst =
    List.filled(count, [first, Record { ..first, choice: second }]).flat_map(pair => copy pair[..])
  check_picture(tracks_of(records + burst), Options { width })
}

test "and a busy one with many events and small windows" (
  seed: u64,
  width: PageWidth,
  event_count: Small,
  reach: (Offset, Offset)?,
) {
  var rng = random.new(seed)
  tracks = tracks_of(busy_records(edit rng, 50))
  probes = busy_records(edit rng, event_count)
    .map(record => Probe { era: record.era, offset: record.offset, choice: record.choice })
  focus = reach.map(((before, after)) => Focus { before: before / 3, after: after / 3 })
  check_picture(tracks, Options { width, events: events_of(probes), focus })
}

test "the last panels read as they do in the whole picture" (
  records: List<Record>,
  name_sizes: [NameSize; 3],
  probes: List<Probe>,
  reach: (Distance, Distance)?,
  ratio: (Small, Small)?,
  origin: Era,
  limit: Few,
) {
  scale = ratio.map(((columns, time)) => Scale { columns, time })
  focus = reach.map(((before, after)) => Focus { before: before.time, after: after.time })
  options = Options { width: 40, scale, origin: origin.start, events: events_of(probes), focus }
  check_last_panels(tracks_of(records, name_sizes), options, limit)
}

test "and so do those of a busy one, with few events or none" (
  seed: u64,
  width: PageWidth,
  reach: (Offset, Offset)?,
  limit: Few,
) {
  var rng = random.new(seed)
  tracks = tracks_of(busy_records(edit rng, 50))
  probes = busy_records(edit rng, rng.below(4))
    .map(record => Probe { era: record.era, offset: record.offset, choice: record.choice })
  focus = reach.map(((before, after)) => Focus { before, after })
  check_last_panels(tracks, Options { width, events: events_of(probes), focus }, limit)
}

// Each tick takes a whole panel here, so some panels have neither a change nor an event.
test "and those of a quiet one, with events on either side of its records" {
  first = each(Value.unknown, Value.on)
  last = each(Value.unknown, Value.on)
  events = [0, 40, 80, 100].filter(_ => each(false, true)).map(time => Event(time, "probe"))
  options = Options { width: 40, scale: Scale { columns: 1, time: 1 }, events }
  check_last_panels([Track("t0", [(20, first), (60, last)])], options, each(1, 2))
}

test "a focus with no events, or one that takes in everything, changes nothing" (
  records: List<Record>,
  probes: List<Probe>,
  focus: Focus,
) {
  tracks = tracks_of(records.filter(record => record.era is not :dawn | :dusk))
  expect draw(tracks, Options { focus }) == draw(tracks)

  events = events_of(probes.filter(probe => probe.era is not :dawn | :dusk))
  everything = Focus { before: Int.max_value(), after: Int.max_value() }
  expect draw(tracks, Options { events, focus: everything }) == draw(tracks, Options { events })
}

test "any text, times and options give clean lines that fit" (
  tracks: List<Track>,
  width: PageWidth,
  options: Options,
) {
  picture = draw(tracks, Options { ..options, width })
  expect picture.is_empty()
    == (options.events.is_empty() and tracks.all(track => track.changes.is_empty()))
  expect picture.is_empty() or picture.ends_with("\n")
  for line in picture.lines() {
    expect not line.ends_with(" ")
    expect unicode.display_width(line) <= width

    // The left-to-right mark is the package's own. It goes around right-to-left text.
    expect not line.char_list().any(c => c.is_unsafe_to_print() and c != '\u{200e}')
  }
}

test "the ASCII picture is the same, character for character" (records: List<Record>) {
  tracks = tracks_of(records.filter(record => record.choice is not :wide | :long))
  var expected = draw(tracks, Options { width: 200 })
  for pair in [
    "─-", "┬+", "·.", "≈~", "═=", "░?", "│|", "┌+", "┘+", "┐+", "└+", "╞|", "╪|", "╡|", "║!",
  ] {
    expected = expected.replace(pair[..pair.size - 1], pair[pair.size - 1..])
  }

  plain = draw(tracks, Options { width: 200, charset: :ascii })
  expect plain.is_ascii()
  expect without_notes(plain) == without_notes(expected)
  expect squeezed(plain) == squeezed(expected.replace("→", "->"))
}

test "an ASCII picture has nothing else in it, even if labels are shortened" (
  records: List<Record>,
  width: PageWidth,
) {
  tracks = tracks_of(records.filter(record => record.choice != :wide))
  plain = draw(tracks, Options { width, charset: :ascii })
  expect plain.is_ascii() and plain.lines().all(line => line.size <= width)
}

// A note's arrows are longer in ASCII, so it may wrap differently.
fn without_notes(picture: Str) -> List<Text> {
  picture.split_text("\n\n").list().map(part => copy part.cut('*').0)
}

// Characters whose width depends on their neighbors.
const joiners: List<Text> = [
  "\u{200d}",
  "\u{fe0f}",
  "\u{fe0e}",
  "\u{20e3}",
  "\u{301}",
  "\u{600}",
  "\u{903}",
  "\u{1100}",
  "\u{1161}",
  "\u{1f3fd}",
  "\u{1f1e9}",
  "\u{1f468}",
  "\u{2764}",
  "1",
  " ",
]

test "text that joins with its neighbors still fits, and stays in line" (
  picks: List<u8>,
  copies: Small,
) {
  odd = picks.map(pick => joiners[Int(pick) % joiners.size]).join("").repeat(copies)
  tracks = [Track(odd, [(0, :state(odd)), (1, :state("end"))])]
  lines = draw(tracks, Options { width: 40, unit: odd }).lines().map(line => copy line)
  expect lines.all(line => unicode.display_width(line) <= 40)

  ruler = lines.last_where(line => line.contains("┬")) else panic("no ruler")
  band = lines.first_where(line => line.contains("╪")) else panic("no change")
  expect unicode.display_width(band.cut_text("╪").0)
    == unicode.display_width(ruler.trim_suffix("┬"))
}
