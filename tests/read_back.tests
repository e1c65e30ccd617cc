// Reads generated pictures back, and compares what they say with what was recorded.
import random
import timelines { Event, Focus, Options, Scale, Track, Value }
import ./support/checks { check_last_panels, check_picture }
import ./support/inputs {
  Choice, Distance, Era, Few, NameSize, Offset, PageWidth, Probe, Record, Small, busy_records,
  events_of, tracks_of,
}
import ./support/samples { one_to_one }

test "a picture says what was recorded" (
  records: List<Record>,
  name_sizes: [NameSize; 3],
  width: PageWidth,
  ratio: (Small, Small)?,
  idle_width: Small,
  origin: Era,
) {
  scale = ratio.map(((columns, time)) => Scale { columns, time })
  options = Options { width, scale, idle_width, origin: origin.start }
  check_picture(tracks_of(records, name_sizes), options)
}

test "a picture with events and a focus says what was recorded" (
  records: List<Record>,
  name_sizes: [NameSize; 3],
  probes: List<Probe>,
  reach: (Distance, Distance)?,
  width: PageWidth,
  ratio: (Small, Small)?,
  origin: Era,
) {
  scale = ratio.map(((columns, time)) => Scale { columns, time })
  focus = reach.map(((before, after)) => Focus { before: before.time, after: after.time })
  options = Options { width, scale, origin: origin.start, events: events_of(probes), focus }
  check_picture(tracks_of(records, name_sizes), options)
}

test "a long, busy picture says what was recorded" (seed: u64, width: PageWidth) {
  var rng = random.new(seed)
  check_picture(tracks_of(busy_records(edit rng, 80)), Options { width })
}

test "a picture with a burst between two values says what was recorded" (
  records: List<Record>,
  first: Record,
  second: Choice,
  count: Small,
  width: PageWidth,
) {
  burst =
    List.filled(count, [first, Record { ..first, choice: second }]).flat_map(pair => copy pair[..])
  check_picture(tracks_of(records + burst), Options { width })
}

test "a busy picture with many events and small windows says what was recorded" (
  seed: u64,
  width: PageWidth,
  event_count: Small,
  reach: (Offset, Offset)?,
) {
  var rng = random.new(seed)
  tracks = tracks_of(busy_records(edit rng, 50))
  probes = busy_records(edit rng, event_count)
    .map(record => Probe { era: record.era, offset: record.offset, choice: record.choice })
  focus = reach.map(((before, after)) => Focus { before: before / 3, after: after / 3 })
  check_picture(tracks, Options { width, events: events_of(probes), focus })
}

test "the last panels read as they do in the whole picture" (
  records: List<Record>,
  name_sizes: [NameSize; 3],
  probes: List<Probe>,
  reach: (Distance, Distance)?,
  ratio: (Small, Small)?,
  origin: Era,
  limit: Few,
) {
  scale = ratio.map(((columns, time)) => Scale { columns, time })
  focus = reach.map(((before, after)) => Focus { before: before.time, after: after.time })
  options = Options { width: 40, scale, origin: origin.start, events: events_of(probes), focus }
  check_last_panels(tracks_of(records, name_sizes), options, limit)
}

test "a busy picture's last panels read as they do in the whole, with few events or none" (
  seed: u64,
  width: PageWidth,
  reach: (Offset, Offset)?,
  limit: Few,
) {
  var rng = random.new(seed)
  tracks = tracks_of(busy_records(edit rng, 50))
  probes = busy_records(edit rng, rng.below(4))
    .map(record => Probe { era: record.era, offset: record.offset, choice: record.choice })
  focus = reach.map(((before, after)) => Focus { before, after })
  check_last_panels(tracks, Options { width, events: events_of(probes), focus }, limit)
}

// Each tick takes a whole panel here, so some panels have neither a change nor an event.
test "a quiet picture's last panels read as they do in the whole, with events around its records" {
  first = each(Value.unknown, Value.on)
  last = each(Value.unknown, Value.on)
  events = [0, 40, 80, 100].filter(_ => each(false, true)).map(time => Event(time, "probe"))
  options = Options { width: 40, scale: one_to_one, events }
  check_last_panels([Track("t0", [(20, first), (60, last)])], options, each(1, 2))
}
