// Reads a picture as a person would, and compares what it says with what was recorded. It uses
// nothing of the package's but `draw`.
import random
import timelines { Event, Focus, Options, Scale, Track, Value, draw }
import unicode

// Times cluster, so that ties, bursts and long gaps all turn up.
table Era | start: Int {
  dawn    | -0x7fff_ffff_ffff_ffff - 1
  before  | -40
  zero    | 0
  soon    | 30
  later   | 5000
  dusk    | 0x7fff_ffff_ffff_ffff - 15
}

table Choice | label: Str {
  off        | ""
  on         | ""
  unknown    | ""
  short      | "a"
  plain      | "waiting"
  wide       | "接続中"
  long       | "a label so long that it takes up most of a panel, or more"
}

type TrackNumber = Int where 0 <= it <= 2
type Offset = Int where 0 <= it <= 15
type Small = Int where 1 <= it <= 30
type NameSize = Int where 2 <= it <= 150
type PageWidth = Int where 40 <= it <= 100
data Record { track: TrackNumber, era: Era, offset: Offset, choice: Choice }
data Probe { era: Era, offset: Offset, choice: Choice }

// From no time at all to more than there is.
table Distance | time: Int {
  nothing      | 0
  tiny         | 1
  near         | 4
  far          | 33
  distant      | 4990
  endless      | 0x7fff_ffff_ffff_ffff
}

fn events_of(probes: [Probe]) -> List<Event> {
  probes.map(probe => Event(probe.era.start + probe.offset, probe.choice.label))
}

fn tracks_of(records: [Record], name_sizes: [NameSize; 3] = [2, 2, 2]) -> List<Track> {
  words = " with a name of many words".repeat(6)
  var tracks = List.filled_by(3, n => Track("t{n}{words}".first_bytes(name_sizes[n]).trim()))
  for record in records {
    value: Value = match record.choice {
      :off => :off
      :on => :on
      :unknown => :unknown
      else => :state(record.choice.label)
    }

    tracks[record.track].record(record.era.start + record.offset, value)
  }

  tracks
}

// The model: the value that a track had before a time, and then each new one that it took then.
fn values_at(track: Track, time: Int) -> List<Value> {
  var values: List<Value> = [:unknown], latest = Int.min_value()
  for change in track.changes {
    if latest <= change.at < time {
      latest = change.at
      values = [change.value]
    }
  }

  for change in track.changes {
    if change.at == time and values.last() != change.value { values.push(change.value) }
  }

  values
}

// The time of each of a track's changes, in order, and as often as it changed then.
fn change_times(track: Track) -> List<Int> {
  recorded = Set.of(track.changes.map(change => change.at)).keys().sorted()
  recorded.flat_map(time => List.filled(values_at(track, time).size - 1, time))
}

// The moments of the unfocused picture.
fn all_times(tracks: [Track], events: [Event]) -> List<Int> {
  recorded = tracks.flat_map(track => track.changes.map(change => change.at))
  bounds = recorded.filter(time => time == recorded.min() or time == recorded.max())
  Set.of(bounds + tracks.flat_map(change_times) + events.map(event => event.at)).keys().sorted()
}

// The moments of each window that's drawn.
fn expected_windows(tracks: [Track], options: Options) -> List<List<Int>> {
  times = all_times(tracks, options.events)
  if times.is_empty() { return [] }
  focus = options.focus else return [times]
  if options.events.is_empty() { return [times] }

  starts = options.events.map(e => Int(max(i128(e.at) - focus.before, times[0]))).sorted()
  ends = options.events.map(e => Int(min(i128(e.at) + focus.after, times[times.size - 1]))).sorted()
  changes = tracks.flat_map(change_times)
  var windows = List<List<Int>>(), start = starts[0]
  for n, end in ends {
    next = starts.get(n + 1)
    if next is some(later) and not changes.any(time => end < time < later) { continue }
    windows.push(Set.of([start, end] + times.filter(time => start < time < end)).keys().sorted())
    start = next else break
  }

  windows
}

// The numbers and captions of the events at a time.
fn events_at(events: [Event], time: Int) -> List<(Int, Text)> {
  earlier = events.count(event => event.at < time)
  here = events.filter(event => event.at == time)
  List.filled_by(here.size, n => (earlier + n + 1, here[n].caption))
}

fn mark_at(events: [Event], time: Int) -> Text? {
  here = events_at(events, time)
  (first, last) = ((try here.first()).0, (try here.last()).0)
  if first == last { "^{first}" } else { "^{first}-{last}" }
}

// A line with one character for each column. The second half of a wide character is a NUL.
fn cells(line: Str, width: Int) -> List<Char> {
  var found = List<Char>()
  for c in line.chars {
    found.push(c)
    if unicode.char_width(c) == 2 { found.push('\0') }
  }

  found.grow_to(width, ' ')
  found
}

fn text_of(row: [Char]) -> Text { row.filter(c => c != '\0').map(c => "{c}").join("") }

// `ticks` has the column of each of the `times`. Notes have their spaces and line breaks removed.
data Panel { times: List<Int>, ticks: List<Int>, rows: List<List<Char>>, notes: Text }

fn read_panel(text: Str, options: Options) -> Panel {
  drawing = text.cut_text("\n^").0.cut('*').0
  rows = drawing.lines().map(line => cells(line, options.width))
  ticks = List.filled_by(options.width, column => column).filter(column => rows[1][column] == '┬')
  times = ticks.map(tick => read_time(text_of(rows[0][tick..]).cut(' ').0, options.origin))
  Panel { times, ticks, rows, notes: squeezed(text[drawing.size..]) }
}

// A time that's counted from an origin may be too large for an Int.
fn read_time(word: Str, origin: Int) -> Int {
  distance = i128(word.trim_prefix("-").to_u64() else panic("no time"))
  Int(if word.starts_with("-") { origin - distance } else { origin + distance })
}

// The columns that a panel can take, beside its margin.
fn Panel.space(self) -> Int { @rows[0].size - @ticks[0] }

// A label follows an edge, and has a space on each side.
fn room_for(label: Str) -> Int { unicode.display_width(label) + 3 }

fn squeezed(text: Str) -> Text { text.replace(" ", "").replace("\n", "") }

fn name_of(value: Value) -> Text {
  match value {
    :state(label) => label
    :on => "on"
    :off => "off"
    :unknown => "unknown"
  }
}

// The model of a note: each value in turn, or a pair and its count if it comes ten times or more.
fn listed(values: [Value]) -> Text {
  pairs = values.chunks(2).list()
  count = pairs.find_where(pair => pair != pairs[0]) else pairs.size
  (item, rest) = if count >= 10 {
    ("({name_of(values[0])}→{name_of(values[1])}) {count} times", values[2 * count..])
  } else {
    (name_of(values[0]), values[1..])
  }

  if rest.is_empty() { item } else { "{item}→{listed(rest)}" }
}

fn is_edge(c: Char) -> Bool { "│┌┐└┘╞╪╡║".contains("{c}") }

// Checks one track's rows, of which the last is the lower.
fn check_trace(panel: Panel, rows: [List<Char>], track: Track, first_time: Int) {
  lower = rows[rows.size - 1]
  var label_end = 0
  for n, time in panel.times {
    tick = panel.ticks[n]
    values = values_at(track, time)
    value = values[values.size - 1]
    has_edge = values.size > (if time == first_time { 2 } else { 1 })
    for row in rows {
      expect is_edge(row[tick]) == has_edge
      expect not row[tick + 1..panel.ticks.get(n + 1) else row.size].any(is_edge)
    }

    expect (lower[tick] == '║') == (values.size > 2)
    if n == 0 and rows.size == 2 {
      expect text_of(rows[0][..tick]).ends_with(" on ") == (value == :on)
      expect text_of(lower[..tick]).ends_with(" off ") == (value == :off)
    }

    if value is :state(label) and (n == 0 or has_edge) {
      label_end = tick + 1 + check_label(panel, lower[tick + 1..], label)
    }

    // The gap mark interrupts every stroke but a label, and leaves the value on show after it.
    end = tick + max(panel.stretch(n).char_count(), 2)
    expect panel.rows[1][end - 1] != '≈'
    for column in (if has_edge { tick + 1 } else { tick })..end {
      (top, bottom) = if panel.rows[1][column] == '≈' { ('≈', '≈') } else { strokes_of(value) }
      if rows.size == 2 { expect rows[0][column] == top }
      if column >= label_end { expect lower[column] == bottom }
    }
  }
}

// What a value looks like on the upper row and on the lower.
table strokes_of(value: Value) -> (Char, Char) {
  :on       => ('─', ' ')
  :off      => (' ', '─')
  :state(_) => (' ', '═')
  :unknown  => ('░', '░')
}

// Returns the columns that the label and its spaces take.
fn check_label(panel: Panel, rest: [Char], label: Str) -> Int {
  shown = text_of(rest)
  if room_for(label) <= panel.space() {
    expect shown.starts_with(" {label} ")
    return room_for(label) - 1
  }

  expect shown.ends_with("… ") and " {label}".starts_with(shown.trim_suffix("… "))
  rest.size
}

// Each event's mark begins under its tick, with a space before it. Returns the row after the marks.
fn check_marks(panel: Panel, row: Int, events: [Event]) -> Int {
  var expected = ""
  for n, time in panel.times {
    mark = mark_at(events, time) else continue
    expect expected.size < panel.ticks[n]
    expected = expected.pad_end(panel.ticks[n]) + mark
  }

  if expected.is_empty() { return row }
  expect text_of(panel.rows[row]).trim_end() == expected
  row + 1
}

// There's a note for each event, and then for each run of values that took no time, and for each
// label that's shortened. It names its time as the ruler does.
fn check_notes(panel: Panel, tracks: [Track], events: [Event], origin: Int) {
  var expected = ""
  for time in panel.times {
    for (number, caption) in events_at(events, time) {
      expected.add("^{number} at {i128(time) - origin}: {caption}")
    }
  }

  for n, time in panel.times {
    for track in tracks {
      values = values_at(track, time)
      heading = "* {track.name} at {i128(time) - origin}:"
      if values.size > 2 {
        expected.add("{heading} {listed(values)}")
      } else if values[values.size - 1] is :state(label) and room_for(label) > panel.space() {
        if n == 0 or values.size > 1 { expected.add("{heading} {label}") }
      }
    }
  }

  expect panel.notes == squeezed(expected)
}

// The paragraph counts each track's changes that are strictly between these times, if any are.
fn check_not_shown(paragraph: Str, tracks: [Track], after: i128, before: i128, origin: Int) {
  var counts = List<Text>()
  for track in tracks {
    times = change_times(track).filter(time => after < time < before).map(t => i128(t) - origin)
    if times.is_empty() { continue }
    (first, last) = (times[0], times[times.size - 1])
    noun = if times.size == 1 { "change" } else { "changes" }
    when = if first == last { "at {first}" } else { "from {first} to {last}" }
    counts.push("{track.name} {times.size} {noun} {when}")
  }

  expected = if counts.is_empty() { "" } else { "Not shown: {counts.join("; ")}" }
  expect paragraph.trim().lines().join(" ") == expected
}

// Returns a panel's text, and that of any paragraph that follows it after a blank line.
fn split_not_shown(section: Str) -> (Str, Str) {
  (panel, rest) = section.cut_text("\nNot shown:")
  expect rest is none or panel.ends_with("\n")
  (panel, section[panel.size..])
}

// Returns the panels' text and the legend's. Of the lines that follow a blank one, only the legend
// starts with a number or a mark.
fn split_legend(picture: Str) -> (Str, Str) {
  last = (picture.split_text("\n\n").list().last() else "").trim_prefix("\n")
  has_legend = last.char_list().first() is some('0'..='9' | '·' | '≈' | '░')
  if has_legend { (picture.trim_suffix(last), last) } else { (picture, "") }
}

// The legend explains each mark that some panel uses, and no other.
fn check_legend(legend: Str, drawn: Str, scale: Scale?, origin: Int) {
  var entries = List<Text>()
  if scale is some(Scale { columns, time }) {
    entries.push("{columns} {if columns == 1 { "column" } else { "columns" }} = {time}")
  }

  if origin != 0 { entries.push("0 is {origin}") }
  if drawn.contains("·") { entries.push("··· widened") }
  if drawn.contains("≈") { entries.push("≈ compressed") }
  if drawn.contains("░") { entries.push("░ unknown") }
  expect legend.lines().join(", ") == entries.join(", ")
}

// Reads "3 columns = 10" from the legend.
fn read_scale(legend: Str) -> Scale {
  words = legend.replace(",", " ").words().list()
  Scale {
    columns: words[0].to_int() else panic("no columns"),
    time: words[3].to_int() else panic("no time"),
  }
}

// The ruler from a panel's nth tick up to the next.
fn Panel.stretch(self, n: Int) -> Text {
  text_of(@rows[1][@ticks[n]..@ticks.get(n + 1) else @rows[1].size]).trim_end()
}

// In one window, any stretch of unmarked ruler is right to within a column, and each mark tells the
// truth.
fn check_ruler(panels: [Panel], times: [Int], scale: Scale) {
  var index = 0, error: i128 = 0
  for panel in panels {
    for n in 0..panel.ticks.size {
      line = panel.stretch(n)
      if index + 1 == times.size {
        expect line == "┬"
        return
      }

      duration = i128(times[index + 1]) - times[index]
      excess = i128(line.char_count()) * scale.time - duration * scale.columns
      if line.contains("≈") {
        expect excess < 0
        error = 0
      } else if line.contains("·") {
        expect excess > 0
        error = 0
      } else {
        error += excess
        expect excess.abs() < scale.time and error.abs() < scale.time
      }

      index += 1
    }
  }
}

// An idle interval keeps room for its labels and two columns for its mark, and no more. Any other
// is never compressed, and is widened no further than its labels call for.
fn check_widths(
  panel: Panel,
  tracks: [Track],
  times: [Int],
  zero: Int,
  scale: Scale,
  options: Options,
) {
  var mark_room = 0
  for n, time in panel.times {
    next = times.first_where(later => later > time) else return
    from = (i128(time) - zero) * scale.columns / scale.time
    to = (i128(next) - zero) * scale.columns / scale.time
    time_room = "{i128(time) - options.origin} ".size
    if mark_at(options.events, time) is some(mark) { mark_room = mark.size + 1 }
    var widest_room = max(time_room, mark_room)
    for track in tracks {
      if values_at(track, time).last() is some(:state(label)) {
        widest_room = max(widest_room, room_for(label))
      }
    }

    true_width = to - from
    width = panel.stretch(n).char_count()
    expect width <= max(true_width, widest_room)
    if true_width > min(options.idle_width, panel.space()) {
      expect min(true_width, min(time_room + 2, panel.space())) <= width <= widest_room + 2
    } else {
      expect width >= true_width
    }
  }
}

// Finds a track's name in full, from this row on, and returns the row that its trace starts in. A
// name that would take over a third of the width has lines of its own.
fn check_name(panel: Panel, first_row: Int, name: Str) -> Int {
  if name.size * 3 <= panel.rows[0].size {
    expect text_of(panel.rows[first_row][..panel.ticks[0]]).starts_with("{name} ")
    return first_row
  }

  var row = first_row, words = List<Text>()
  while words.join(" ").size < name.size {
    words.push(text_of(panel.rows[row]).trim_end())
    row += 1
  }

  expect words.join(" ") == name
  row
}

fn check_picture(tracks: [Track], options: Options) {
  picture = draw(tracks, options)
  expect picture.lines().all(line => unicode.display_width(line) <= options.width)
  (drawn, legend) = split_legend(picture)
  sections = "\n{drawn}".split_text("\ntime ").list()
  panels = sections[1..].map(text => read_panel("time {split_not_shown(text).0}", options))

  windows = expected_windows(tracks, options)
  expect panels.flat_map(panel => copy panel.times) == windows.flatten()
  if panels.is_empty() { return }

  far = i128(u64.max_value())
  check_not_shown(sections[0], tracks, -far, windows[0][0], options.origin)
  first_time = all_times(tracks, options.events)[0]
  for p, panel in panels {
    var row = 2
    for track in tracks {
      height = if track.changes.any(change => change.value is :on | :off) { 2 } else { 1 }
      row = check_name(panel, row, track.name)
      check_trace(panel, panel.rows[row..row + height], track, first_time)
      row += height
    }

    row = check_marks(panel, row, options.events)
    expect panel.rows[row..].all(extra => text_of(extra).is_blank())
    check_notes(panel, tracks, options.events, options.origin)

    last = panel.times[panel.times.size - 1]
    next = panels.get(p + 1).map(later => i128(later.times[0])) else far
    check_not_shown(split_not_shown(sections[p + 1]).1, tracks, last, next, options.origin)
  }

  // A picture of single moments has no scale.
  has_scale = windows.any(times => times.size > 1)
  scale: Scale? = if has_scale { options.scale else read_scale(legend) } else { none }
  for times in windows {
    own = panels.filter(panel => times.has(panel.times[0]))
    expect own.flat_map(panel => copy panel.times) == times
    used = scale else continue
    check_ruler(own, times, used)
    for panel in own {
      check_widths(panel, tracks, times, windows[0][0], used, options)
    }
  }

  check_legend(legend, drawn, scale, options.origin)
}

// The model: the last few panels, those with an event, and any between two of these that have no
// change between them. Each panel is given by its times.
fn expected_kept(panels: [List<Int>], limit: Int, changes: [Int], events: [Event]) -> List<Int> {
  indexes = List.filled_by(panels.size, p => p)
  needed =
    indexes.filter(p => panels.size - p <= limit or events.any(event => panels[p].has(event.at)))
  indexes.filter(p => {
    above = needed.last_where(other => other <= p) else return false
    below = needed.first_where(other => other >= p) else return false
    (end, start) = (panels[above][panels[above].size - 1], panels[below][0])
    above == below or not changes.any(time => end < time < start)
  })
}

// With a limit, the picture has some of the whole one's panels, byte for byte, and counts the rest.
fn check_last_panels(tracks: [Track], options: Options, limit: Int) {
  whole = draw(tracks, options)
  picture = draw(tracks, Options { ..options, last_panels: limit })
  (whole_drawn, whole_legend) = split_legend(whole)
  texts = "\n{whole_drawn}".split_text("\ntime ").list()[1..].map(text => panel_text(text))
  if texts.size <= limit {
    expect picture == whole
    return
  }

  panels = texts.map(text => read_panel(text, options))
  times = panels.map(panel => copy panel.times)
  kept = expected_kept(times, limit, tracks.flat_map(change_times), options.events)
  (drawn, legend) = split_legend(picture)
  sections = "\n{drawn}".split_text("\ntime ").list()
  expect sections[1..].map(text => panel_text(text)) == kept.map(p => copy texts[p])
  expect options.events.all(event => kept.any(p => times[p].has(event.at)))

  far = i128(u64.max_value())
  check_not_shown(sections[0], tracks, -far, times[kept[0]][0], options.origin)
  for n, p in kept {
    paragraph = split_not_shown(sections[n + 1]).1
    next = kept.get(n + 1).map(later => i128(times[later][0])) else far
    check_not_shown(paragraph, tracks, times[p][times[p].size - 1], next, options.origin)
    if kept.get(n + 1) is some(later) and later > p + 1 { expect not paragraph.is_empty() }
  }

  has_scale = kept.any(p => panels[p].stretch(0) != "┬")
  scale: Scale? = if has_scale { read_scale(whole_legend) } else { none }
  check_legend(legend, drawn, scale, options.origin)
}

// A panel and its notes, without the blank lines that follow them.
fn panel_text(section: Str) -> Text { "time {split_not_shown(section).0.trim_end()}\n" }

test "a picture says what was recorded" (
  records: List<Record>,
  name_sizes: [NameSize; 3],
  width: PageWidth,
  ratio: (Small, Small)?,
  idle_width: Small,
  origin: Era,
) {
  scale = ratio.map(((columns, time)) => Scale { columns, time })
  options = Options { width, scale, idle_width, origin: origin.start }
  check_picture(tracks_of(records, name_sizes), options)
}

test "so does one with events and a focus" (
  records: List<Record>,
  name_sizes: [NameSize; 3],
  probes: List<Probe>,
  reach: (Distance, Distance)?,
  width: PageWidth,
  ratio: (Small, Small)?,
  origin: Era,
) {
  scale = ratio.map(((columns, time)) => Scale { columns, time })
  focus = reach.map(((before, after)) => Focus { before: before.time, after: after.time })
  options = Options { width, scale, origin: origin.start, events: events_of(probes), focus }
  check_picture(tracks_of(records, name_sizes), options)
}

fn busy_records(edit rng: random.Rng, count: Int) -> List<Record> {
  var records = List<Record>()
  for _ in 0..count {
    era = Era.all[1 + rng.below(4)]
    choice = Choice.all[rng.below(Choice.all.size)]
    records.push(Record { track: rng.below(3), era, offset: rng.below(16), choice })
  }

  records
}

test "so does a long, busy one" (seed: u64, width: PageWidth) {
  var rng = random.new(seed)
  check_picture(tracks_of(busy_records(edit rng, 80)), Options { width })
}

test "and one with a burst between two values" (
  records: List<Record>,
  first: Record,
  second: Choice,
  count: Small,
  width: PageWidth,
) {
  burst =
    List.filled(count, [first, Record { ..first, choice: second }]).flat_map(pair => copy pair[..])
  check_picture(tracks_of(records + burst), Options { width })
}

test "and a busy one with many events and small windows" (
  seed: u64,
  width: PageWidth,
  event_count: Small,
  reach: (Offset, Offset)?,
) {
  var rng = random.new(seed)
  tracks = tracks_of(busy_records(edit rng, 50))
  probes = busy_records(edit rng, event_count)
    .map(record => Probe { era: record.era, offset: record.offset, choice: record.choice })
  focus = reach.map(((before, after)) => Focus { before: before / 3, after: after / 3 })
  check_picture(tracks, Options { width, events: events_of(probes), focus })
}

type Few = Int where 1 <= it <= 4

test "the last panels read as they do in the whole picture" (
  records: List<Record>,
  name_sizes: [NameSize; 3],
  probes: List<Probe>,
  reach: (Distance, Distance)?,
  ratio: (Small, Small)?,
  origin: Era,
  limit: Few,
) {
  scale = ratio.map(((columns, time)) => Scale { columns, time })
  focus = reach.map(((before, after)) => Focus { before: before.time, after: after.time })
  options = Options { width: 40, scale, origin: origin.start, events: events_of(probes), focus }
  check_last_panels(tracks_of(records, name_sizes), options, limit)
}

test "and so do those of a busy one, with few events or none" (
  seed: u64,
  width: PageWidth,
  reach: (Offset, Offset)?,
  limit: Few,
) {
  var rng = random.new(seed)
  tracks = tracks_of(busy_records(edit rng, 50))
  probes = busy_records(edit rng, rng.below(4))
    .map(record => Probe { era: record.era, offset: record.offset, choice: record.choice })
  focus = reach.map(((before, after)) => Focus { before, after })
  check_last_panels(tracks, Options { width, events: events_of(probes), focus }, limit)
}

// Each tick takes a whole panel here, so some panels have neither a change nor an event.
test "and those of a quiet one, with events on either side of its records" {
  first = each(Value.unknown, Value.on)
  last = each(Value.unknown, Value.on)
  events = [0, 40, 80, 100].filter(_ => each(false, true)).map(time => Event(time, "probe"))
  options = Options { width: 40, scale: Scale { columns: 1, time: 1 }, events }
  check_last_panels([Track("t0", [(20, first), (60, last)])], options, each(1, 2))
}

test "a focus with no events, or one that takes in everything, changes nothing" (
  records: List<Record>,
  probes: List<Probe>,
  focus: Focus,
) {
  tracks = tracks_of(records.filter(record => record.era is not :dawn | :dusk))
  expect draw(tracks, Options { focus }) == draw(tracks)

  events = events_of(probes.filter(probe => probe.era is not :dawn | :dusk))
  everything = Focus { before: Int.max_value(), after: Int.max_value() }
  expect draw(tracks, Options { events, focus: everything }) == draw(tracks, Options { events })
}

test "any text, times and options give clean lines that fit" (
  tracks: List<Track>,
  width: PageWidth,
  options: Options,
) {
  picture = draw(tracks, Options { ..options, width })
  expect picture.is_empty()
    == (options.events.is_empty() and tracks.all(track => track.changes.is_empty()))
  expect picture.is_empty() or picture.ends_with("\n")
  for line in picture.lines() {
    expect not line.ends_with(" ")
    expect unicode.display_width(line) <= width

    // The left-to-right mark is the package's own. It goes around right-to-left text.
    expect not line.char_list().any(c => c.is_unsafe_to_print() and c != '\u{200e}')
  }
}

test "the ASCII picture is the same, character for character" (records: List<Record>) {
  tracks = tracks_of(records.filter(record => record.choice is not :wide | :long))
  var expected = draw(tracks, Options { width: 200 })
  for pair in [
    "─-", "┬+", "·.", "≈~", "═=", "░?", "│|", "┌+", "┘+", "┐+", "└+", "╞|", "╪|", "╡|", "║!",
  ] {
    expected = expected.replace(pair[..pair.size - 1], pair[pair.size - 1..])
  }

  plain = draw(tracks, Options { width: 200, charset: :ascii })
  expect plain.is_ascii()
  expect without_notes(plain) == without_notes(expected)
  expect squeezed(plain) == squeezed(expected.replace("→", "->"))
}

test "an ASCII picture has nothing else in it, even if labels are shortened" (
  records: List<Record>,
  width: PageWidth,
) {
  tracks = tracks_of(records.filter(record => record.choice != :wide))
  plain = draw(tracks, Options { width, charset: :ascii })
  expect plain.is_ascii() and plain.lines().all(line => line.size <= width)
}

// A note's arrows are longer in ASCII, so it may wrap differently.
fn without_notes(picture: Str) -> List<Text> {
  picture.split_text("\n\n").list().map(part => copy part.cut('*').0)
}

// Characters whose width depends on their neighbors.
const joiners: List<Text> = [
  "\u{200d}",
  "\u{fe0f}",
  "\u{fe0e}",
  "\u{20e3}",
  "\u{301}",
  "\u{600}",
  "\u{903}",
  "\u{1100}",
  "\u{1161}",
  "\u{1f3fd}",
  "\u{1f1e9}",
  "\u{1f468}",
  "\u{2764}",
  "1",
  " ",
]

test "text that joins with its neighbors still fits, and stays in line" (
  picks: List<u8>,
  copies: Small,
) {
  odd = picks.map(pick => joiners[Int(pick) % joiners.size]).join("").repeat(copies)
  tracks = [Track(odd, [(0, :state(odd)), (1, :state("end"))])]
  lines = draw(tracks, Options { width: 40, unit: odd }).lines().map(line => copy line)
  expect lines.all(line => unicode.display_width(line) <= 40)

  ruler = lines.last_where(line => line.contains("┬")) else panic("no ruler")
  band = lines.first_where(line => line.contains("╪")) else panic("no change")
  expect unicode.display_width(band.cut_text("╪").0)
    == unicode.display_width(ruler.trim_suffix("┬"))
}
