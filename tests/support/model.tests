// A slow, plain model of what a picture should say. It shares no code with the package.
import timelines { Event, Options, Track, Value }
import unicode

// The value that a track had before a time, and then each new one that it took then.
pub fn values_at(track: Track, time: Int) -> List<Value> {
  var values: List<Value> = [:unknown], latest = Int.min_value()
  for change in track.changes {
    if latest <= change.at < time {
      latest = change.at
      values = [change.value]
    }
  }

  for change in track.changes {
    if change.at == time and values.last() != change.value { values.push(change.value) }
  }

  values
}

// The time of each of a track's changes, in order, and as often as it changed then.
pub fn change_times(track: Track) -> List<Int> {
  recorded = Set.of(track.changes.map(change => change.at)).keys().sorted()
  recorded.flat_map(time => List.filled(values_at(track, time).size - 1, time))
}

// The moments of the unfocused picture.
pub fn all_times(tracks: [Track], events: [Event]) -> List<Int> {
  recorded = tracks.flat_map(track => track.changes.map(change => change.at))
  bounds = recorded.filter(time => time == recorded.min() or time == recorded.max())
  Set.of(bounds + tracks.flat_map(change_times) + events.map(event => event.at)).keys().sorted()
}

// The moments of each window that's drawn.
pub fn expected_windows(tracks: [Track], options: Options) -> List<List<Int>> {
  times = all_times(tracks, options.events)
  if times.is_empty() { return [] }
  focus = options.focus else return [times]
  if options.events.is_empty() { return [times] }

  starts = options.events.map(e => Int(max(i128(e.at) - focus.before, times[0]))).sorted()
  ends = options.events.map(e => Int(min(i128(e.at) + focus.after, times[times.size - 1]))).sorted()
  changes = tracks.flat_map(change_times)
  var windows = List<List<Int>>(), start = starts[0]
  for n, end in ends {
    next = starts.get(n + 1)
    if next is some(later) and not changes.any(time => end < time < later) { continue }
    windows.push(Set.of([start, end] + times.filter(time => start < time < end)).keys().sorted())
    start = next else break
  }

  windows
}

// The last few panels, those with an event, and any between two of these that have no
// change between them. Each panel is given by its times.
pub fn expected_kept(
  panels: [List<Int>],
  limit: Int,
  changes: [Int],
  events: [Event],
) -> List<Int> {
  indexes = List.filled_by(panels.size, p => p)
  needed =
    indexes.filter(p => panels.size - p <= limit or events.any(event => panels[p].has(event.at)))
  indexes.filter(p => {
    above = needed.last_where(other => other <= p) else return false
    below = needed.first_where(other => other >= p) else return false
    (end, start) = (panels[above][panels[above].size - 1], panels[below][0])
    above == below or not changes.any(time => end < time < start)
  })
}

// The numbers and captions of the events at a time.
pub fn events_at(events: [Event], time: Int) -> List<(Int, Text)> {
  earlier = events.count(event => event.at < time)
  here = events.filter(event => event.at == time)
  List.filled_by(here.size, n => (earlier + n + 1, here[n].caption))
}

pub fn mark_at(events: [Event], time: Int) -> Text? {
  here = events_at(events, time)
  (first, last) = ((try here.first()).0, (try here.last()).0)
  if first == last { "^{first}" } else { "^{first}-{last}" }
}

// A label follows an edge, and has a space on each side.
pub fn room_for(label: Str) -> Int { unicode.display_width(label) + 3 }

// What a value looks like on the upper row and on the lower.
pub table strokes_of(value: Value) -> (Char, Char) {
  :on       => ('─', ' ')
  :off      => (' ', '─')
  :state(_) => (' ', '═')
  :unknown  => ('░', '░')
}

// What a note lists: each value in turn, or a pair and its count if it comes ten times or more.
pub fn listed(values: [Value]) -> Text {
  pairs = values.chunks(2).list()
  count = pairs.find_where(pair => pair != pairs[0]) else pairs.size
  (item, rest) = if count >= 10 {
    ("({name_of(values[0])}→{name_of(values[1])}) {count} times", values[2 * count..])
  } else {
    (name_of(values[0]), values[1..])
  }

  if rest.is_empty() { item } else { "{item}→{listed(rest)}" }
}

fn name_of(value: Value) -> Text {
  match value {
    :state(label) => label
    :on => "on"
    :off => "off"
    :unknown => "unknown"
  }
}
