// Compares what the reader finds in a picture with what the model expects. It uses nothing of the
// package's but `draw`.
import timelines { Event, Options, Scale, Track, draw }
import unicode
import ./legend { read_scale }
import ./model {
  all_times, change_times, events_at, expected_kept, expected_windows, listed, mark_at, room_for,
  strokes_of, values_at,
}
import ./reader {
  Panel, is_edge, panel_text, read_panel, split_legend, split_not_shown, squeezed, text_of,
}

// The whole picture has each track, event, note, count and legend entry that it should, and no
// more.
pub fn check_picture(tracks: [Track], options: Options) {
  picture = draw(tracks, options)
  expect picture.lines().all(line => unicode.display_width(line) <= options.width)
  (drawn, legend) = split_legend(picture)
  sections = "\n{drawn}".split_text("\ntime ").list()
  panels = sections[1..].map(text => read_panel("time {split_not_shown(text).0}", options))

  windows = expected_windows(tracks, options)
  expect panels.flat_map(panel => copy panel.times) == windows.flatten()
  if panels.is_empty() { return }

  far = i128(u64.max_value())
  check_not_shown(sections[0], tracks, -far, windows[0][0], options.origin)
  first_time = all_times(tracks, options.events)[0]
  for p, panel in panels {
    var row = 2
    for track in tracks {
      height = if track.changes.any(change => change.value is :on | :off) { 2 } else { 1 }
      row = check_name(panel, row, track.name)
      check_trace(panel, panel.rows[row..row + height], track, first_time)
      row += height
    }

    row = check_marks(panel, row, options.events)
    expect panel.rows[row..].all(extra => text_of(extra).is_blank())
    check_notes(panel, tracks, options.events, options.origin)

    last = panel.times[panel.times.size - 1]
    next = panels.get(p + 1).map(later => i128(later.times[0])) else far
    check_not_shown(split_not_shown(sections[p + 1]).1, tracks, last, next, options.origin)
  }

  // A picture of single moments has no scale.
  has_scale = windows.any(times => times.size > 1)
  scale: Scale? = if has_scale {
    options.scale else read_scale(picture) else panic("no scale")
  } else {
    none
  }

  for times in windows {
    own = panels.filter(panel => times.has(panel.times[0]))
    expect own.flat_map(panel => copy panel.times) == times
    used = scale else continue
    check_ruler(own, times, used)
    for panel in own {
      check_widths(panel, tracks, times, windows[0][0], used, options)
    }
  }

  check_legend(legend, drawn, scale, options.origin)
}

// With a limit, the picture has some of the whole one's panels, byte for byte, and counts the rest.
pub fn check_last_panels(tracks: [Track], options: Options, limit: Int) {
  whole = draw(tracks, options)
  picture = draw(tracks, Options { ..options, last_panels: limit })
  (whole_drawn, _) = split_legend(whole)
  texts = "\n{whole_drawn}".split_text("\ntime ").list()[1..].map(text => panel_text(text))
  if texts.size <= limit {
    expect picture == whole
    return
  }

  panels = texts.map(text => read_panel(text, options))
  times = panels.map(panel => copy panel.times)
  kept = expected_kept(times, limit, tracks.flat_map(change_times), options.events)
  (drawn, legend) = split_legend(picture)
  sections = "\n{drawn}".split_text("\ntime ").list()
  expect sections[1..].map(text => panel_text(text)) == kept.map(p => copy texts[p])
  expect options.events.all(event => kept.any(p => times[p].has(event.at)))

  far = i128(u64.max_value())
  check_not_shown(sections[0], tracks, -far, times[kept[0]][0], options.origin)
  for n, p in kept {
    paragraph = split_not_shown(sections[n + 1]).1
    next = kept.get(n + 1).map(later => i128(times[later][0])) else far
    check_not_shown(paragraph, tracks, times[p][times[p].size - 1], next, options.origin)
    if kept.get(n + 1) is some(later) and later > p + 1 { expect not paragraph.is_empty() }
  }

  has_scale = kept.any(p => panels[p].stretch(0) != "┬")
  scale: Scale? = if has_scale { read_scale(whole) else panic("no scale") } else { none }
  check_legend(legend, drawn, scale, options.origin)
}

// Finds a track's name in full, from this row on, and returns the row that its trace starts in. A
// name that would take over a third of the width has lines of its own.
fn check_name(panel: Panel, first_row: Int, name: Str) -> Int {
  if name.size * 3 <= panel.rows[0].size {
    expect text_of(panel.rows[first_row][..panel.ticks[0]]).starts_with("{name} ")
    return first_row
  }

  var row = first_row, words = List<Text>()
  while words.join(" ").size < name.size {
    words.push(text_of(panel.rows[row]).trim_end())
    row += 1
  }

  expect words.join(" ") == name
  row
}

// Checks one track's rows, of which the last is the lower.
fn check_trace(panel: Panel, rows: [List<Char>], track: Track, first_time: Int) {
  lower = rows[rows.size - 1]
  var label_end = 0
  for n, time in panel.times {
    tick = panel.ticks[n]
    values = values_at(track, time)
    value = values[values.size - 1]
    has_edge = values.size > (if time == first_time { 2 } else { 1 })
    for row in rows {
      expect is_edge(row[tick]) == has_edge
      expect not row[tick + 1..panel.ticks.get(n + 1) else row.size].any(is_edge)
    }

    expect (lower[tick] == '║') == (values.size > 2)
    if n == 0 and rows.size == 2 {
      expect text_of(rows[0][..tick]).ends_with(" on ") == (value == :on)
      expect text_of(lower[..tick]).ends_with(" off ") == (value == :off)
    }

    if value is :state(label) and (n == 0 or has_edge) {
      label_end = tick + 1 + check_label(panel, lower[tick + 1..], label)
    }

    // The gap mark interrupts every stroke but a label, and leaves the value on show after it.
    end = tick + max(panel.stretch(n).char_count(), 2)
    expect panel.rows[1][end - 1] != '≈'
    for column in (if has_edge { tick + 1 } else { tick })..end {
      (top, bottom) = if panel.rows[1][column] == '≈' { ('≈', '≈') } else { strokes_of(value) }
      if rows.size == 2 { expect rows[0][column] == top }
      if column >= label_end { expect lower[column] == bottom }
    }
  }
}

// Returns the columns that the label and its spaces take.
fn check_label(panel: Panel, rest: [Char], label: Str) -> Int {
  shown = text_of(rest)
  if room_for(label) <= panel.space() {
    expect shown.starts_with(" {label} ")
    return room_for(label) - 1
  }

  expect shown.ends_with("… ") and " {label}".starts_with(shown.trim_suffix("… "))
  rest.size
}

// Each event's mark begins under its tick, with a space before it. Returns the row after the marks.
fn check_marks(panel: Panel, row: Int, events: [Event]) -> Int {
  var expected = ""
  for n, time in panel.times {
    mark = mark_at(events, time) else continue
    expect expected.size < panel.ticks[n]
    expected = expected.pad_end(panel.ticks[n]) + mark
  }

  if expected.is_empty() { return row }
  expect text_of(panel.rows[row]).trim_end() == expected
  row + 1
}

// There's a note for each event, and then for each run of values that took no time, and for each
// label that's shortened. It names its time as the ruler does.
fn check_notes(panel: Panel, tracks: [Track], events: [Event], origin: Int) {
  var expected = ""
  for time in panel.times {
    for (number, caption) in events_at(events, time) {
      expected.add("^{number} at {i128(time) - origin}: {caption}")
    }
  }

  for n, time in panel.times {
    for track in tracks {
      values = values_at(track, time)
      heading = "* {track.name} at {i128(time) - origin}:"
      if values.size > 2 {
        expected.add("{heading} {listed(values)}")
      } else if values[values.size - 1] is :state(label) and room_for(label) > panel.space() {
        if n == 0 or values.size > 1 { expected.add("{heading} {label}") }
      }
    }
  }

  expect panel.notes == squeezed(expected)
}

// The paragraph counts each track's changes that are strictly between these times, if any are.
fn check_not_shown(paragraph: Str, tracks: [Track], after: i128, before: i128, origin: Int) {
  var counts = List<Text>()
  for track in tracks {
    times = change_times(track).filter(time => after < time < before).map(t => i128(t) - origin)
    if times.is_empty() { continue }
    (first, last) = (times[0], times[times.size - 1])
    noun = if times.size == 1 { "change" } else { "changes" }
    when = if first == last { "at {first}" } else { "from {first} to {last}" }
    counts.push("{track.name} {times.size} {noun} {when}")
  }

  expected = if counts.is_empty() { "" } else { "Not shown: {counts.join("; ")}" }
  expect paragraph.trim().lines().join(" ") == expected
}

// In one window, any stretch of unmarked ruler is right to within a column, and each mark tells the
// truth.
fn check_ruler(panels: [Panel], times: [Int], scale: Scale) {
  var index = 0, error: i128 = 0
  for panel in panels {
    for n in 0..panel.ticks.size {
      line = panel.stretch(n)
      if index + 1 == times.size {
        expect line == "┬"
        return
      }

      duration = i128(times[index + 1]) - times[index]
      excess = i128(line.char_count()) * scale.time - duration * scale.columns
      if line.contains("≈") {
        expect excess < 0
        error = 0
      } else if line.contains("·") {
        expect excess > 0
        error = 0
      } else {
        error += excess
        expect excess.abs() < scale.time and error.abs() < scale.time
      }

      index += 1
    }
  }
}

// An idle interval keeps room for its labels and two columns for its mark, and no more. Any other
// is never compressed, and is widened no further than its labels call for.
fn check_widths(
  panel: Panel,
  tracks: [Track],
  times: [Int],
  zero: Int,
  scale: Scale,
  options: Options,
) {
  var mark_room = 0
  for n, time in panel.times {
    next = times.first_where(later => later > time) else return
    from = (i128(time) - zero) * scale.columns / scale.time
    to = (i128(next) - zero) * scale.columns / scale.time
    time_room = "{i128(time) - options.origin} ".size
    if mark_at(options.events, time) is some(mark) { mark_room = mark.size + 1 }
    var widest_room = max(time_room, mark_room)
    for track in tracks {
      if values_at(track, time).last() is some(:state(label)) {
        widest_room = max(widest_room, room_for(label))
      }
    }

    true_width = to - from
    width = panel.stretch(n).char_count()
    expect width <= max(true_width, widest_room)
    if true_width > min(options.idle_width, panel.space()) {
      expect min(true_width, min(time_room + 2, panel.space())) <= width <= widest_room + 2
    } else {
      expect width >= true_width
    }
  }
}

// The legend explains each mark that some panel uses, and no other.
fn check_legend(legend: Str, drawn: Str, scale: Scale?, origin: Int) {
  var entries = List<Text>()
  if scale is some(Scale { columns, time }) {
    entries.push("{columns} {if columns == 1 { "column" } else { "columns" }} = {time}")
  }

  if origin != 0 { entries.push("0 is {origin}") }
  if drawn.contains("·") { entries.push("··· widened") }
  if drawn.contains("≈") { entries.push("≈ compressed") }
  if drawn.contains("░") { entries.push("░ unknown") }
  expect legend.lines().join(", ") == entries.join(", ")
}
