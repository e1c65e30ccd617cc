// Puts a track's changes in order, and finds the moments that need a column.
import ./track { Change, Track, Value }

// A track's real changes, oldest first. Before the first of them its value is unknown.
pub type History { pub readonly changes: List<Change> }
  claim is_in_order(@changes) and has_no_repeats(@changes)

pub fn History.new(recorded: [Change]) -> History {
  History { changes: without_repeats(recorded.sorted_by(change => change.at)) }
}

// Drops each record of a value that the track already had, so that polling doesn't hide idle time.
fn without_repeats(recorded: [Change]) -> List<Change> {
  proved require is_in_order(recorded)
  claim is_in_order(result) and has_no_repeats(result)
  claim every i in 0..recorded.size {
    if recorded[i].value != last_value(recorded[..i]) { result.has(recorded[i]) }
  }

  claim every change in result { recorded.has(change) }

  var changes = List<Change>()
  for change in recorded {
    if change.value != last_value(changes) { changes.push(change) }
  }

  changes
}

fn last_value(changes: [Change]) -> Value { changes.last()?.value else :unknown }

// The value that the track had up to this time.
pub fn History.value_before(self, time: Int) -> Value {
  claim if @changes.all(change => change.at >= time) { result == :unknown }
  claim every i, change in @changes {
    if change.at < time and (i + 1 == @changes.size or @changes[i + 1].at >= time) {
      result == change.value
    }
  }

  last_value(@changes[..@changes.partition_point(change => change.at < time)])
}

// The changes at exactly this time. If there are several, all but the last lasted no time at all.
pub fn History.changes_at(self, time: Int) -> [Change] {
  claim every change in result { change.at == time }
  claim every change in @changes {
    if change.at == time { result.has(change) }
  }

  start = @changes.partition_point(change => change.at < time)
  end = @changes.partition_point(change => change.at <= time)
  @changes[start..end]
}

// What a track did at one moment. It passed through the `brief` values without any time going by.
pub data Step { before: Value, brief: List<Value>, after: Value }

pub fn History.step_at(self, time: Int) -> Step {
  // A change is never mistaken for a steady value, even if it's undone at once.
  claim result.is_change() == @changes.any(change => change.at == time)

  // The value is that of the last change up to and including this time.
  claim if @changes.all(change => change.at > time) { result.after == :unknown }
  claim every i, change in @changes {
    if change.at <= time and (i + 1 == @changes.size or @changes[i + 1].at > time) {
      result.after == change.value
    }
  }

  before = @value_before(time)
  changes = @changes_at(time)
  last = changes.last() else return Step { before, brief: [], after: before }
  Step { before, brief: changes[..changes.size - 1].map(change => change.value), after: last.value }
}

pub fn Step.is_change(self) -> Bool { @before != @after or not @brief.is_empty() }

// Returns the distinct times at which something changed, in order, along with the `extra` ones.
pub fn moments(histories: [History], extra: [Int]) -> List<Int> {
  claim every j in 0..result.size {
    every i in 0..j { result[i] < result[j] }
  }

  claim every history in histories {
    every change in history.changes { result.has(change.at) }
  }

  var times = copy extra
  for history in histories {
    for change in history.changes { times.push(change.at) }
  }

  times.sort()
  times.dedup()
  times
}

// Returns the first and last times that were recorded, if any were. The picture runs between them,
// even if nothing changed at either.
pub fn bounds(tracks: [Track]) -> List<Int> {
  times = tracks.flat_map(track => track.changes.map(change => change.at))
  [times.min() else return [], times.max() else return []]
}

spec fn is_in_order(changes: [Change]) -> Bool {
  every j in 0..changes.size {
    every i in 0..j { changes[i].at <= changes[j].at }
  }
}

spec fn has_no_repeats(changes: [Change]) -> Bool {
  every i, change in changes {
    change.value != if i == 0 { Value.unknown } else { changes[i - 1].value }
  }
}
