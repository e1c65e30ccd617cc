// Puts a track's changes in order, and looks them up by time.
part history_lemmas

import ./track { Change, Value }

// A stretch of time, which includes both its ends.
pub data Window { start: Int, end: Int } where start <= end

pub fn Window.has(self, time: Int) -> Bool { @start <= time <= @end }

// A track's real changes, oldest first. Before the first of them its value is unknown.
pub type History { pub readonly changes: List<Change> }
  claim is_in_order(@changes) and has_no_repeats(@changes)

pub fn History.new(recorded: [Change]) -> History {
  claim result.is_of(recorded)

  History { changes: without_repeats(in_order(recorded)) }
}

// Whatever order the records came in, no change is lost or made up, and the value is always theirs.
pub spec fn History.is_of(self, recorded: [Change]) -> Bool {
  (every i, record in recorded {
    if is_real_change(recorded, i) { @changes.has(record) }
  })
    and (every change in @changes { recorded.has(change) })
    and (every time: Int { value_at(@changes, time) == value_at(recorded, time) })
    and @has_count_of(recorded)
}

// Any stretch of time has as many changes as the records make, even if some are just alike.
pub spec fn History.has_count_of(self, recorded: [Change]) -> Bool {
  opaque

  every after: Int?, before: Int? {
    count_between(@changes, after, before) == count_real_changes(recorded, after, before)
  }
}

// Sorts the records by time. Those with the same time stay as they were listed.
fn in_order(recorded: [Change]) -> List<Change> {
  claim is_in_order(result)
  claim every change in result { recorded.has(change) }
  claim every i, record in recorded {
    if is_real_change(recorded, i) {
      any n, change in result { change == record and change.value != last_value(result[..n]) }
    }
  }

  claim every time: Int { value_at(result, time) == value_at(recorded, time) }
  claim every after: Int?, before: Int? {
    count_new_values(result, after, before) == count_real_changes(recorded, after, before)
  }

  order = recorded.sorted_indexes((a, b) => a.at < b.at)
  sorted = order.map(i => recorded[i])
  prove every i, record in recorded {
    if is_real_change(recorded, i) {
      any n, change in sorted { change == record and change.value != last_value(sorted[..n]) }
    }
  } by {
    sorting_keeps_change(sorted, recorded, order, i)
  }

  prove every time: Int { value_at(sorted, time) == value_at(recorded, time) } by {
    sorting_keeps_value(sorted, recorded, order, time)
  }

  prove every after: Int?, before: Int? {
    count_new_values(sorted, after, before) == count_real_changes(recorded, after, before)
  } by {
    sorting_keeps_count(sorted, recorded, order, after, before)
  }

  sorted
}

// Drops each record of a value that the track already had, so that polling doesn't hide idle time.
fn without_repeats(recorded: [Change]) -> List<Change> {
  proved require is_in_order(recorded)
  claim is_in_order(result) and has_no_repeats(result)
  claim every i in 0..recorded.size {
    if recorded[i].value != last_value(recorded[..i]) { result.has(recorded[i]) }
  }

  claim every change in result { recorded.has(change) }
  claim every time: Int { value_at(result, time) == value_at(recorded, time) }
  claim every after: Int?, before: Int? {
    count_between(result, after, before) == count_new_values(recorded, after, before)
  }

  var changes = List<Change>()
  for done, change in recorded {
    invariant last_value(changes) == last_value(recorded[..done])
    invariant every kept in changes { recorded[..done].has(kept) }
    invariant every time: Int { value_at(changes, time) == value_at(recorded[..done], time) }
    invariant every after: Int?, before: Int? {
      count_between(changes, after, before) == count_new_values(recorded[..done], after, before)
    }

    // The records are in order, so this one decides the value from its time on.
    prove every time: Int {
      value_at(changes + [change], time)
        == if change.at <= time { change.value } else { value_at(changes, time) }
    } by {
      newest_wins(changes, change, time)
    }

    if change.value != last_value(changes) { changes.push(change) }
  }

  changes
}

const unknown = Value.unknown

fn last_value(changes: [Change]) -> read Value {
  if changes.is_empty() { unknown } else { changes[changes.size - 1].value }
}

// The value that the track had up to this time.
pub fn History.value_before(self, time: Int) -> read Value {
  claim if @changes.all(change => change.at >= time) { result == :unknown }
  claim every i, change in @changes {
    if change.at < time and (i + 1 == @changes.size or @changes[i + 1].at >= time) {
      result == change.value
    }
  }

  last_value(@changes[..@changes.partition_point(change => change.at < time)])
}

// The changes at exactly this time. If there are several, all but the last lasted no time at all.
pub fn History.changes_at(self, time: Int) -> [Change] {
  claim every change in result { change.at == time }
  claim every change in @changes {
    if change.at == time { result.has(change) }
  }

  @changes_in(Window { start: time, end: time })
}

pub fn History.changes_in(self, window: Window) -> [Change] {
  claim every change in result { window.has(change.at) and @changes.has(change) }
  claim every change in @changes {
    if window.has(change.at) { result.has(change) }
  }

  start = @changes.partition_point(change => change.at < window.start)
  end = @changes.partition_point(change => change.at <= window.end)
  @changes[start..end]
}

// The changes that are strictly between two times. If one is none, there's no limit on that side.
pub fn History.changes_between(self, after: Int?, before: Int?) -> [Change] {
  claim result == @changes.filter(change => is_between(change.at, after, before))

  start = after.map(time => @changes.partition_point(change => change.at <= time)) else 0
  end = before.map(time => @changes.partition_point(change => change.at < time)) else @changes.size
  if start < end { @changes[start..end] } else { [] }
}

// What a track did at one moment. It passed through the `brief` values without any time going by.
// It only borrows them, since a step is looked up for every track at every moment.
pub data Step { before: read Value, brief: [Change], after: read Value }

pub fn History.step_at(self, time: Int) -> Step {
  // A change is never mistaken for a steady value, even if it's undone at once.
  claim result.is_change() == @changes.any(change => change.at == time)

  // The value is that of the last change up to and including this time.
  claim result.before == value_at(@changes, time - 1) and result.after == value_at(@changes, time)

  claim result.brief.is_empty()
    != any i in 1..@changes.size { @changes[i - 1].at == time and @changes[i].at == time }

  // Every value that it took is there, however briefly it lasted.
  claim every change in @changes {
    if change.at == time { result.after == change.value or result.brief.has(change) }
  }

  before = @value_before(time)
  changes = @changes_at(time)
  if changes.is_empty() { return Step { before, brief: changes, after: before } }
  Step { before, brief: changes[..changes.size - 1], after: last_value(changes) }
}

pub fn Step.is_change(self) -> Bool { @before != @after or not @brief.is_empty() }

pub spec fn is_between(time: Int, after: Int?, before: Int?) -> Bool {
  (if after is some(start) { start < time }) and if before is some(end) { time < end }
}

pub spec fn count_between(changes: [Change], after: Int?, before: Int?) -> Int {
  changes.count(change => is_between(change.at, after, before))
}

// How many of the records between these times are changes. They may be in any order.
pub spec fn count_real_changes(records: [Change], after: Int?, before: Int?) -> Int {
  range_list(0, records.size).count(i => is_counted(records, i, after, before))
}

spec fn is_counted(records: [Change], index: Int, after: Int?, before: Int?) -> Bool {
  is_real_change(records, index) and is_between(records[index].at, after, before)
}

pub spec fn is_in_window(windows: [Window], time: Int) -> Bool {
  any window in windows { window.start <= time <= window.end }
}

// The record at this index has another value than the one just before it, or than unknown if it's
// the first. The records may be in any order.
pub spec fn is_real_change(records: [Change], index: Int) -> Bool {
  0 <= index < records.size
    and (records[index].value != :unknown
      or any i in 0..records.size { is_earlier(records, i, index) })
    and every i in 0..records.size {
      if is_just_before(records, i, index) { records[i].value != records[index].value }
    }
}

spec fn is_just_before(records: [Change], a: Int, b: Int) -> Bool {
  is_earlier(records, a, b)
    and not any i in 0..records.size { is_earlier(records, a, i) and is_earlier(records, i, b) }
}

// Of two records with the same time, the one that's listed first happened first.
spec fn is_earlier(records: [Change], a: Int, b: Int) -> Bool {
  0 <= a < records.size
    and 0 <= b < records.size
    and (records[a].at < records[b].at or (records[a].at == records[b].at and a < b))
}

// The value of the latest record up to and including this time. The records may be in any order.
pub spec fn value_at(records: [Change], time: Int) -> Value {
  index = latest(records, time) else return :unknown
  records[index].value
}

spec fn latest(records: [Change], time: Int) -> Int? {
  claim (result is none) == every record in records { record.at > time }
  claim if result is some(found) {
    0 <= found < records.size
      and records[found].at <= time
      and every i, record in records { record.at > time or not is_earlier(records, found, i) }
  }

  last = records.last() else return none
  rival = latest(records[..records.size - 1], time)
  if last.at > time or (rival is some(i) and records[i].at > last.at) {
    rival
  } else {
    records.size - 1
  }
}

spec fn is_in_order(changes: [Change]) -> Bool {
  every j in 0..changes.size {
    every i in 0..j { changes[i].at <= changes[j].at }
  }
}

spec fn has_no_repeats(changes: [Change]) -> Bool {
  every i, change in changes {
    change.value != if i == 0 { Value.unknown } else { changes[i - 1].value }
  }
}
