import ./track { Track }

fn history(values: [(Int, Value)]) -> History { History(Track("", values).changes) }

test "changes are sorted by time, and ties keep their order" {
  changes = history([(9, :off), (2, :on), (2, :state("a")), (-1, :off)]).changes
  expect changes == Track("", [(-1, :off), (2, :on), (2, :state("a")), (9, :off)]).changes
}

test "a repeated value isn't a change, and nor is unknown at the start" {
  changes = history([(0, :unknown), (1, :on), (2, :on), (3, :unknown), (4, :unknown)]).changes
  expect changes == Track("", [(1, :on), (3, :unknown)]).changes
}

test "a pulse that lasts no time is kept" {
  pulse = history([(0, :off), (5, :on), (5, :off)])
  expect pulse.value_before(0) == :unknown
  expect pulse.value_before(5) == :off
  expect pulse.changes_at(5).map(change => change.value) == [Value.on, Value.off]
  expect pulse.changes_at(4).is_empty()
  step = pulse.step_at(5)
  expect step.before == :off and step.brief == [Change { at: 5, value: :on }] and step.after == :off
  expect pulse.step_at(5).is_change() and not pulse.step_at(6).is_change()
}

type SmallTime = Int where 0 <= it <= 6

test "a track's value is the one that was recorded most recently" (
  values: List<(SmallTime, Value)>,
  time: SmallTime,
) {
  var track = Track(""), latest = -1, expected = Value.unknown
  for (at, value) in values {
    track.record(at, value)
    if latest <= at < time {
      latest = at
      expected = value
    }
  }

  expect History(track.changes).value_before(time) == expected
}
