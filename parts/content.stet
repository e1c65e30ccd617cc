// What has to be laid out: the intervals between the moments, and the labels that need room.
import ./scale { Span }

// Text that's written at the start of the interval `since`, and takes `room` columns. If it
// `repeats`, it's written again at the start of each later panel that it's in.
pub data Label { since: Size, room: Size, repeats: Bool = true }

// An interval takes at least `time_room` columns, for the time over its tick. A label is listed
// just once, in the last interval that it's in, or else there'd be one for every track at every
// moment.
pub data Interval { span: Span, time_room: Size = 0, ending: List<Label> = [] }

pub type Content {
  pub readonly intervals: List<Interval>,
  // For each interval, the room of the widest label that begins there, and of the widest that's on
  // show there and repeats.
  pub readonly new_rooms: List<Size>,
  pub readonly repeated_rooms: List<Size>,
}
  claim labels_begin_first(@intervals)
  claim are_new_rooms(@new_rooms, @intervals, @intervals.size, [])
  claim are_repeated_rooms(@repeated_rooms, @intervals)

pub fn Content.new(take intervals: List<Interval>) -> Content {
  require labels_begin_first(intervals)
  claim result.intervals == old intervals

  new_rooms = new_rooms_of(intervals)
  repeated_rooms = repeated_rooms_of(intervals)
  Content { intervals, new_rooms, repeated_rooms }
}

pub fn labels_begin_first(intervals: [Interval]) -> Bool {
  every index, interval in intervals { interval.ending.all(label => label.since <= index) }
}

fn new_rooms_of(intervals: [Interval]) -> List<Size> {
  proved require labels_begin_first(intervals)
  claim are_new_rooms(result, intervals, intervals.size, [])

  var rooms = List.filled(intervals.size, Size(0))
  for done, interval in intervals {
    for seen, label in interval.ending {
      invariant are_new_rooms(rooms, intervals, done, interval.ending[..seen])

      rooms[label.since] = max(rooms[label.since], label.room)
    }
  }

  rooms
}

// Goes back from the last interval, so it meets each label at its end. `widest` only falls as far
// as some label has raised it, so the work doesn't depend on how many are on show at once.
fn repeated_rooms_of(intervals: [Interval]) -> List<Size> {
  claim are_repeated_rooms(result, intervals)

  // For each room, where the earliest of the labels so far with that room begins.
  var earliest: List<Size> = [intervals.size], widest: Size = 0
  var rooms = List.filled(intervals.size, Size(0))
  for index in reverse 0..intervals.size {
    invariant widest < earliest.size and are_earliest(earliest, intervals, index, [])

    for seen, label in intervals[index].ending {
      invariant widest < earliest.size
        and are_earliest(earliest, intervals, index + 1, intervals[index].ending[..seen])

      if not label.repeats { continue }
      earliest.grow_to(label.room + 1, intervals.size)
      earliest[label.room] = min(earliest[label.room], label.since)
      widest = max(widest, label.room)
    }

    while widest > 0 and earliest[widest] > index {
      // No label that's wider than `widest` is on show here.
      invariant every room in widest + 1..earliest.size { earliest[room] > index }

      widest -= 1
    }

    rooms[index] = widest
  }

  rooms
}

// The label has begun by this interval, and ends with it or later.
pub spec fn is_on_show(label: Label, intervals: [Interval], index: Int) -> Bool {
  label.since <= index and any last in index..intervals.size { intervals[last].ending.has(label) }
}

// Each room is that of the widest label that begins there, of those in the first `done` intervals
// and the ones that are `seen` in the next.
pub spec fn are_new_rooms(rooms: [Size], intervals: [Interval], done: Int, seen: [Label]) -> Bool {
  rooms.size == intervals.size and every index, room in rooms {
    (every label: Label {
      if is_among(label, intervals, 0, done, seen) and label.since == index { label.room <= room }
    })
      and (room == 0 or any label: Label {
        is_among(label, intervals, 0, done, seen) and label.since == index and label.room == room
      })
  }
}

pub spec fn are_repeated_rooms(rooms: [Size], intervals: [Interval]) -> Bool {
  rooms.size == intervals.size
    and every index, room in rooms { is_repeated_room(room, intervals, index) }
}

spec fn is_repeated_room(room: Int, intervals: [Interval], index: Int) -> Bool {
  (every label: Label {
    if is_on_show(label, intervals, index) and label.repeats { label.room <= room }
  })
    and (room == 0 or any label: Label {
      is_on_show(label, intervals, index) and label.repeats and label.room == room
    })
}

// The label ends in one of the intervals from `start` up to `end`, or is one of the `others`.
spec fn is_among(
  label: Label,
  intervals: [Interval],
  start: Int,
  end: Int,
  others: [Label],
) -> Bool {
  others.has(label) or any last in start..end {
    intervals.get(last) is some(interval) and interval.ending.has(label)
  }
}

spec fn are_earliest(earliest: [Size], intervals: [Interval], done: Int, seen: [Label]) -> Bool {
  (every label: Label {
    if is_among(label, intervals, done, intervals.size, seen) and label.repeats {
      label.room < earliest.size and earliest[label.room] <= label.since
    }
  })
    and every room, since in earliest {
      since == intervals.size
        or is_among(Label { since, room }, intervals, done, intervals.size, seen)
    }
}
