// The times that the caller points at, such as when a test failed, and their numbers.
import ./glyphs { Charset }
import ./ruler { Slot, time_label }
import ./strip { Cell, Strip }
import ./text { printable }

// Something that happened at this time, and the words that say what.
pub data Event { at: Int, caption: Text }

pub fn Event.new(at: Int, take caption: Text) -> Event { Event { at, caption } }

// The events in order of time, and ties as they were listed. An event's number is its index plus 1.
pub type Events { pub readonly in_order: List<Event> }
  claim every j in 0..@in_order.size {
    every i in 0..j { @in_order[i].at <= @in_order[j].at }
  }

pub fn Events.new(listed: [Event]) -> Events {
  claim is_permutation(result.in_order, listed)

  Events { in_order: listed.sorted_by(event => event.at) }
}

// The index of the first event at this time, and of the first one after it.
fn Events.indexes_at(self, time: Int) -> (Int, Int) {
  claim result.0 == @in_order.count(event => event.at < time)
  claim result.1 == @in_order.count(event => event.at <= time)
  claim (result.0 != result.1) == @in_order.any(event => event.at == time)

  first = @in_order.partition_point(event => event.at < time)
  (first, @in_order.partition_point(event => event.at <= time))
}

pub fn Events.has_time(self, time: Int) -> Bool {
  claim result == @in_order.any(event => event.at == time)

  (first, end) = @indexes_at(time)
  first != end
}

// What follows the pointer at this time, if any event is there: "1", or "2-4" for several.
fn Events.numbers_at(self, time: Int) -> Text? {
  claim (result is not none) == @in_order.any(event => event.at == time)
  claim if result is some(numbers) { numbers.bytes == numbers_of(@in_order, time) }

  (first, end) = @indexes_at(time)
  if first == end { none } else if first + 1 == end { "{end}" } else { "{first + 1}-{end}" }
}

// Returns the columns that the mark at this time needs, for its pointer, its numbers and a space.
pub fn Events.mark_room(self, time: Int) -> Size? {
  claim if result is some(room) { room == numbers_of(@in_order, time).size + 2 }

  (try @numbers_at(time)).size + 2
}

// Draws the row of marks under a panel. It's empty if the panel has no events.
pub fn Events.draw(self, slots: [Slot], charset: Charset) -> Strip {
  claim every slot in slots {
    if @in_order.any(event => event.at == slot.time) { points_at(result.cells, slot, @in_order) }
  }

  // Nothing else is pointed at.
  claim every column, cell in result.cells {
    if cell.glyph == :pointer {
      any slot in slots {
        slot.start == column and @in_order.any(event => event.at == slot.time)
      }
    }
  }

  var row = Strip(charset)
  for slot in slots {
    numbers = @numbers_at(slot.time) else continue
    if row.columns > slot.start { panic("the layout leaves room for each mark") }
    for _ in row.columns..slot.start { row.put(:blank) }
    row.put_labeled(:pointer, numbers)
  }

  row
}

// Returns a note with the caption of each event at this time.
pub fn Events.notes(self, time: Int, origin: Int) -> List<Text> {
  (first, end) = @indexes_at(time)
  List.filled_by(end - first, n => {
    "^{first + n + 1} at {time_label(time, origin)}: {printable(@in_order[first + n].caption)}"
  })
}

// The slot's first column has a pointer, and then the numbers of the events at its time.
pub spec fn points_at(row: [Cell], slot: Slot, events: [Event]) -> Bool {
  0 <= slot.start < row.size
    and row[slot.start].glyph == :pointer
    and row[slot.start].label is some(numbers)
    and numbers.bytes == numbers_of(events, slot.time)
}

// The numbers of the events at a time follow those of all earlier ones. They may be in any order.
pub spec fn numbers_of(events: [Event], time: Int) -> [u8] {
  first = events.count(event => event.at < time) + 1
  last = events.count(event => event.at <= time)
  if first == last {
    signed_decimal(first)
  } else {
    signed_decimal(first) + ['-'] + signed_decimal(last)
  }
}
