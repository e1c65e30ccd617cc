// The times that the caller points at, such as when a test failed, and their numbers.
import ./glyphs { Charset }
import ./ruler { Slot, time_label }
import ./strip { Strip }
import ./text { printable }

// Something that happened at this time, and the words that say what.
pub data Event { at: Int, caption: Text }

pub fn Event.new(at: Int, take caption: Text) -> Event { Event { at, caption } }

// The events in order of time, and ties as they were listed. An event's number is its index plus 1.
pub type Events { pub readonly in_order: List<Event> }

pub fn Events.new(listed: [Event]) -> Events {
  Events { in_order: listed.sorted_indexes((a, b) => a.at < b.at).map(i => listed[i]) }
}

// The index of the first event at this time, and of the first one after it.
fn Events.indexes_at(self, time: Int) -> (Int, Int) {
  first = @in_order.partition_point(event => event.at < time)
  (first, @in_order.partition_point(event => event.at <= time))
}

// What follows the pointer at this time, if any event is there: "1", or "2-4" for several.
fn Events.numbers_at(self, time: Int) -> Text? {
  (first, end) = @indexes_at(time)
  if first == end { none } else if first + 1 == end { "{end}" } else { "{first + 1}-{end}" }
}

// Returns the columns that the mark at this time needs, for its pointer, its numbers and a space.
pub fn Events.mark_room(self, time: Int) -> Size? { (try @numbers_at(time)).size + 2 }

// Draws the row of marks under a panel. It's empty if the panel has no events.
pub fn Events.draw(self, slots: [Slot], charset: Charset) -> Strip {
  var row = Strip(charset)
  for slot in slots {
    numbers = @numbers_at(slot.time) else continue
    if row.columns > slot.start { panic("the layout leaves room for each mark") }
    for _ in row.columns..slot.start { row.put(:blank) }
    row.put_labeled(:pointer, numbers)
  }

  row
}

// Returns a note with the caption of each event at this time.
pub fn Events.notes(self, time: Int, origin: Int) -> List<Text> {
  (first, end) = @indexes_at(time)
  List.filled_by(end - first, n => {
    "^{first + n + 1} at {time_label(time, origin)}: {printable(@in_order[first + n].caption)}"
  })
}
