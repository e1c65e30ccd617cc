// The times that the caller points at, such as when a test failed, and their numbers.
import ./ruler { time_label }
import ./text { printable }

// Something that happened at this time, and the words that say what.
pub data Event { at: Int, caption: Text }

pub fn Event.new(at: Int, take caption: Text) -> Event { Event { at, caption } }

// The events in order of time, and ties as they were listed. An event's number is its index plus 1.
pub type Events { pub readonly in_order: List<Event> }

pub fn Events.new(listed: [Event]) -> Events {
  Events { in_order: listed.sorted_indexes((a, b) => a.at < b.at).map(i => listed[i]) }
}

// The index of the first event at this time, and of the first one after it.
fn Events.indexes_at(self, time: Int) -> (Int, Int) {
  first = @in_order.partition_point(event => event.at < time)
  (first, @in_order.partition_point(event => event.at <= time))
}

// Returns a note with the caption of each event at this time.
pub fn Events.notes(self, time: Int, origin: Int) -> List<Text> {
  (first, end) = @indexes_at(time)
  List.filled_by(end - first, n => {
    "^{first + n + 1} at {time_label(time, origin)}: {printable(@in_order[first + n].caption)}"
  })
}
