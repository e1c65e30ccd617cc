type Index = Int where 0 <= it <= 9
type Room = Int where 0 <= it <= 6
data Placed { one_end: Index, other_end: Index, room: Room, repeats: Bool }

fn Placed.first(self) -> Size { min(@one_end, @other_end) }
fn Placed.last(self) -> Size { max(@one_end, @other_end) }

test "each interval has the widest label that begins there, and the widest that repeats" (
  labels: List<Placed>,
) {
  var intervals = List.filled(10, Interval { span: Span { start: 0, end: none } })
  for placed in labels {
    label = Label { since: placed.first(), room: placed.room, repeats: placed.repeats }
    intervals[placed.last()].ending.push(label)
  }

  content = Content(intervals)
  for index in 0..10 {
    new = labels.filter(label => label.first() == index)
    repeated = labels.filter(label => label.repeats and label.first() <= index <= label.last())
    expect content.new_rooms[index] == (new.map(label => label.room).max() else 0)
    expect content.repeated_rooms[index] == (repeated.map(label => label.room).max() else 0)
  }
}
