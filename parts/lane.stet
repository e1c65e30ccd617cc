// A track that's ready to be drawn.
import ./history { History }
import ./text { printable }
import ./track { Track }

// A tall lane takes two rows, and any other takes one.
pub data Lane { name: Text, history: History, is_tall: Bool }

pub fn Lane.new(track: Track) -> Lane {
  claim result.history.is_of(track.changes)
  claim result.is_tall == result.history.changes.any(change => change.value is :on | :off)

  history = History(track.changes)
  is_tall = history.changes.any(change => change.value is :on | :off)
  Lane { name: printable(track.name), history, is_tall }
}
