// A track that's ready to be drawn.
import ./history { History }
import ./text { printable }
import ./track { Track }

// A tall lane takes two rows, and any other takes one.
pub data Lane { name: Text, history: History, is_tall: Bool }

pub fn Lane.new(track: Track) -> Lane {
  claim result.history.is_of(track.changes)
  claim result.is_tall == result.history.changes.any(change => change.value is :on | :off)

  history = History(track.changes)
  is_tall = history.changes.any(change => change.value is :on | :off)
  Lane { name: printable(track.name), history, is_tall }
}

// Whether any track changed strictly between two times.
pub fn any_changed_between(lanes: [Lane], after: Int, before: Int) -> Bool {
  claim result == has_change_between(lanes, after, before)

  after < before and lanes.any(lane => not lane.history.changes_between(after, before).is_empty())
}

pub spec fn has_change_between(lanes: [Lane], after: Int, before: Int) -> Bool {
  any lane in lanes {
    any change in lane.history.changes { after < change.at < before }
  }
}
