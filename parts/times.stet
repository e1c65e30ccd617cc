// Finds how far a picture runs, and the moments that need a column.
import ./events { Event }
import ./history { Window, is_in_window }
import ./lane { Lane }
import ./track { Track }

// Returns the first and last times that were recorded, if any were. The picture runs between them,
// even if nothing changed at either.
pub fn bounds(tracks: [Track]) -> List<Int> {
  claim result.is_empty() == every track in tracks { track.changes.is_empty() }
  claim every track in tracks {
    every record in track.changes { result.size == 2 and result[0] <= record.at <= result[1] }
  }

  claim every time: Int { result.has(time) == is_first_or_last(tracks, time) }

  times = tracks.flat_map(track => track.changes.map(change => change.at))
  [times.min() else return [], times.max() else return []]
}

// The time of the whole picture, before any focus. It's none if there are no records and no events.
pub fn extent_of(bounds: [Int], event_times: [Int]) -> Window? {
  times = bounds + event_times
  Window { start: try times.min(), end: try times.max() }
}

// The times that have a column even if nothing changed then.
pub fn landmarks(windows: [Window], bounds: [Int], event_times: [Int]) -> List<Int> {
  claim every time: Int {
    result.has(time)
      == (event_times.has(time)
        or (bounds.has(time) and is_in_window(windows, time))
        or any window in windows { window.start == time or window.end == time })
  }

  windows.map(window => window.start)
    + windows.map(window => window.end)
    + bounds.filter(time => windows.any(window => window.has(time)))
    + event_times
}

// Returns the distinct times in the windows at which something changed, in order, along with the
// `extra` ones.
pub fn moments(lanes: [Lane], windows: [Window], extra: [Int]) -> List<Int> {
  claim is_rising(result)
  claim every time in extra { result.has(time) }
  claim every time in result {
    extra.has(time) or (is_in_window(windows, time) and is_change_time(lanes, time))
  }

  claim every lane in lanes {
    every change in lane.history.changes {
      if is_in_window(windows, change.at) { result.has(change.at) }
    }
  }

  var times = copy extra
  for lane in lanes {
    for window in windows {
      for change in lane.history.changes_in(window) { times.push(change.at) }
    }
  }

  times.sort()
  times.dedup()
  times
}

pub spec fn is_extent(extent: Window, tracks: [Track], events: [Event]) -> Bool {
  opaque

  is_listed(extent.start, tracks, events)
    and is_listed(extent.end, tracks, events)
    and (every event in events { extent.start <= event.at <= extent.end })
    and every track in tracks {
      every record in track.changes { extent.start <= record.at <= extent.end }
    }
}

spec fn is_listed(time: Int, tracks: [Track], events: [Event]) -> Bool {
  (any event in events { event.at == time }) or any track in tracks {
    any record in track.changes { record.at == time }
  }
}

// Some record has this time, and either none is earlier or none is later.
pub spec fn is_first_or_last(tracks: [Track], time: Int) -> Bool {
  (any track in tracks {
    any record in track.changes { record.at == time }
  })
    and ((every track in tracks {
      every record in track.changes { time <= record.at }
    })
      or every track in tracks {
        every record in track.changes { record.at <= time }
      })
}

pub spec fn is_change_time(lanes: [Lane], time: Int) -> Bool {
  any lane in lanes {
    any change in lane.history.changes { change.at == time }
  }
}

pub spec fn is_rising(times: [Int]) -> Bool {
  every j in 0..times.size {
    every i in 0..j { times[i] < times[j] }
  }
}
