// What the caller supplies: named tracks of timestamped values.

// On and off are drawn as a stepped line, a state as a labeled band, and unknown as shading.
pub type Value = off | on | state(Text) | unknown

// A track took this value at this time. Time is counted in any unit that all the tracks share.
pub data Change { at: Int, value: Value }

// The changes may be in any order, except that those with the same time happened as they're listed.
pub data Track { name: Text, changes: List<Change> }

// Makes a track from pairs of a time and a value.
pub fn Track.new(take name: Text, values: [(Int, Value)] = []) -> Track {
  Track { name, changes: values.map(((at, value)) => Change { at, value }) }
}

// Notes the track's value at a time. It's fine to note a value that hasn't changed.
pub fn Track.record(edit self, at: Int, take value: Value) { @changes.push(Change { at, value }) }
