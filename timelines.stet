// Draws how several values changed over time, as aligned text traces.

pub module

import ./parts/track

pub type Value = track.Value
pub type Change = track.Change
pub type Track = track.Track
