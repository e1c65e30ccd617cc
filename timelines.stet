// Draws how several values changed over time, as aligned text traces.

pub module

import ./parts/chart
import ./parts/events
import ./parts/focus
import ./parts/glyphs
import ./parts/options
import ./parts/scale
import ./parts/track

pub type Value = track.Value
pub type Change = track.Change
pub type Track = track.Track
pub type Options = options.Options
pub type Event = events.Event
pub type Focus = focus.Focus
pub type Reach = focus.Reach
pub type Width = options.Width
pub type Scale = scale.Scale
pub type Positive = scale.Positive
pub type Charset = glyphs.Charset

// Returns the tracks under a time ruler, in as many panels as it takes. Every line ends with a
// newline. With no records and no events, there's no time to draw, and the text is empty.
pub fn draw(tracks: [Track], options: Options = Options {}) -> Text { chart.draw(tracks, options) }
