// Sizes the columns to the left of the traces.
import unicode { display_width }
import ./lane { Lane }
import ./options { Options }

// The margin holds the names, and then the word "on" or "off" if any track is a flag.
pub data Margin { name_width: Int, level_width: Int }

pub fn Margin.new(lanes: [Lane], options: Options) -> Margin {
  // A name that would take over a third of the width gets a line to itself instead.
  name_widths =
    (lanes.map(lane => lane.name) + [options.heading()]).map(name => display_width(name))
  Margin {
    name_width: name_widths.filter(width => width <= options.width / 3).max() else 0,
    level_width: if lanes.any(lane => lane.is_tall) { " off ".size } else { 2 },
  }
}
