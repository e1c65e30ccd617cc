// Chooses a scale for a caller who didn't give one.
import ./content { Content, Interval }
import ./layout { Page, lay_out }
import ./scale { Scale }

// A break in the scale is worth avoiding if that takes fewer extra columns than this.
const break_cost = 12

// The numbers of columns that are tried for each power of ten.
const round_widths = [1, 2, 3, 4, 5, 6, 8, 10, 12, 16, 20]

// Tries round scales, and returns the one that best trades width against breaks.
pub fn best_scale(content: Content, page: Page) -> Scale {
  // A picture of a single moment looks the same at every scale.
  candidates(content.intervals).min_by(scale => cost(content, scale, page))
    else Scale { columns: 1, time: 1 }
}

// Returns the round scales that are near the length of some interval.
fn candidates(intervals: [Interval]) -> List<Scale> {
  var powers = Set<Int>()
  for interval in intervals {
    end = interval.span.end else continue
    powers.add(power_of_ten_up_to(end - interval.span.start))
  }

  var scales = List<Scale>()
  for time in powers.keys().sorted() {
    for columns in round_widths {
      common = columns.gcd(time)
      scales.push_unique(Scale { columns: columns / common, time: time / common })
    }
  }

  scales
}

fn power_of_ten_up_to(duration: u64) -> Int {
  var power = 1
  while power.checked_mul(10) is some(next) and next <= duration {
    decreases Int.max_value() - power

    power = next
  }

  power
}

fn cost(content: Content, scale: Scale, page: Page) -> i128 {
  var total: i128 = 0
  for panel in lay_out(content, scale, page) {
    for n in 0..panel.edges.size - 1 {
      width = panel.edges[n + 1] - panel.edges[n]
      total += width
      if content.intervals[panel.first + n].span.fit(scale, width) is :widened | :compressed {
        total += break_cost
      }
    }
  }

  total
}
