// Chooses a scale for a caller who didn't give one.
import ./content { Content }
import ./layout { Page, fill_panel, texts_can_fit }
import ./sample { Run }
import ./scale { Scale, Span }

// A break in the scale is worth avoiding if that takes fewer extra columns than this.
const break_cost = 12

// The numbers of columns that are tried for each power of ten.
const round_widths = [1, 2, 3, 4, 5, 6, 8, 10, 12, 16, 20]

// Tries round scales, and returns the one that best trades width against breaks. There can be
// hundreds, so in a long picture they're only tried on a sample.
pub fn best_scale(content: Content, page: Page) -> Scale {
  require texts_can_fit(content.intervals, page)

  magnitudes = content.intervals.map(interval => magnitude(interval.span))
  runs = sample.runs(magnitudes)

  // A picture of a single moment looks the same at every scale.
  candidates(magnitudes).min_by(scale => cost(content, runs, scale, page))
    else Scale { columns: 1, time: 1 }
}

// Returns the round scales that are near the length of some interval.
fn candidates(magnitudes: [Int]) -> List<Scale> {
  var scales = List<Scale>()
  for time in Set.of(magnitudes).keys().filter(time => time > 0).sorted() {
    for columns in round_widths {
      common = columns.gcd(time)
      scales.push_unique(Scale { columns: columns / common, time: time / common })
    }
  }

  scales
}

// The largest power of ten that the span is as long as, or 0 if it's open-ended.
fn magnitude(span: Span) -> Int {
  duration = (span.end else return 0) - span.start
  var power = 1
  while power.checked_mul(10) is some(next) and next <= duration {
    decreases Int.max_value() - power

    power = next
  }

  power
}

fn cost(content: Content, runs: [Run], scale: Scale, page: Page) -> i128 {
  proved require texts_can_fit(content.intervals, page)
  proved require every run in runs { run.first + run.weights.size <= content.intervals.size }

  var total: i128 = 0
  for run in runs {
    end = run.first + run.weights.size
    var next = run.first
    while next < end {
      decreases end - next

      edges = fill_panel(content, next, end, scale, page).edges
      for n in 0..edges.size - 1 {
        width = edges[n + 1] - edges[n]
        is_break = content.intervals[next + n].span.fit(scale, width) is :widened | :compressed
        columns = i128(width) + if is_break { break_cost } else { 0 }
        total += columns * run.weights[next + n - run.first]
      }

      next += edges.size - 1
    }
  }

  total
}
