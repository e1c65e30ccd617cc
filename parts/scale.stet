// Converts time to columns, and says when an interval isn't drawn at its true size.

pub type Positive = Int where it > 0

// This many columns stand for this much time.
pub data Scale { columns: Positive, time: Positive }

// How an interval's width compares with what the scale calls for. The time after a window's last
// moment is open-ended, so it has no true size.
pub type Fit = to_scale | widened | compressed | open_ended

// The time from one moment to the next in its window, if any, counted from the first that's drawn.
pub data Span { start: u64, end: u64? }

// Returns the columns that a span takes when it's to scale. Its two ends are rounded, and not its
// length, so that errors don't add up along the ruler.
pub fn Span.true_width(self, scale: Scale) -> i128? {
  claim (result is none) == (@end is none)
  claim if result is some(width) { @exact_width(scale) == width }

  scale.column(try @end) - scale.column(@start)
}

fn Scale.column(self, elapsed: u64) -> i128 { i128(elapsed) * @columns / @time }

pub fn Span.fit(self, scale: Scale, width: Int) -> Fit {
  claim @has_fit(result, scale, width)

  true_width = @true_width(scale) else return :open_ended
  if width > true_width { :widened } else if width < true_width { :compressed } else { :to_scale }
}

pub spec fn Span.exact_width(self, scale: Scale) -> Int? { scale.columns_between(@start, try @end) }

pub spec fn Scale.columns_between(self, start: Int, end: Int) -> Int {
  opaque
  end * @columns / @time - start * @columns / @time
}

pub spec fn Span.has_fit(self, fit: Fit, scale: Scale, width: Int) -> Bool {
  end = @end else return fit == :open_ended
  fit.is_true(scale, end - @start, width)
    and (fit == :compressed) == (width < scale.columns_between(@start, end))
}

// An interval that's called to scale is right to within a column. Any other is off the way it says.
pub spec fn Fit.is_true(self, scale: Scale, duration: Int, width: Int) -> Bool {
  opaque
  match self {
    :to_scale => (width - 1) * scale.time < duration * scale.columns < (width + 1) * scale.time
    :widened => width * scale.time > duration * scale.columns
    :compressed => width * scale.time < duration * scale.columns
    :open_ended => false
  }
}
