// Fits text into lines, in the columns that a terminal would give it.
import unicode { display_width }
import ./direction { fenced }

// If a line `is_cut`, it ends inside a word, which goes on in the next line.
data Line { text: Text = "", columns: Int = 0, is_cut: Bool = false }

// Splits text into lines of at most `width` columns, at a space where there is one.
pub fn wrap(text: Str, width: Int) -> List<Text> {
  require width >= 3  // That's a wide character and a backslash.

  break_at_spaces(text, width).map(line => line.with_marks())
}

// A line may have only part of a right-to-left text, so each is fenced by itself. One that's cut
// ends with a backslash, so that no reader takes its end for a space.
fn Line.with_marks(self) -> Text {
  text = fenced(@text.trim_end())
  if @is_cut { text + "\\" } else { text }
}

// Puts as many words on each line as fit. A word that no line can hold is cut, from a new line.
fn break_at_spaces(text: Str, width: Int) -> List<Line> {
  var lines = List<Line>(), line = Line {}
  for index, word in text.split(' ').list() {
    columns = display_width(word)
    if index > 0 and line.columns + 1 + columns <= width {
      line.add(" ", 1)
    } else if line.columns > 0 {
      lines.push(line.finish(is_cut: false))
    }

    if columns <= width {
      line.add(word, columns)
      continue
    }

    for part in cut_word(word, width) {
      line.add(part.text, part.columns)
      if part.is_cut { lines.push(line.finish(is_cut: true)) }
    }
  }

  lines.push(line)
  lines
}

// Cuts a word into lines, each as late as its backslash allows.
fn cut_word(word: Str, width: Int) -> List<Line> {
  letters = letters_of(word, width - 1)
  widths = letters.map(letter => display_width(letter))
  var lines = List<Line>(), line = Line {}, rest = widths.sum()
  for n, letter in letters {
    // The word's last line needs no backslash, so it can take the whole width.
    rest_fits = line.columns + rest <= width
    fits_with_backslash = line.columns + widths[n] + 1 <= width
    if not rest_fits and not fits_with_backslash { lines.push(line.finish(is_cut: true)) }
    line.add(letter, widths[n])
    rest -= widths[n]
  }

  lines.push(line)
  lines
}

fn Line.add(edit self, text: Str, columns: Int) {
  @text.add(text)
  @columns += columns
}

// Returns the line so far, and begins another.
fn Line.finish(edit self, is_cut: Bool) -> Line {
  @is_cut = is_cut
  replace(edit self, Line {})
}

// Splits a word into its letters. Each keeps its accents, if it fits in `width` with them.
fn letters_of(word: Str, width: Int) -> List<Str> {
  var found = List<Str>()
  for letter in unicode.graphemes(word) {
    if display_width(letter) <= width {
      found.push(letter)
    } else {
      found.append(spacing_parts(letter))
    }
  }

  found
}

// Splits a letter before each character that takes room. One that takes none stays with the one
// before it, as an accent does.
fn spacing_parts(letter: Str) -> List<Str> {
  var parts = List<Str>(), start = 0
  for (at, c) in unicode.char_indices(letter) {
    if at == 0 or unicode.char_width(c) == 0 { continue }
    parts.push(letter[start..at])
    start = at
  }

  parts + [letter[start..]]
}
