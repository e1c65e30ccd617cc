// Measures and fits the caller's text, in the columns that a terminal would give it.
import unicode { display_width }
import ./emoji

// Makes the caller's text safe to put in a picture.
pub fn printable(text: Str) -> Text { fenced(escaped(text)) }

// The same, shortened to `columns` if it's wider.
pub fn printable_within(text: Str, columns: Int, ellipsis: Str) -> Text {
  fenced(unicode.truncate(escaped(text), columns, ellipsis))
}

// Writes out control characters, which could break a line or move the cursor. It also takes apart
// any emoji of several characters but a flag, since terminals disagree about how wide those are.
fn escaped(text: Str) -> Text {
  var shown = ""
  for (at, c) in unicode.char_indices(text) {
    match c {
      '\n' => shown.add("\\n")
      '\r' => shown.add("\\r")
      '\t' => shown.add("\\t")
      _ if c == emoji.selector => {}
      _ if c.is_unsafe_to_print() or emoji.is_skin_tone(c) => shown.add(written_out(c))
      _ if c == emoji.joiner and emoji.joins_at(text, at) => shown.add(written_out(c))
      else => shown.push_char(c)
    }
  }

  shown
}

fn written_out(c: Char) -> Text { "\\u\{{Int(c).hex(1)}}" }

const left_to_right_mark = "\u{200e}"

// A browser reverses right-to-left text along with the marks and numbers that follow it, or with
// the whole line if it comes first. An invisible mark on each side keeps that to the text itself.
fn fenced(take text: Text) -> Text {
  if not text.chars.any(is_right_to_left) { return text }
  inside = text.trim_prefix(left_to_right_mark).trim_suffix(left_to_right_mark)
  "{left_to_right_mark}{inside}{left_to_right_mark}"
}

// These are the ranges that Unicode sets aside for right-to-left scripts.
fn is_right_to_left(c: Char) -> Bool {
  Int(c) is 0x590..=0x8ff | 0xfb1d..=0xfdff | 0xfe70..=0xfefe | 0x10800..=0x10fff
    | 0x1e800..=0x1efff
}

// Splits text into lines of at most `width` columns, at a space where there is one. A line that
// ends inside a word ends with a backslash, so that no reader takes its end for a space.
pub fn wrap(text: Str, width: Int) -> List<Text> {
  require width >= 3  // That's a wide character and a backslash.

  var lines = List<Text>(), line = Row {}
  for index, word in text.split(' ').list() {
    columns = display_width(word)
    if index > 0 and line.columns + 1 + columns <= width {
      line.write(" ")
    } else if line.columns > 0 {
      lines.push(line.finish())
    }

    if columns <= width {
      line.write(word)
      continue
    }

    // The word's last line needs no backslash, so it can take the whole width.
    parts = pieces(word, width - 1)
    widths = parts.map(part => display_width(part))
    var rest = widths.sum()
    for n, part in parts {
      room = width - line.columns
      if rest > room and widths[n] >= room { lines.push(line.finish() + "\\") }
      line.write(part)
      rest -= widths[n]
    }
  }

  lines + [line.finish()]
}

// Splits a word into its letters. Each keeps its accents, if it fits in `width` with them.
fn pieces(word: Str, width: Int) -> List<Str> {
  var found = List<Str>()
  for letter in unicode.graphemes(word) {
    if display_width(letter) <= width {
      found.push(letter)
    } else {
      found.append(spacing_parts(letter))
    }
  }

  found
}

// Splits a letter before each character that takes room. One that takes none stays with the one
// before it, as an accent does.
fn spacing_parts(letter: Str) -> List<Str> {
  var parts = List<Str>(), start = 0
  for (at, c) in unicode.char_indices(letter) {
    if at == 0 or unicode.char_width(c) == 0 { continue }
    parts.push(letter[start..at])
    start = at
  }

  parts + [letter[start..]]
}

// A line that's written from left to right.
pub type Row { pub readonly text: Text = "", pub readonly columns: Int = 0 }

pub fn Row.new() -> Row { Row {} }

pub fn Row.write(edit self, text: Str) {
  @text.add(text)
  @columns += display_width(text)
}

// Returns the line, ready to be printed, and begins another.
fn Row.finish(edit self) -> Text {
  @columns = 0
  fenced(replace(edit @text, "").trim_end())
}

// Repeats a glyph that's one column wide until `column` is reached, unless it already has been.
pub fn Row.fill_to(edit self, column: Int, glyph: Str) {
  for _ in @columns..column { @text.add(glyph) }
  @columns = max(@columns, column)
}
