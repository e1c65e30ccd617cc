// Makes the caller's text safe to put in a picture.
import unicode
import ./direction { fenced }
import ./emoji

// The text can't break a line, move the cursor, or reverse what's around it.
pub fn printable(text: Str) -> Text { fenced(escaped(text)) }

// The same, shortened to `columns` if it's wider.
pub fn printable_within(text: Str, columns: Int, ellipsis: Str) -> Text {
  fenced(unicode.truncate(escaped(text), columns, ellipsis))
}

// Writes out control characters, which could break a line or move the cursor. It also takes apart
// any emoji of several characters but a flag, since terminals disagree about how wide those are.
fn escaped(text: Str) -> Text {
  var shown = ""
  for (at, c) in unicode.char_indices(text) {
    match c {
      '\n' => shown.add("\\n")
      '\r' => shown.add("\\r")
      '\t' => shown.add("\\t")
      _ if c == emoji.selector => {}
      _ if c.is_unsafe_to_print() or emoji.is_skin_tone(c) => shown.add(written_out(c))
      _ if c == emoji.joiner and emoji.joins_at(text, at) => shown.add(written_out(c))
      else => shown.push_char(c)
    }
  }

  shown
}

fn written_out(c: Char) -> Text { "\\u\{{Int(c).hex(1)}}" }
