// Reads a picture's text as a person would.
import timelines { Options }
import unicode

// Returns the panels' text and the legend's. Of the lines that follow a blank one, only the legend
// starts with a number or a mark.
pub fn split_legend(picture: Str) -> (Str, Str) {
  last = (picture.split_text("\n\n").list().last() else "").trim_prefix("\n")
  has_legend = last.char_list().first() is some('0'..='9' | '·' | '≈' | '░')
  if has_legend { (picture.trim_suffix(last), last) } else { (picture, "") }
}

// Returns a panel's text, and that of any paragraph that follows it after a blank line.
pub fn split_not_shown(section: Str) -> (Str, Str) {
  (panel, rest) = section.cut_text("\nNot shown:")
  expect rest is none or panel.ends_with("\n")
  (panel, section[panel.size..])
}

// A panel and its notes, without the blank lines that follow them.
pub fn panel_text(section: Str) -> Text { "time {split_not_shown(section).0.trim_end()}\n" }

// `ticks` has the column of each of the `times`. Notes have their spaces and line breaks removed.
pub data Panel { times: List<Int>, ticks: List<Int>, rows: List<List<Char>>, notes: Text }

pub fn read_panel(text: Str, options: Options) -> Panel {
  drawing = text.cut_text("\n^").0.cut('*').0
  rows = drawing.lines().map(line => cells(line, options.width))
  ticks = List.filled_by(options.width, column => column).filter(column => rows[1][column] == '┬')
  times = ticks.map(tick => read_time(text_of(rows[0][tick..]).cut(' ').0, options.origin))
  Panel { times, ticks, rows, notes: squeezed(text[drawing.size..]) }
}

// A time that's counted from an origin may be too large for an Int.
fn read_time(word: Str, origin: Int) -> Int {
  distance = i128(word.trim_prefix("-").to_u64() else panic("no time"))
  Int(if word.starts_with("-") { origin - distance } else { origin + distance })
}

// The columns that a panel can take, beside its margin.
pub fn Panel.space(self) -> Int { @rows[0].size - @ticks[0] }

// The ruler from a panel's nth tick up to the next.
pub fn Panel.stretch(self, n: Int) -> Text {
  text_of(@rows[1][@ticks[n]..@ticks.get(n + 1) else @rows[1].size]).trim_end()
}

// A line with one character for each column. The second half of a wide character is a NUL.
fn cells(line: Str, width: Int) -> List<Char> {
  var found = List<Char>()
  for c in line.chars {
    found.push(c)
    if unicode.char_width(c) == 2 { found.push('\0') }
  }

  found.grow_to(width, ' ')
  found
}

pub fn text_of(row: [Char]) -> Text { row.filter(c => c != '\0').map(c => "{c}").join("") }

pub fn squeezed(text: Str) -> Text { text.replace(" ", "").replace("\n", "") }

pub fn is_edge(c: Char) -> Bool { "│┌┐└┘╞╪╡║".contains("{c}") }
