// Whatever is in the caller's text, a picture's lines are clean, and fit the page.
import timelines { Options, Track, draw }
import unicode
import ./support/inputs { PageWidth, Small }
import ./support/joiners { joiner }

test "any text, times and options give clean lines that fit" (
  tracks: List<Track>,
  width: PageWidth,
  options: Options,
) {
  picture = draw(tracks, Options { ..options, width })
  expect picture.is_empty()
    == (options.events.is_empty() and tracks.all(track => track.changes.is_empty()))
  expect picture.is_empty() or picture.ends_with("\n")
  for line in picture.lines() {
    expect not line.ends_with(" ")
    expect unicode.display_width(line) <= width

    // The left-to-right mark is the package's own. It goes around right-to-left text.
    expect not line.char_list().any(c => c.is_unsafe_to_print() and c != '\u{200e}')
  }
}

test "text that joins with its neighbors still fits, and stays in line" (
  picks: List<u8>,
  copies: Small,
) {
  odd = picks.map(pick => joiner(pick)).join("").repeat(copies)
  tracks = [Track(odd, [(0, :state(odd)), (1, :state("end"))])]
  lines = draw(tracks, Options { width: 40, unit: odd }).lines().map(line => copy line)
  expect lines.all(line => unicode.display_width(line) <= 40)

  ruler = lines.last_where(line => line.contains("┬")) else panic("no ruler")
  band = lines.first_where(line => line.contains("╪")) else panic("no change")
  expect unicode.display_width(band.cut_text("╪").0)
    == unicode.display_width(ruler.trim_suffix("┬"))
}
