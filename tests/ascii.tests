// With `:ascii`, a picture is the same, but drawn with other characters.
import timelines { Options, draw }
import ./support/inputs { PageWidth, Record, tracks_of }
import ./support/reader { squeezed }

test "the ASCII picture is the same, character for character" (records: List<Record>) {
  tracks = tracks_of(records.filter(record => record.choice is not :wide | :long))
  var expected = draw(tracks, Options { width: 200 })
  for pair in [
    "─-", "┬+", "·.", "≈~", "═=", "░?", "│|", "┌+", "┘+", "┐+", "└+", "╞|", "╪|", "╡|", "║!",
  ] {
    expected = expected.replace(pair[..pair.size - 1], pair[pair.size - 1..])
  }

  plain = draw(tracks, Options { width: 200, charset: :ascii })
  expect plain.is_ascii()
  expect without_notes(plain) == without_notes(expected)
  expect squeezed(plain) == squeezed(expected.replace("→", "->"))
}

test "an ASCII picture has nothing else in it, even if labels are shortened" (
  records: List<Record>,
  width: PageWidth,
) {
  tracks = tracks_of(records.filter(record => record.choice != :wide))
  plain = draw(tracks, Options { width, charset: :ascii })
  expect plain.is_ascii() and plain.lines().all(line => line.size <= width)
}

// A note's arrows are longer in ASCII, so it may wrap differently.
fn without_notes(picture: Str) -> List<Text> {
  picture.split_text("\n\n").list().map(part => copy part.cut('*').0)
}
