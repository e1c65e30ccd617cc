import ../tests/support/joiners { joiner, short_runs }
import ./direction { left_to_right_mark }
import ./text { printable }

expect wrap("one two three", 7) == ["one two", "three"]
expect wrap("a abcdefg b", 5) == ["a", `abcd\`, "efg b"]
expect wrap("日本語", 5) == [`日本\`, "語"]
expect wrap("日本 語", 7) == ["日本 語"] and wrap("日本 語", 6) == ["日本", "語"]
expect wrap("e\u{301}".repeat(4), 3) == ["e\u{301}e\u{301}\\", "e\u{301}e\u{301}"]

// These consonants all join into one letter, which is wider than the line.
expect wrap("\u{1100}".repeat(3), 4) == ["\u{1100}\\", "\u{1100}\u{1100}"]

// The backslash isn't part of the text, so it comes after the mark.
expect wrap("\u{5d0}".repeat(4), 3)
  == ["\u{200e}\u{5d0}\u{5d0}\u{200e}\\", "\u{200e}\u{5d0}\u{5d0}\u{200e}"]

// A line that begins or ends where a fenced text does has just one mark there.
expect wrap(printable("\u{5d0} \u{5d1}\u{5d2}"), 3)
  == ["\u{200e}\u{5d0}\u{200e}", "\u{200e}\u{5d1}\u{5d2}\u{200e}"]

type Narrow = Int where 3 <= it <= 12

// A backslash that ends a line may be the text's own, so both readings are followed.
fn check_wrap(text: Str, width: Int) {
  whole = squeezed(text)
  var ends = Set.of([0])
  for line in wrap(text, width) {
    expect display_width(line) <= width
    readings = [squeezed(line), squeezed(line.trim_suffix("\\"))]
    ends = Set.of(ends.keys().flat_map(end => {
      readings.filter(read => whole[end..].starts_with(read)).map(read => end + read.size)
    }))
  }

  expect ends.has(whole.size)
}

fn squeezed(text: Str) -> Text { text.replace(" ", "").replace(left_to_right_mark, "") }

test "wrapped text fits, and loses only spaces" (text: Text, width: Narrow) {
  check_wrap(printable(text), width)
}

test "every short run of joining characters is wrapped to fit, and loses only spaces" {
  for text in short_runs() {
    for width in 3..=5 { check_wrap(text, width) }
  }
}

test "long runs of joining characters are wrapped to fit, and lose only spaces" (
  runs: List<(u8, Narrow)>,
  width: Narrow,
) {
  parts = runs.map(((pick, count)) => joiner(pick).repeat(count - 2))
  check_wrap(parts.join(""), width)
}
