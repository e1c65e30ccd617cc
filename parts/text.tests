expect printable("naïve 日本") == "naïve 日本"
expect printable("a\nb\tc\r\u{1b}[0m\u{202e}") == `a\nb\tc\r\u{1b}[0m\u{202e}`

// A joiner is inside an emoji if there's a pictograph on each side, whatever marks come between.
test printable {
  "\u{1f469}\u{1f3fd}\u{200d}\u{1f4bb}" => `👩\u{1f3fd}\u{200d}💻`
  "\u{2764}\u{fe0f}\u{200d}\u{2764}"    => `❤\u{200d}❤`
  "\u{1f468}\u{200d}\u{fe0f}\u{1f469}"  => `👨\u{200d}👩`
  "\u{1f468}\u{301}\u{200d}\u{1f469}"   => "👨\u{301}\\u\{200d}👩"
  "\u{1f468}\u{200d}"                   => "\u{1f468}\u{200d}"
  "\u{1f468}\u{200d}a"                  => "\u{1f468}\u{200d}a"
  "a\u{200d}\u{1f468}"                  => "a\u{200d}\u{1f468}"
  "\u{200d}\u{1f468}"                   => "\u{200d}\u{1f468}"
  "1\u{200d}2"                          => "1\u{200d}2"
  "a\u{1f3fb}\u{1f3ff}"                 => `a\u{1f3fb}\u{1f3ff}`
  "1\u{fe0f}\u{20e3}"                   => "1\u{20e3}"
}

// Right-to-left text gets a mark on each side. One that the caller wrote is spelled out.
expect printable("a \u{5d0}") == "\u{200e}a \u{5d0}\u{200e}"
expect printable("\u{200e}\u{5d0}") == "\u{200e}\\u\{200e}\u{5d0}\u{200e}"
expect printable_within("\u{5d0}\u{5d1}\u{5d2}", 2, "…") == "\u{200e}\u{5d0}…\u{200e}"

test "the letters of right-to-left scripts get the mark, and those of others don't" {
  for code in 0..0x20000 {
    c = Char.of(u32(code)) else continue
    has_mark = printable("{c}").contains("\u{200e}")
    match unicode.script(c) {
      :hebrew | :arabic | :syriac | :thaana | :nko | :adlam =>
        expect has_mark or not unicode.is_letter(c)
      :latin | :greek | :cyrillic | :armenian | :devanagari | :han => expect not has_mark
      else => {}
    }
  }
}

expect wrap("one two three", 7) == ["one two", "three"]
expect wrap("a abcdefg b", 5) == ["a", `abcd\`, "efg b"]
expect wrap("日本語", 5) == [`日本\`, "語"]
expect wrap("e\u{301}".repeat(4), 3) == ["e\u{301}e\u{301}\\", "e\u{301}e\u{301}"]

// These consonants all join into one letter, which is wider than the line.
expect wrap("\u{1100}".repeat(3), 4) == ["\u{1100}\\", "\u{1100}\u{1100}"]

// The backslash isn't part of the text, so it comes after the mark.
expect wrap("\u{5d0}".repeat(4), 3)
  == ["\u{200e}\u{5d0}\u{5d0}\u{200e}\\", "\u{200e}\u{5d0}\u{5d0}\u{200e}"]

type Narrow = Int where 3 <= it <= 12

// A backslash that ends a line may be the text's own, so both readings are followed.
fn check_wrap(text: Str, width: Int) {
  whole = squeezed(text)
  var ends = Set.of([0])
  for line in wrap(text, width) {
    expect display_width(line) <= width
    readings = [squeezed(line), squeezed(line.trim_suffix("\\"))]
    ends = Set.of(ends.keys().flat_map(end => {
      readings.filter(read => whole[end..].starts_with(read)).map(read => end + read.size)
    }))
  }

  expect ends.has(whole.size)
}

fn squeezed(text: Str) -> Text { text.replace(" ", "").replace(left_to_right_mark, "") }

test "wrapped text fits, and loses only spaces" (text: Text, width: Narrow) {
  check_wrap(printable(text), width)
}

// Characters that join with their neighbors into one letter, whose width may not be their sum.
const joiners: List<Text> = [
  "\u{200d}",
  "\u{fe0f}",
  "\u{20e3}",
  "\u{301}",
  "\u{600}",
  "\u{903}",
  "\u{1100}",
  "\u{1f3fd}",
  "\u{1f1e9}",
  "\u{1f468}",
  "\u{2764}",
  "1",
  " ",
]

test "so does every short run of characters that join" {
  var texts: List<Text> = [""]
  for _ in 0..4 {
    texts = texts.flat_map(text => joiners.map(joiner => text + joiner))
  }

  for text in texts {
    for width in 3..=5 { check_wrap(text, width) }
  }
}

test "and so do long runs of them" (runs: List<(u8, Narrow)>, width: Narrow) {
  parts = runs.map(((pick, count)) => joiners[Int(pick) % joiners.size].repeat(count - 2))
  check_wrap(parts.join(""), width)
}

test "a row counts columns and not bytes" {
  var row = Row()
  row.write("日本")
  row.fill_to(3, "-")
  row.fill_to(6, "─")
  expect row.text == "日本──" and row.columns == 6
}
