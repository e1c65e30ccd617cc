expect printable("naïve 日本") == "naïve 日本"
expect printable("a\nb\tc\r\u{1b}[0m\u{202e}") == `a\nb\tc\r\u{1b}[0m\u{202e}`

// A joiner is inside an emoji if there's a pictograph on each side, whatever marks come between.
test printable {
  "\u{1f469}\u{1f3fd}\u{200d}\u{1f4bb}" => `👩\u{1f3fd}\u{200d}💻`
  "\u{2764}\u{fe0f}\u{200d}\u{2764}"    => `❤\u{200d}❤`
  "\u{1f468}\u{200d}\u{fe0f}\u{1f469}"  => `👨\u{200d}👩`
  "\u{1f468}\u{301}\u{200d}\u{1f469}"   => "👨\u{301}\\u\{200d}👩"
  "\u{1f468}\u{200d}"                   => "\u{1f468}\u{200d}"
  "\u{1f468}\u{200d}a"                  => "\u{1f468}\u{200d}a"
  "a\u{200d}\u{1f468}"                  => "a\u{200d}\u{1f468}"
  "\u{200d}\u{1f468}"                   => "\u{200d}\u{1f468}"
  "1\u{200d}2"                          => "1\u{200d}2"
  "a\u{1f3fb}\u{1f3ff}"                 => `a\u{1f3fb}\u{1f3ff}`
  "1\u{fe0f}\u{20e3}"                   => "1\u{20e3}"
}

// Right-to-left text gets a mark on each side. One that the caller wrote is spelled out.
expect printable("a \u{5d0}") == "\u{200e}a \u{5d0}\u{200e}"
expect printable("\u{200e}\u{5d0}") == "\u{200e}\\u\{200e}\u{5d0}\u{200e}"
expect printable_within("\u{5d0}\u{5d1}\u{5d2}", 2, "…") == "\u{200e}\u{5d0}…\u{200e}"

test "the letters of right-to-left scripts get the mark, and those of others don't" {
  for code in 0..0x20000 {
    c = Char.of(u32(code)) else continue
    has_mark = printable("{c}").contains("\u{200e}")
    match unicode.script(c) {
      :hebrew | :arabic | :syriac | :thaana | :nko | :adlam =>
        expect has_mark or not unicode.is_letter(c)
      :latin | :greek | :cyrillic | :armenian | :devanagari | :han => expect not has_mark
      else => {}
    }
  }
}
