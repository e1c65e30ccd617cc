expect printable("naïve 日本") == "naïve 日本"
expect printable("a\nb\tc\r\u{1b}[0m\u{202e}") == `a\nb\tc\r\u{1b}[0m\u{202e}`

expect wrap("one two three", 7) == ["one two", "three"]
expect wrap("a abcdefgh b", 5) == ["a", "abcde", "fgh b"]
expect wrap("日本語", 5) == ["日本", "語"]
expect wrap("e\u{301}e\u{301}e\u{301}", 2) == ["e\u{301}e\u{301}", "e\u{301}"]

// These consonants all join into one letter, which is wider than the line.
expect wrap("\u{1100}".repeat(3), 4) == ["\u{1100}\u{1100}", "\u{1100}"]

type Narrow = Int where 2 <= it <= 12

test "wrapped text fits, and loses only spaces" (text: Text, width: Narrow) {
  lines = wrap(printable(text), width)
  expect lines.all(line => display_width(line) <= width)
  expect lines.join("").replace(" ", "") == printable(text).replace(" ", "")
}

test "a row counts columns and not bytes" {
  var row = Row()
  row.write("日本")
  row.fill_to(3, "-")
  row.fill_to(6, "─")
  expect row.text == "日本──" and row.columns == 6
}
