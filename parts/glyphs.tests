import unicode

test "each glyph that a line is drawn with takes one column" {
  glyph = each(Glyph.all)
  if glyph is :ellipsis | :arrow { return }
  expect unicode.display_width(glyph.unicode) == 1 and glyph.ascii.size == 1
}

expect Glyph.all.all(glyph => glyph.ascii.is_ascii())
