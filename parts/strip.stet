// One row of a drawing. For proofs, it remembers what it has in each column.
import unicode { display_width }
import ./glyphs { Charset, Glyph }

// A label is written after its cell's glyph, and the columns that it covers have empty cells.
pub spec data Cell { glyph: Glyph?, label: Text? }

pub type Strip {
  pub readonly charset: Charset,
  pub readonly text: Text = "",
  pub readonly columns: Int = 0,
  pub readonly cells: ProofOnly<List<Cell>> = proof_only([]),
}
  // The text has what the cells say, in their order, and nothing else.
  claim @text.bytes == @cells.flat_map(cell => cell.spelling(@charset))
  claim @columns == @cells.size

pub fn Strip.new(charset: Charset) -> Strip { Strip { charset } }

// Adds a glyph that's one column wide.
pub fn Strip.put(edit self, glyph: Glyph) {
  claim @cells == old @cells + [Cell { glyph, label: none }] and @charset == old @charset

  @text.add(glyph.text(@charset))
  @columns += 1
  @cells = proof_only(@cells + [Cell { glyph, label: none }])
}

// Adds a glyph, and then a label with a space on each side. A pointer has no space before its
// label.
pub fn Strip.put_labeled(edit self, glyph: Glyph, label: Text) {
  claim (old @cells + [Cell { glyph, label }]).is_prefix_of(@cells) and @charset == old @charset
  claim every cell in @cells[old @columns + 1..] { cell == Cell { glyph: none, label: none } }

  padded = if glyph == :pointer { "{label} " } else { " {label} " }
  width = display_width(padded)
  @text.add(glyph.text(@charset))
  @text.add(padded)
  @columns += 1 + width
  @cells = proof_only(
    @cells
      + [Cell { glyph, label }]
      + range_list(0, width).map(_ => Cell { glyph: none, label: none })
  )
}

spec fn Cell.spelling(self, charset: Charset) -> [u8] {
  glyph = @glyph else return []
  label = @label else return glyph.text(charset).bytes
  if glyph == :pointer { return glyph.text(charset).bytes + label.bytes + [' '] }
  glyph.text(charset).bytes + [' '] + label.bytes + [' ']
}
