// The characters that a picture is made of. Those that a line is drawn with take one column each.

pub type Charset = unicode | ascii

pub table Glyph | unicode: Str | ascii: Str {
  blank         | " "          | " "
  line          | "─"          | "-"
  tick          | "┬"          | "+"
  widened       | "·"          | "."
  gap           | "≈"          | "~"
  band          | "═"          | "="
  shade         | "░"          | "?"
  edge          | "│"          | "|"
  rise_top      | "┌"          | "+"
  rise_bottom   | "┘"          | "+"
  fall_top      | "┐"          | "+"
  fall_bottom   | "└"          | "+"
  band_start    | "╞"          | "|"
  band_change   | "╪"          | "|"
  band_end      | "╡"          | "|"
  flicker       | "║"          | "!"
  pointer       | "^"          | "^"
  ellipsis      | "…"          | "..."
  arrow         | "→"          | "->"
}

pub fn Glyph.text(self, charset: Charset) -> Str {
  match charset {
    :unicode => @unicode
    :ascii => @ascii
  }
}
