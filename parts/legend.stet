// Words the line under a picture that gives its scale and explains its marks.
import ./glyphs { Charset, Glyph }
import ./scale { Fit, Scale }

// What a picture contains. The legend leaves out whatever it doesn't.
pub data Legend { scale: Scale, unit: Text, origin: Int, fits: Set<Fit>, has_unknown: Bool }

pub fn Legend.entries(self, charset: Charset) -> List<Text> {
  var entries = List<Text>()
  if @fits.any(fit => fit != :open_ended) {
    entries.push("{@scale.columns.with_noun("column", "columns")} = {@amount(@scale.time)}")
  }

  if @origin != 0 { entries.push("0 is {@amount(@origin)}") }
  if @fits.has(:widened) {
    entries.push("{Glyph.widened.text(charset).repeat(3)} widened")
  }

  if @fits.has(:compressed) { entries.push("{Glyph.gap.text(charset)} compressed") }
  if @has_unknown { entries.push("{Glyph.shade.text(charset)} unknown") }
  entries
}

fn Legend.amount(self, time: Int) -> Text {
  if @unit.is_empty() { "{time}" } else { "{time} {@unit}" }
}
