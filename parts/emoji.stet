// Finds the characters that make one emoji out of several.
import unicode

// It asks for the character before it to be drawn as an emoji.
pub const selector = '\u{fe0f}'
pub const joiner = '\u{200d}'

const pictographs = ranges_of("Extended_Pictographic")
const marks = ranges_of("Grapheme_Extend")

pub fn is_skin_tone(c: Char) -> Bool { Int(c) is 0x1f3fb..=0x1f3ff }

// Whether the joiner at this offset is inside an emoji, by rule GB11 of Unicode's UAX #29. A
// selector after it is passed over, since leaving that out would join the two sides.
pub fn joins_at(text: Str, at: Size) -> Bool {
  var before = unicode.split_suffix_where(text[..at], c => is_skin_tone(c) or is_in(marks, c)).0
  rest = text[at + joiner.utf8_size()..]
  var after = unicode.split_prefix_where(rest, c => c == selector).1
  is_pictograph(before.next_back()) and is_pictograph(after.next_char())
}

fn is_pictograph(found: Char?) -> Bool { found is some(c) and is_in(pictographs, c) }

// The list has the first and last code point of each range, in order.
fn ranges_of(property: Str) -> List<Int> {
  unicode.property_ranges(property) else panic("Unicode has this property")
}

fn is_in(ranges: [Int], c: Char) -> Bool {
  passed = ranges.partition_point(bound => bound < Int(c))
  passed % 2 == 1 or ranges.get(passed) == Int(c)
}
