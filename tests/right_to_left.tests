// A browser, like some terminals and editors, reverses right-to-left text along with whatever lies
// between its words. That mustn't reach from one of the caller's texts into the rest of a picture.
import timelines { Options, Track, draw }

// Hebrew, Arabic, N'Ko, a Hebrew and an Arabic presentation form, Phoenician, Adlam, and an Arabic
// digit, which reverses what's around it as a letter does.
const letters = [
  '\u{5d0}', '\u{628}', '\u{7ca}', '\u{fb20}', '\u{fefc}', '\u{10900}', '\u{1e900}', '\u{663}',
]

const left_to_right_mark = '\u{200e}'

// Returns the stretches of a line that a viewer reverses, by the parts of Unicode's rules (UAX #9)
// that these pictures call on. A stretch runs from a right-to-left letter to the last such letter
// or digit before anything that's left-to-right. If one comes first, the whole line is reversed.
fn reversed_stretches(line: Str) -> List<List<Char>> {
  var stretches = List<List<Char>>()
  for index, part in line.char_list().split_where(is_left_to_right).list() {
    start = part.find_where(c => letters.has(c)) else continue
    if index == 0 { return [line.char_list()] }
    end = part.find_last_where(c => letters.has(c) or c.is_digit()) else start
    stretches.push(copy part[start..end + 1])
  }

  stretches
}

fn is_left_to_right(c: Char) -> Bool { c is 'a'..='z' or c == left_to_right_mark }

// Each text is written with a letter of its own, so a stretch with anything else has gone too far.
fn check_order(picture: Str) {
  for line in picture.lines() {
    for stretch in reversed_stretches(line) { expect stretch.all(c => c == stretch[0] or c == ' ') }
  }
}

test "states with Hebrew and Arabic labels are shown in the order that they came" {
  check_order(draw([Track("door", [(0, :state("\u{5d0}")), (10, :state("\u{628}"))])]))
}

test "a Hebrew unit doesn't reverse the times over the ruler" {
  check_order(draw([Track("led", [(0, :on), (10, :off), (30, :on)])], Options { unit: "\u{5d0}" }))
}
