// A browser, like some terminals and editors, reverses right-to-left text along with whatever lies
// between its words. That mustn't reach from one of the caller's texts into the rest of a picture.
import timelines { Charset, Event, Focus, Options, Track, Value, draw }
import ./support/inputs { PageWidth }

// Hebrew, Arabic, N'Ko, a Hebrew and an Arabic presentation form, Phoenician, Adlam, and an Arabic
// digit, which reverses what's around it as a letter does.
const letters = [
  '\u{5d0}', '\u{628}', '\u{7ca}', '\u{fb20}', '\u{fefc}', '\u{10900}', '\u{1e900}', '\u{663}',
]

const left_to_right_mark = '\u{200e}'

// Returns the stretches of a line that a viewer reverses, by the parts of Unicode's rules (UAX #9)
// that these pictures call on. A stretch runs from a right-to-left letter to the last such letter
// or digit before anything that's left-to-right. If one comes first, the whole line is reversed.
fn reversed_stretches(line: Str) -> List<List<Char>> {
  var stretches = List<List<Char>>()
  for index, part in line.char_list().split_where(is_left_to_right).list() {
    start = part.find_where(c => letters.has(c)) else continue
    if index == 0 { return [line.char_list()] }
    end = part.find_last_where(c => letters.has(c) or c.is_digit()) else start
    stretches.push(copy part[start..end + 1])
  }

  stretches
}

fn is_left_to_right(c: Char) -> Bool { c is 'a'..='z' or c == left_to_right_mark }

// Each text is written with a letter of its own, so a stretch with anything else has gone too far.
fn check_order(picture: Str) {
  for line in picture.lines() {
    for stretch in reversed_stretches(line) { expect stretch.all(c => c == stretch[0] or c == ' ') }
  }
}

test "states with Hebrew and Arabic labels are shown in the order that they came" {
  check_order(draw([Track("door", [(0, :state("\u{5d0}")), (10, :state("\u{628}"))])]))
}

test "a Hebrew unit doesn't reverse the times over the ruler" {
  check_order(draw([Track("led", [(0, :on), (10, :off), (30, :on)])], Options { unit: "\u{5d0}" }))
}

test "a caption doesn't reverse its note, nor a name the counts of what isn't shown" {
  tracks = [Track("\u{5d0}", [(0, :on), (9, :off)]), Track("\u{628}", [(1, :on), (2, :off)])]
  events = [Event(5, "\u{7ca} ".repeat(each(1, 40)))]
  check_order(draw(tracks, Options { width: 40, events, focus: Focus { before: 1, after: 1 } }))
}

type WordSize = Int where 1 <= it <= 45
type WordCount = Int where 1 <= it <= 12
type Time = Int where 0 <= it <= 9
type Pick = Int where 0 <= it <= 7
data Shape { word_size: WordSize, word_count: WordCount }
data Record { is_first_track: Bool, at: Time, pick: Pick }

// The unit, two names and five labels each have one of the `alphabet`'s letters.
fn picture_in(alphabet: [Char], shapes: [Shape], records: [Record], options: Options) -> Text {
  texts = List.filled_by(shapes.size, n => {
    List.filled(shapes[n].word_count, "{alphabet[n]}".repeat(shapes[n].word_size)).join(" ")
  })

  var tracks = [Track(texts[1]), Track(texts[2])]
  for Record { is_first_track, at, pick } in records {
    value: Value = match pick {
      0 => :on
      1 => :unknown
      2 => :state("{at}")
      else => :state(texts[pick])
    }

    tracks[if is_first_track { 0 } else { 1 }].record(at * at * at, value)
  }

  draw(tracks, Options { ..options, unit: texts[0] })
}

test "no name, label or unit reverses anything but itself, or changes the layout" (
  shapes: [Shape; 8],
  records: List<Record>,
  width: PageWidth,
  origin: Time,
  charset: Charset,
) {
  options = Options { width, origin, charset }
  picture = picture_in(letters, shapes, records, options)
  check_order(picture)

  stand_ins = "ABCDEFGH".char_list()
  var expected = picture_in(stand_ins, shapes, records, options)
  for n, letter in letters { expected = expected.replace("{stand_ins[n]}", "{letter}") }
  expect picture.replace("{left_to_right_mark}", "") == expected
}
