// A line that ends inside a word says so, or else a reader couldn't tell whether a space was there.
import timelines { Event, Focus, Options, Track, draw }
import unicode { display_width }
import ./support/samples { one_to_one }

fn note_on(caption: Str) -> List<Text> {
  picture = draw([], Options { width: 40, events: [Event(0, caption)] })
  picture.lines()[3..].map(line => copy line)
}

test "a caption that's cut inside a word doesn't read like one with a space there" {
  xs = "x".repeat(40)
  expect note_on("{xs}y") == ["^1 at 0:", "{xs[..39]}\\", "xy"]
  expect note_on("{xs} y") == ["^1 at 0:", xs, "y"]
}

test "the backslash is inside the width, even after wide letters" {
  expect note_on("接".repeat(25)) == ["^1 at 0:", "{"接".repeat(19)}\\", "接".repeat(6)]
}

test "the end of a word needs no room for a backslash" {
  expect note_on("x".repeat(79)) == ["^1 at 0:", "{"x".repeat(39)}\\", "x".repeat(40)]
}

test "a word's own backslash isn't doubled, even where it ends a line" {
  expect note_on(`no file was found in C:\logs\ today`)
    == [`^1 at 0: no file was found in C:\logs\`, "today"]
  expect note_on(`no file was found in C:\logs\today`)
    == ["^1 at 0: no file was found in", `C:\logs\today`]
}

const letters: List<Text> = ["x", "接", "e\u{301}", "\u{1f1eb}\u{1f1f7}", "\u{5d0}"]

type Pick = Int where 0 <= it <= 4
type Length = Int where 1 <= it <= 90

// On a narrow page, most of the texts have to be wrapped.
type NarrowWidth = Int where 40 <= it <= 60

// One letter this many times, and then perhaps a space.
data Stretch { pick: Pick, length: Length, has_space: Bool }

fn text_of(stretches: [Stretch]) -> Text {
  parts = stretches.map(stretch => {
    letters[stretch.pick].repeat(stretch.length) + if stretch.has_space { " " } else { "" }
  })

  parts.join("").trim_end()
}

fn visible(text: Str) -> Text { text.replace("\u{200e}", "") }

// A reader puts a space for each line's end, unless there's a backslash.
fn unwrapped(picture: Str) -> Text { visible(picture.replace("\\\n", "")).replace("\n", " ") }

test "every wrapped text can be read back with its spaces" (
  stretches: List<Stretch>,
  width: NarrowWidth,
) {
  text = "{text_of(stretches)}{"z".repeat(each(1, 60))}"
  track = Track(text, [(0, :on), (5, :state(text)), (5, :off), (6, :state(text))])
  options = Options {
    width,
    unit: text,
    scale: one_to_one,
    events: [Event(5, text)],
    focus: Focus { before: 1, after: 1 },
  }

  picture = draw([track], options)
  expect picture.lines().all(line => display_width(line) <= width)

  read = unwrapped(picture)
  expect read.starts_with("Not shown: {text} 1 change at 0  {text} ")
  expect read.contains(" ^1 at 5: {text} * {text} at 5: on → {text} → off ")
  expect read.contains(" 1 column = 1 {text}")
}

test "a word is only cut if no line could hold it, and then as late as it can be" (
  stretches: List<Stretch>,
) {
  lines = note_on(text_of(stretches)).map(line => visible(line))
  for n, line in lines {
    start = line.strip_suffix("\\") else continue
    rest = lines[n + 1..].join("\n").replace("\\\n", "").replace("\n", " ").cut(' ').0
    expect not start.contains(" ") and display_width(start + rest) > 40
    expect display_width(line) + display_width(unicode.first_graphemes(rest, 1)) > 40
    expect unicode.grapheme_count(start) + unicode.grapheme_count(rest)
      == unicode.grapheme_count(start + rest)
  }
}
