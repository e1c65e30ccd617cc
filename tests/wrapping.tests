// A line that ends inside a word says so, or else a reader couldn't tell whether a space was there.
import timelines { Event, Options, draw }

fn note_on(caption: Str) -> List<Text> {
  picture = draw([], Options { width: 40, events: [Event(0, caption)] })
  picture.lines()[3..].map(line => copy line)
}

test "a caption that's cut inside a word doesn't read like one with a space there" {
  xs = "x".repeat(40)
  expect note_on("{xs}y") == ["^1 at 0:", "{xs[..39]}\\", "xy"]
  expect note_on("{xs} y") == ["^1 at 0:", xs, "y"]
}

test "the backslash is inside the width, even after wide letters" {
  expect note_on("接".repeat(25)) == ["^1 at 0:", "{"接".repeat(19)}\\", "接".repeat(6)]
}

test "the end of a word needs no room for a backslash" {
  expect note_on("x".repeat(79)) == ["^1 at 0:", "{"x".repeat(39)}\\", "x".repeat(40)]
}
