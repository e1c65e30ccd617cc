// Terminals disagree about how wide an emoji of several characters is, so a picture has none, apart
// from flags.
import timelines { Event, Options, Track, Value, draw }
import unicode
import ./support/joiners { joiner, short_runs }
import ./support/samples { one_to_one }

test "signs that ask to be drawn as emoji don't push a change out of its column" {
  ok = Value.state("\u{2714}\u{fe0f} ok")
  slow = Value.state("\u{26a0}\u{fe0f} slow")
  tracks = [
    Track("db", [(0, ok), (10, slow), (20, ok), (30, slow), (41, ok)]),
    Track("link", [(0, :state("up")), (40, :state("down"))]),
  ]

  expect draw(tracks, Options { scale: one_to_one }) == """
    time  0         10        20        30        40 41
          ┬─────────┬─────────┬─────────┬─────────┬··┬
    db    ═ ✔ ok ═══╪ ⚠ slow ═╪ ✔ ok ═══╪ ⚠ slow ════╪ ✔ ok
    link  ═ up ═══════════════════════════════════╪ down ═══

    1 column = 1, ··· widened

    """
}

// The text is a name, a label on a band and in a note, a caption and the unit.
fn picture_with(text: Str, width: Int) -> Text {
  tracks = [Track(text, [(0, :state(text)), (1, :unknown), (1, :state(text)), (2, :state("end"))])]
  draw(tracks, Options { width, unit: text, events: [Event(1, text)] })
}

fn check_reads(text: Str, shown: Str) {
  picture = picture_with(text, 200)
  expect picture.count(shown) == 9
  expect picture == picture_with(shown, 200)
}

test "a skin tone and a joiner inside an emoji are written out, and U+FE0F is left out" {
  check_reads("\u{1f44d}\u{1f3fd}", `👍\u{1f3fd}`)
  check_reads("\u{1f468}\u{200d}\u{1f469}\u{200d}\u{1f467}", `👨\u{200d}👩\u{200d}👧`)
  check_reads("\u{1f3f3}\u{fe0f}\u{200d}\u{1f308}", `🏳\u{200d}🌈`)
}

test "a text with nothing but U+FE0F reads as an empty one does" {
  expect picture_with("\u{fe0f}", 80) == picture_with("", 80)
}

test "a flag, a single emoji and a joiner in a word stay as they are" {
  text = each("\u{1f1eb}\u{1f1f7}", "✅", "接", "\u{915}\u{94d}\u{200d}\u{937}")
  check_reads(text, text)
}

test "two states that differ only by U+FE0F have an edge between them" {
  tracks = [Track("db", [(0, :state("\u{26a0}")), (6, :state("\u{26a0}\u{fe0f}"))])]
  expect draw(tracks, Options { scale: one_to_one }).lines()[2] == "db    ═ ⚠ ══╪ ⚠"
}

test "a label can be shortened inside an escape, and its note gives it whole" {
  xs = "x".repeat(25)
  expect draw([Track("job", [(0, :state("{xs}\u{1f44d}\u{1f3fd}"))])], Options { width: 40 }) == """
    time  0
          ┬
    job   ═ {xs}👍\\u\{…
    * job at 0:
    {xs}👍\\u\{1f3fd}

    """
}

// One terminal measures each letter whole, and another adds up its characters. If they agree on
// every letter, they agree on the column of everything.
fn check_lines_up(picture: Str) {
  for letter in unicode.graphemes(picture) {
    expect unicode.display_width(letter) == letter.char_list().sum(c => unicode.char_width(c))
  }
}

test "a picture lines up the same whether or not a terminal joins emoji" (
  picks: List<u8>,
  copies: u8,
) {
  text = picks.map(pick => joiner(pick)).join("").repeat(Int(copies) % 20 + 1)
  check_lines_up(picture_with(text, 40))
}

fn caption_of(text: Str) -> Text {
  draw([], Options { width: 200, events: [Event(0, text)] }).cut_text("^1 at 0:").1
    else panic("no note")
}

test "every short run of joining characters lines up, whether or not a terminal joins them" {
  for text in short_runs() { check_lines_up(caption_of(text)) }
}

test "every emoji lines up, with whatever can be joined to it" {
  ranges = unicode.property_ranges("Emoji") else panic("no emoji")
  for range in ranges.chunks(2) {
    for code in range[0]..=range[1] {
      c = Char.of(u32(code)) else panic("not a character")
      check_lines_up(caption_of("{c}\u{fe0f} {c}\u{1f3fd} {c}\u{200d}{c} {c}\u{fe0f}\u{200d}{c}"))
    }
  }
}
