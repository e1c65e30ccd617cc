// Terminals disagree about how wide an emoji of several characters is, so a picture has none, apart
// from flags.
import timelines { Event, Options, Scale, Track, Value, draw }

const one_to_one = Scale { columns: 1, time: 1 }

test "signs that ask to be drawn as emoji don't push a change out of its column" {
  ok = Value.state("\u{2714}\u{fe0f} ok")
  slow = Value.state("\u{26a0}\u{fe0f} slow")
  tracks = [
    Track("db", [(0, ok), (10, slow), (20, ok), (30, slow), (41, ok)]),
    Track("link", [(0, :state("up")), (40, :state("down"))]),
  ]

  expect draw(tracks, Options { scale: one_to_one }) == """
    time  0         10        20        30        40 41
          ┬─────────┬─────────┬─────────┬─────────┬··┬
    db    ═ ✔ ok ═══╪ ⚠ slow ═╪ ✔ ok ═══╪ ⚠ slow ════╪ ✔ ok
    link  ═ up ═══════════════════════════════════╪ down ═══

    1 column = 1, ··· widened

    """
}

// The text is a name, a label on a band and in a note, a caption and the unit.
fn picture_with(text: Str, width: Int) -> Text {
  tracks = [Track(text, [(0, :state(text)), (1, :unknown), (1, :state(text)), (2, :state("end"))])]
  draw(tracks, Options { width, unit: text, events: [Event(1, text)] })
}

fn check_reads(text: Str, shown: Str) {
  picture = picture_with(text, 200)
  expect picture.count(shown) == 9
  expect picture == picture_with(shown, 200)
}

test "a skin tone and a joiner inside an emoji are written out, and U+FE0F is left out" {
  check_reads("\u{1f44d}\u{1f3fd}", `👍\u{1f3fd}`)
  check_reads("\u{1f468}\u{200d}\u{1f469}\u{200d}\u{1f467}", `👨\u{200d}👩\u{200d}👧`)
  check_reads("\u{1f3f3}\u{fe0f}\u{200d}\u{1f308}", `🏳\u{200d}🌈`)
}

test "a flag, a single emoji and a joiner in a word stay as they are" {
  text = each("\u{1f1eb}\u{1f1f7}", "✅", "接", "\u{915}\u{94d}\u{200d}\u{937}")
  check_reads(text, text)
}

test "two states that differ only by U+FE0F have an edge between them" {
  tracks = [Track("db", [(0, :state("\u{26a0}")), (6, :state("\u{26a0}\u{fe0f}"))])]
  expect draw(tracks, Options { scale: one_to_one }).lines()[2] == "db    ═ ⚠ ══╪ ⚠"
}
