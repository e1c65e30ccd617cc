// Characters that join with their neighbors into one letter, whose width may not be their sum.

const joiners: List<Text> = [
  "\u{200d}",   // The zero-width joiner
  "\u{fe0f}",   // Asks for an emoji
  "\u{fe0e}",   // Asks for plain text
  "\u{20e3}",   // A keycap
  "\u{301}",    // An accent
  "\u{600}",    // An Arabic sign that joins what follows it
  "\u{903}",    // A Devanagari mark that takes room
  "\u{1100}",   // A Hangul consonant
  "\u{1161}",   // A Hangul vowel
  "\u{e0067}",  // A tag, as in the flag of England
  "\u{1f3fb}",  // The first skin tone
  "\u{1f3fd}",  // The middle one
  "\u{1f3ff}",  // The last
  "\u{1f1e9}",  // Half of a flag
  "\u{1f468}",  // A wide pictograph
  "\u{2764}",   // A narrow one
  "1",
  " ",
]

// Any generated byte picks one of them.
pub fn joiner(pick: u8) -> Text { joiners[Int(pick) % joiners.size] }

// Every text that's made of four of them.
pub fn short_runs() -> List<Text> {
  var texts: List<Text> = [""]
  for _ in 0..4 {
    texts = texts.flat_map(text => joiners.map(last => text + last))
  }

  texts
}
