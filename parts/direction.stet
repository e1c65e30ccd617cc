// Keeps right-to-left text from reversing the rest of its line.

pub const left_to_right_mark = "\u{200e}"

// A browser reverses right-to-left text along with the marks and numbers that follow it, or with
// the whole line if it comes first. An invisible mark on each side keeps that to the text itself.
pub fn fenced(take text: Text) -> Text {
  if not text.chars.any(is_right_to_left) { return text }

  // A wrapped line may begin or end where a fenced text does, and so have that mark already. It's
  // taken off first, so that it isn't doubled.
  inside = text.trim_prefix(left_to_right_mark).trim_suffix(left_to_right_mark)
  "{left_to_right_mark}{inside}{left_to_right_mark}"
}

// These are the ranges that Unicode sets aside for right-to-left scripts.
fn is_right_to_left(c: Char) -> Bool {
  Int(c) is 0x590..=0x8ff | 0xfb1d..=0xfdff | 0xfe70..=0xfefe | 0x10800..=0x10fff
    | 0x1e800..=0x1efff
}
