// What counts as a word.

import unicode

// Returns the position of the first letter or digit, or the text's size if it has none.
pub fn start(text: Str) -> Size {
  for (at, char) in unicode.char_indices(text) {
    if is_letter_or_digit(char) { return at }
  }

  text.size
}

fn is_letter_or_digit(char: Char) -> Bool {
  if Int(char) < 128 { return char is 'a'..='z' | 'A'..='Z' | '0'..='9' }
  unicode.is_letter(char) or unicode.is_digit(char)
}
