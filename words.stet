// What counts as a word. It begins with a letter or a digit, and goes on through those, accents,
// hyphens, apostrophes and invisible characters such as the soft hyphen.

import unicode

// Nearly all words are ASCII, and these let them skip the Unicode tables.
const ascii_starts = ascii_set_where(byte => byte is 'a'..='z' | 'A'..='Z' | '0'..='9')
const ascii_continues = ascii_set_where(byte => ascii_starts.has(byte) or byte is '-' | '\'')

// Returns the position of the first letter or digit, or the text's size if it has none.
pub fn start(text: Str) -> Size {
  if text.get(0) is some(first) and ascii_starts.has(first) { return 0 }
  for (at, char) in unicode.char_indices(text) {
    if is_letter_or_digit(char) { return at }
  }

  text.size
}

// Given text that carries on a word, returns the position where the word ends.
pub fn end(text: Str) -> Size {
  ascii_end = text.bytes.skip(0, ascii_continues)
  if ascii_end == text.size or text[ascii_end] < 128 { return ascii_end }
  for (at, char) in unicode.char_indices(text) {
    if not continues_word(char) { return at }
  }

  text.size
}

pub fn is_word(text: Str) -> Bool {
  not text.is_empty() and start(text) == 0 and end(text) == text.size
}

// Returns the same text for all the ways of typing a word, in any case.
pub fn key(word: Str) -> Text {
  var plain = ""
  for char in word.chars {
    if unicode.is_default_ignorable(char) { continue }
    plain.push_char(if char == '’' { '\'' } else { char })
  }

  unicode.name_key(plain)
}

fn continues_word(char: Char) -> Bool {
  if Int(char) < 128 { return ascii_continues.has(u8(Int(char))) }
  if char == '’' or is_letter_or_digit(char) { return true }
  unicode.category(char) is :nonspacing_mark | :spacing_mark or unicode.is_default_ignorable(char)
}

fn is_letter_or_digit(char: Char) -> Bool {
  if Int(char) < 128 { return ascii_starts.has(u8(Int(char))) }
  unicode.is_letter(char)
    or unicode.category(char) is :decimal_number | :letter_number | :other_number
}
