// What counts as a word. It begins with a letter or a digit, and goes on through those, accents,
// hyphens, apostrophes and invisible characters such as the soft hyphen.

import unicode

// Nearly all words are ASCII, and these let them skip the Unicode tables.
const ascii_starts = ascii_set_where(byte => byte is 'a'..='z' | 'A'..='Z' | '0'..='9')
const ascii_continues = ascii_set_where(byte => ascii_starts.has(byte) or byte is '-' | '\'')

// Returns the position of the first letter or digit, or the text's size if it has none.
pub fn start(text: Str) -> Size {
  claim result <= text.size and text.is_boundary(result)
  claim result == first_start(text)

  if text.get(0) is some(first) and ascii_starts.has(first) { return 0 }
  find_char(text, is_letter_or_digit)
}

// Given text that carries on a word, returns the position where the word ends.
pub fn end(text: Str) -> Size {
  claim result <= text.size and text.is_boundary(result)
  claim result == first_stop(text)

  ascii_end = text.bytes.skip(0, ascii_continues)
  if ascii_end == text.size or text[ascii_end] < 128 { return ascii_end }
  find_char(text, char => not continues_word(char))
}

inline fn find_char(text: Str, is_sought: pure fn(Char) -> Bool) -> Size {
  claim result <= text.size and text.is_boundary(result)
  claim result == text.size or (char_at(text, result) is some(char) and is_sought(char))
  claim every at in 0..result { not (char_at(text, at) is some(char) and is_sought(char)) }

  var at = 0
  while at < text.size {
    var rest = text[at..]
    char = rest.next_char() else never
    if is_sought(char) { return at }
    at = text.size - rest.size
  }

  text.size
}

// The character that begins at a position, if one does.
pub spec fn char_at(text: [u8], at: Int) -> Char? {
  if 0 <= at < text.size and utf8_whole(text, at) {
    Char.of(u32(utf8_point(text, at)))
  } else {
    none
  }
}

pub spec fn starts_at(text: [u8], at: Int) -> Bool {
  opaque

  char_at(text, at) is some(char) and is_letter_or_digit(char)
}

pub spec fn stops_at(text: [u8], at: Int) -> Bool {
  opaque

  char_at(text, at) is some(char) and not continues_word(char)
}

pub spec fn first_start(text: [u8]) -> Int {
  opaque

  claim 0 <= result <= text.size and (result == text.size or starts_at(text, result))
  claim every at in 0..result { not starts_at(text, at) }

  range_list(0, text.size).find_where(at => starts_at(text, at)) else text.size
}

pub spec fn first_stop(text: [u8]) -> Int {
  opaque

  claim 0 <= result <= text.size and (result == text.size or stops_at(text, result))
  claim every at in 0..result { not stops_at(text, at) }

  range_list(0, text.size).find_where(at => stops_at(text, at)) else text.size
}

pub spec fn first_word_end(text: [u8]) -> Int {
  first_start(text) + first_stop(text[first_start(text)..])
}

pub spec fn has_word(text: [u8]) -> Bool { first_start(text) < text.size }

pub fn is_word(text: Str) -> Bool {
  not text.is_empty() and start(text) == 0 and end(text) == text.size
}

// Returns the same text for all the ways of typing a word, in any case.
pub fn key(word: Str) -> Text {
  // I is the capital of both i and ı, and İ is another of i, so all four have to be alike.
  unicode.name_key(as_seen(word).replace("ı", "i")).replace("i\u{307}", "i")
}

// Returns a word without its invisible characters, and with plain hyphens and apostrophes.
pub fn as_seen(word: Str) -> Text {
  var plain = ""
  for char in word.chars {
    if unicode.is_default_ignorable(char) { continue }
    plain.push_char(plain_form(char))
  }

  plain
}

fn plain_form(char: Char) -> Char {
  match char {
    '’' => '\''
    '\u{2010}' | '\u{2011}' => '-'  // A typesetter's hyphen, and one that doesn't break.
    else => char
  }
}

fn continues_word(char: Char) -> Bool {
  if Int(char) < 128 { return ascii_continues.has(u8(Int(char))) }
  if plain_form(char) is '-' | '\'' or is_letter_or_digit(char) { return true }
  unicode.category(char) is :nonspacing_mark | :spacing_mark or unicode.is_default_ignorable(char)
}

fn is_letter_or_digit(char: Char) -> Bool {
  if Int(char) < 128 { return ascii_starts.has(u8(Int(char))) }
  if unicode.is_letter(char) { return not unicode.is_default_ignorable(char) }
  unicode.category(char) is :decimal_number | :letter_number | :other_number
}
