// Chooses between "a" and "an". That depends on a word's first sound, which its spelling only hints
// at, so the author's exceptions come first.

import unicode
import ./exceptions { Article, Exceptions }
import ./words

// The built-in list is a field because a proof can't tell that a constant of its type has a value.
pub type English { pub readonly authors: Exceptions, irregular: Exceptions }

pub fn English.new(take authors: Exceptions) -> English { English { authors, irregular } }

pub fn English.article_for(self, word: Str) -> Article {
  claim if @authors.find(word) is some(listed) { result == listed }

  @authors.find(word) else @usual_article(word)
}

// Words whose first letter is misleading, and then the words that those entries would get wrong.
const takes_a = """
  eu* ewe* once one oneness ones oneself onesie* onetime ouija
  ubi* ufo* uga* uke* ukr* uku* uly* unani* unary uni* unidim* unidir* unimod*
  ura* ure* uri* uro* uru* usa* use* usi* usu* uta* ute* uti* uto* uvu*
  ui uk url us usb uss ussr uv
  """

const takes_an = """
  heir* honest* honor* honour* hors hour* nth xbox xmas yc* yg* yp* yt* yv*
  euler* unid* unig* unill* unim* unin* unir* uniss*
  """

const irregular = irregular_words()

// This runs during the build, so its panic can't stop a story.
fn irregular_words() -> Exceptions {
  Exceptions.new(takes_a.words().list(), takes_an.words().list()) catch e { panic("{e}") }
}

const digits = ascii_set("0123456789")
const vowels = ascii_set("aeiouAEIOU")
const capital_consonants = ascii_set("BCDFGHJKLMNPQRSTVWXZ")

// The letters whose names begin with a vowel, as "eff" does.
const vowel_names = ascii_set("aefhilmnorsxAEFHILMNORSX")

fn English.usual_article(self, word: Str) -> Article {
  if @irregular.find(word) is some(article) { return article }
  if word.bytes.is_ascii() { by_spelling(word) } else { by_spelling(words.as_seen(word)) }
}

fn by_spelling(word: Str) -> Article {
  first = word.get(0) else return :a
  has_vowel_sound = if first >= 128 {
    is_accented_vowel(word.first_chars(1))
  } else if first.is_digit() {
    is_vowel_number(word[..word.bytes.skip(0, digits)])
  } else if is_spelled_out(word) {
    vowel_names.has(first)
  } else {
    vowels.has(first)
  }

  if has_vowel_sound { :an } else { :a }
}

fn is_accented_vowel(letter: Str) -> Bool {
  (unicode.nfd(letter).get(0) is some(base) and vowels.has(base)) or "æÆœŒøØı".contains(letter)
}

// Eight, eighty, eleven thousand, eighteen hundred and so on.
fn is_vowel_number(number: Str) -> Bool {
  is_read_as_pair = number.size % 3 == 2 or number.size == 4
  number.starts_with("8")
    or (is_read_as_pair and (number.starts_with("11") or number.starts_with("18")))
}

// Whether a word begins with the name of a letter, as x-ray, M16 and FBI do. Capitals aren't
// enough, since stories shout: SWORD begins as an English word can, so it's read as one.
fn is_spelled_out(word: Str) -> Bool {
  require word.size > 0 and word[0] < 128

  if word[1..] is "" | "'" | "'s" { return true }
  second = word[1]
  if second is '-' | '0'..='9' { return true }
  capital_consonants.has(word[0])
    and capital_consonants.has(second)
    and not can_begin_word(word[0], second)
}

table can_begin_word(first: u8, second: u8) -> Bool {
  'F' | 'J' or 'L' or 'R' => true
  'L' | 'L'               => true
  'M' | 'C' or 'N'        => true
  'R' | 'H'               => true
  'S' | 'C' or 'H' or 'K'..='N' or 'P' or 'Q' or 'T' or 'W' => true
  _   | _                 => false
}
