// An article goes by the word that a reader sees, however it was typed.

import random
import smoother { Exceptions, Options, Smoother }
import unicode
import ./helpers { finish, say }

// Between them, these reach each of the built-in rules.
const starts: List<Text> = ["x", "U", "F", "b", "e", "é", "1", "11", "8", "hour", "one"]
const endings: List<Text> = ["-", "'", "s", "B", "L", "8", "0", "e", "é"]

fn drawn_word(edit rng: random.Rng) -> Text {
  rest = List.filled_by(rng.below(4), _ => endings[rng.below(endings.size)])
  starts[rng.below(starts.size)] + rest.join("")
}

fn invisible_char(edit rng: random.Rng) -> Char {
  bounds = unicode.property_ranges("Default_Ignorable_Code_Point") else panic("it's a property")
  Char.of(u32(bounds[rng.below(bounds.size)])) else panic("a range is bounded by characters")
}

fn lookalike(char: Char, edit rng: random.Rng) -> Char {
  alike = ["-\u{2010}\u{2011}", "'’"].first_where(set => set.contains("{char}")) else return char
  alike.char_list()[rng.below(alike.char_count())]
}

// Returns a word that looks the same.
fn retyped(word: Str, edit rng: random.Rng) -> Text {
  var chars = word.char_list().map(char => lookalike(char, edit rng))
  for _ in 0..rng.below(3) {
    chars.insert(rng.below(chars.size + 1), invisible_char(edit rng))
  }

  chars.map(char => "{char}").join("")
}

fn takes_an(edit filter: Smoother, word: Str) -> Bool {
  (say(edit filter, "[a]{word}") + finish(edit filter)).starts_with("an ")
}

// Returns a smoother with an exception that goes against the built-in choice for a word.
fn overruling(word: Str) -> Smoother {
  var plain = Smoother.new()
  exceptions = if takes_an(edit plain, word) {
    Exceptions.new(a: [word])
  } else {
    Exceptions.new(an: [word])
  }

  Smoother.new(Options { exceptions })
}

test "words that look the same take the same article, and match the same exception" (seed: u64) {
  var rng = random.new(seed), plain = Smoother.new()
  word = drawn_word(edit rng)
  usual = takes_an(edit plain, word)
  expect takes_an(edit plain, retyped(word, edit rng)) == usual

  var overruled = overruling(retyped(word, edit rng))
  expect takes_an(edit overruled, retyped(word, edit rng)) != usual
}
