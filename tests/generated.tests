// Tries the smoother on jumbles of text and codes, well formed or not.

import random
import smoother { Code, Exceptions, Options, Prose, Smoother, Style }
import ./clause_model
import ./helpers { Smoothed, passage }
import ./model { Token }

// The smoother never adds any of these.
const visible_chars: Text =
  model.alphanumerics + model.joiners + model.closing_marks + model.opening_marks

// This has no clause, so all of its words are kept.
fn jumble(edit rng: random.Rng) -> List<Token> {
  rare_codes = Code.all.filter(code => code is not :clause)
  chars = "{visible_chars}{model.blanks}bbbbeeeex   \n".char_list()
  codes = [Code.article, :article, :list, :item, :item, :item, :end_list]
  List.filled_by(rng.below(60), _ => match rng.below(5) {
    0 => Token.code(rare_codes[rng.below(rare_codes.size)])
    1 | 2 => Token.code(codes[rng.below(codes.size)])
    else => Token.char(chars[rng.below(chars.size)])
  })
}

fn jumble_with_clauses(edit rng: random.Rng) -> List<Token> {
  codes = [Code.clause, :clause, :end_clause, :if_none, :if_one, :if_many, :if_any, :if_any, :list]
  var tokens = jumble(edit rng)
  for _ in 0..rng.below(30) {
    tokens.insert(rng.below(tokens.size + 1), :code(codes[rng.below(codes.size)]))
  }

  tokens
}

// The other jumbles have no commas, and few lists of three items.
fn jumble_with_commas(edit rng: random.Rng) -> List<Token> {
  (comma, item) = (Token.char(','), Token.code(:item))
  scraps: List<List<Token>> = [[comma], [comma, :char(' ')], [item, :char('x')]]
  var tokens = [Token.code(:list)]
    + if rng.below(3) == 0 { jumble_with_clauses(edit rng) } else { jumble(edit rng) }
  for _ in 0..rng.below(12) {
    at = rng.below(tokens.size + 1)
    tokens = tokens[..at] + scraps[rng.below(scraps.size)] + tokens[at..]
  }

  tokens
}

// This has little text, so that many of its lists, items and clauses print nothing.
fn jumble_with_leftovers(edit rng: random.Rng) -> List<Token> {
  scraps: List<List<Code>> = [
    [:list],
    [:item],
    [:end_list],
    [:list, :end_list],
    [:item, :article],
    [:article],
    [:article],
    [:clause, :list],
    [:end_list, :end_clause],
    [:sentence],
    [:line],
    [:paragraph],
    [:italic],
    [:end_italic],
  ]
  chars = "{model.closing_marks}{model.opening_marks},,bbee   \n\n\n".char_list()
  var tokens = List<Token>()
  for _ in 0..rng.below(30) {
    if rng.below(3) == 0 {
      tokens.push(:char(chars[rng.below(chars.size)]))
    } else {
      tokens += scraps[rng.below(scraps.size)].map(code => Token.code(code))
    }
  }

  tokens
}

fn spelled(tokens: [Token]) -> Text {
  tokens
    .map(token => match token {
      :char(char) => "{char}"
      :code(code) => "{code}"
    })
    .join("")
}

fn with_options(hold_limit: Size, serial_comma: Bool) -> Smoother {
  Smoother.new(Options {
    exceptions: Exceptions.new([model.takes_a], [model.takes_an]),
    serial_comma,
    hold_limit,
  })
}

fn styles_at(prose: Prose, at: Int) -> Set<Style> {
  Set.of(Style.all.filter(style => {
    prose.marks.last_where(mark => mark.at <= at and mark.style == style)?.edge == :begin
  }))
}

fn expect_tidy_marks(prose: Prose) {
  expect prose.marks.map(mark => mark.at).is_sorted()
  var open = List<(Style, Int)>()
  for mark in prose.marks {
    if mark.edge is :begin {
      expect open.all(((style, _)) => style != mark.style)
      open.push((mark.style, mark.at))
    } else {
      (style, start) = open.pop() else panic("a style ended without beginning")
      span = prose.text[start..mark.at]
      expect style == mark.style and not span.is_empty() and span == span.trim()
    }
  }

  expect open.is_empty()
}

fn authors_chars(text: Str) -> List<Char> {
  text.replace("É", "é").lower_ascii().char_list().filter(char => visible_chars.contains("{char}"))
}

// One smoother reads all the passages, so whatever one leaves behind would show in the next.
fn expect_as_modeled(passages: [List<Token>], serial_comma: Bool) {
  var filter = with_options(4096, serial_comma)
  for tokens in passages {
    prose = passage(edit filter, spelled(tokens)).prose
    expected = model.smooth(clause_model.kept(tokens), serial_comma)
    expect prose.text == expected.text
    for at, styles in expected.styles { expect styles_at(prose, at) == styles }
    expect_tidy_marks(prose)
  }

  expect filter.guesses == 0
}

test "the smoother agrees with the model, with and without clauses" (
  seed: u64,
  serial_comma: Bool,
) {
  var rng = random.new(seed)
  plain = List.filled_by(20, _ => jumble(edit rng))
  expect_as_modeled(plain + List.filled_by(20, _ => jumble_with_clauses(edit rng)), serial_comma)
}

test "the smoother agrees with the model on typed commas" (seed: u64, serial_comma: Bool) {
  var rng = random.new(seed)
  expect_as_modeled(List.filled_by(10, _ => jumble_with_commas(edit rng)), serial_comma)
}

test "the smoother agrees with the model around what prints nothing" (
  seed: u64,
  serial_comma: Bool,
) {
  var rng = random.new(seed)
  expect_as_modeled(List.filled_by(30, _ => jumble_with_leftovers(edit rng)), serial_comma)
}

// A colon is read just like a comma, except that it never brings semicolons, and gets a separator
// after it at an item's end.
test "at any limit, typed commas stay commas, and change nothing but separators" (seed: u64) {
  var rng = random.new(seed)
  for _ in 0..40 {
    tokens = jumble_with_commas(edit rng)
    limit = rng.below(24)
    var filter = with_options(limit, true), out = Prose {}
    var twin = with_options(limit, true), with_colons = Prose {}, is_held_alike = true
    for token in tokens {
      filter.push(spelled([token]), edit out)
      twin.push(spelled([token]).replace(",", ":"), edit with_colons)
      if filter.held() != twin.held() or filter.guesses != twin.guesses { is_held_alike = false }
    }

    filter.finish(edit out)
    twin.finish(edit with_colons)
    var whole = with_options(limit, true)
    expect passage(edit whole, spelled(tokens)) == Smoothed { prose: out, guesses: filter.guesses }
    if [":,", ": and", ": or"].any(ending => with_colons.text.contains(ending)) { continue }
    expect is_held_alike
    expect out.text.replace(";", ",") == with_colons.text.replace(":", ",")
    expect out.marks == with_colons.marks
    for at, byte in with_colons.text.bytes { expect byte != ':' or out.text[at] == ',' }
  }
}

// No jumble has a q, so one before each typed comma tells it from those that are added.
test "at any limit, typed commas all come out, and no mark is added after one" (
  seed: u64,
  serial_comma: Bool,
) {
  var rng = random.new(seed)
  for _ in 0..20 {
    tokens = jumble_with_commas(edit rng)
    text = spelled(clause_model.kept(tokens)).replace(",", "q,")
    var filter = with_options(rng.below(24), serial_comma)
    prose = passage(edit filter, text).prose.text.lower_ascii()
    expect prose.count("q,") == text.count("q,")
    expect not prose.contains("q,,") and not prose.contains("q,;")
  }
}

test "a small holding buffer costs no words, and every guess is counted" (
  seed: u64,
  serial_comma: Bool,
) {
  var rng = random.new(seed), roomy = with_options(4096, serial_comma)
  for _ in 0..20 {
    text = spelled(jumble(edit rng))
    var tight = with_options(rng.below(16), serial_comma)
    prose = passage(edit tight, text).prose
    expect authors_chars(prose.text) == authors_chars(text)
    expect tight.guesses > 0 or prose == passage(edit roomy, text).prose
    expect_tidy_marks(prose)
    for blemish in ["\n\n\n", "  ", " \n", "\n ", ",,", " ,", "\n,", ",."] {
      expect not prose.text.contains(blemish)
    }

    expect not prose.text.starts_with(",") and not prose.text.trim().ends_with(",")
  }
}

test "what hasn't come out fits the holding buffer, however the text is cut" (
  seed: u64,
  serial_comma: Bool,
) {
  var rng = random.new(seed)
  text = spelled(jumble(edit rng) + jumble(edit rng))
  limit = rng.below(16)
  var whole = with_options(limit, serial_comma)
  var cut = with_options(limit, serial_comma)
  var expected = Prose {}
  var out = Prose {}
  var done = 0
  while done < text.size {
    fragment = text[done..].first_chars(rng.below(6))
    done += fragment.size
    cut.push(fragment, edit out)
    expect authors_chars(text[..done]).size - authors_chars(out.text).size <= cut.held() <= limit
  }

  cut.finish(edit out)
  whole.push(text, edit expected)
  whole.finish(edit expected)
  expect out == expected and cut.guesses == whole.guesses
}

test "however it's cut, a clause fits the limit, and is either right or one guess" (seed: u64) {
  var rng = random.new(seed)
  for _ in 0..10 {
    tokens = jumble_with_clauses(edit rng)
    limit = rng.below(24)
    var cut = with_options(limit, true), out = Prose {}
    for fragment in tokens.chunks(1 + rng.below(4)) {
      cut.push(spelled(fragment), edit out)
      expect cut.held() <= limit
    }

    cut.finish(edit out)
    var whole = with_options(limit, true)
    expect passage(edit whole, spelled(tokens)) == Smoothed { prose: out, guesses: cut.guesses }
    expect clause_model.kept_with_guesses(tokens, cut.guesses).any(((guesses, plain)) => {
      passage(edit whole, spelled(plain)) == Smoothed { prose: out, guesses: cut.guesses - guesses }
    })
  }
}

test "a clause's text waits just while it's in doubt, or something before it is" (seed: u64) {
  var rng = random.new(seed), filter = with_options(4096, true), out = Prose {}
  tokens = jumble_with_clauses(edit rng)
  for at, token in tokens {
    filter.push(spelled([token]), edit out)
    (sure, waiting) = clause_model.sure_and_waiting(tokens[..at + 1]) else continue
    var plain = with_options(4096, true), expected = Prose {}
    plain.push(spelled(sure), edit expected)
    expect out == expected
    expect filter.held() == plain.held() + spelled(waiting).size
  }
}

// The model only knows a few characters, so this draws from all of Unicode.
test "any characters come out in order, however they're cut" (seed: u64, chars: List<Char>) {
  var rng = random.new(seed), tokens = jumble(edit rng)
  for char in chars {
    token = Code.all.first_where(code => "{code}" == "{char}").map(code => Token.code(code))
    tokens.insert(rng.below(tokens.size + 1), token else :char(char))
  }

  var tight = with_options(rng.below(16), true), roomy = with_options(Size.largest(), true)
  text = spelled(tokens)
  plain = text.replace("{Code.clause}", "")
  expect authors_chars(passage(edit tight, plain).prose.text) == authors_chars(text)
  kept = spelled(clause_model.kept(tokens))
  expect authors_chars(passage(edit roomy, text).prose.text) == authors_chars(kept)
  _ = passage(edit tight, text)
}
