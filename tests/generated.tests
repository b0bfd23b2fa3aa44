// Tries the smoother on jumbles of text and codes, well formed or not.

import random
import smoother { Code, Exceptions, Options, Prose, Smoother, Style }
import ./helpers { passage }
import ./model { Token }

fn jumble(edit rng: random.Rng) -> List<Token> {
  chars = "bbeeé  \n.“".char_list()
  codes = [Code.article, :article, :list, :item, :item, :item, :end_list]
  List.filled_by(rng.below(60), _ => match rng.below(5) {
    0 => Token.code(Code.all[rng.below(Code.all.size)])
    1 | 2 => Token.code(codes[rng.below(codes.size)])
    else => Token.char(chars[rng.below(chars.size)])
  })
}

fn spelled(tokens: [Token]) -> Text {
  tokens
    .map(token => match token {
      :char(char) => "{char}"
      :code(code) => "{code}"
    })
    .join("")
}

fn with_limit(hold_limit: Size) -> Smoother {
  Smoother.new(Options {
    exceptions: Exceptions.new([model.takes_a], [model.takes_an]),
    hold_limit,
  })
}

fn styles_at(prose: Prose, at: Int) -> Set<Style> {
  Set.of(Style.all.filter(style => {
    prose.marks.last_where(mark => mark.at <= at and mark.style == style)?.edge == :begin
  }))
}

fn expect_tidy_marks(prose: Prose) {
  expect prose.marks.map(mark => mark.at).is_sorted()
  var open = List<(Style, Int)>()
  for mark in prose.marks {
    if mark.edge is :begin {
      expect open.all(((style, _)) => style != mark.style)
      open.push((mark.style, mark.at))
    } else {
      (style, start) = open.pop() else panic("a style ended without beginning")
      span = prose.text[start..mark.at]
      expect style == mark.style and not span.is_empty() and span == span.trim()
    }
  }

  expect open.is_empty()
}

// The characters of a jumble, none of which the smoother ever adds.
fn authors_chars(text: Str) -> List<Char> {
  text.replace("É", "é")
    .lower_ascii()
    .char_list()
    .filter(char => char is 'b' | 'e' | 'é' | '.' | '“')
}

test "it agrees with the model" (seed: u64) {
  var rng = random.new(seed), filter = with_limit(4096)
  for _ in 0..20 {
    tokens = jumble(edit rng)
    prose = passage(edit filter, spelled(tokens))
    expected = model.smooth(tokens)
    expect prose.text == expected.text
    for (at, styles) in expected.styles { expect styles_at(prose, at) == styles }
    expect_tidy_marks(prose)
  }

  expect filter.guesses == 0
}

test "a small holding buffer costs no words, and every guess is counted" (seed: u64) {
  var rng = random.new(seed), roomy = with_limit(4096)
  for _ in 0..20 {
    text = spelled(jumble(edit rng))
    var tight = with_limit(rng.below(16))
    prose = passage(edit tight, text)
    expect authors_chars(prose.text) == authors_chars(text)
    expect tight.guesses > 0 or prose == passage(edit roomy, text)
    expect_tidy_marks(prose)
    for blemish in ["\n\n\n", "  ", " \n", "\n ", ",,", " ,", "\n,", ",."] {
      expect not prose.text.contains(blemish)
    }

    expect not prose.text.starts_with(",") and not prose.text.trim().ends_with(",")
  }
}

test "what hasn't come out fits the holding buffer, however the text is cut" (seed: u64) {
  var rng = random.new(seed)
  text = spelled(jumble(edit rng) + jumble(edit rng))
  limit = rng.below(16)
  var whole = with_limit(limit)
  var cut = with_limit(limit)
  var expected = Prose {}
  var out = Prose {}
  var done = 0
  while done < text.size {
    fragment = text[done..].first_chars(rng.below(6))
    done += fragment.size
    cut.push(fragment, edit out)
    expect authors_chars(text[..done]).size - authors_chars(out.text).size <= cut.held() <= limit
  }

  cut.finish(edit out)
  whole.push(text, edit expected)
  whole.finish(edit expected)
  expect out == expected and cut.guesses == whole.guesses
}
