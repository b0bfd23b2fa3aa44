// A slow, plain smoother that sees the whole passage, and so can look ahead where the real one has
// to hold text back. It shares no code with the real one, and knows only commas and the
// characters below.

import smoother { Code, Style }

pub type Token = char(Char) | code(Code)

pub const alphanumerics = "bexé38"
pub const joiners = "-'’"
pub const closing_marks = ".?”’}"
pub const opening_marks = "“("
pub const blanks = " \t\r\n"

fn is_one_of(token: Token, chars: Str) -> Bool { token is :char(char) and chars.contains("{char}") }

// The model's exceptions.
pub const takes_a = "eb"
pub const takes_an = "be*"

// `styles` gives the styles at each byte of the text.
pub data Expected { text: Text = "", styles: List<Set<Style>> = [] }

fn Expected.add(edit self, text: Str, spans: [Span]) {
  @text.add(text)
  @styles.grow_to(@text.size, Set.of(spans.map(span => span.style)))
}

pub fn smooth(tokens: [Token], serial_comma: Bool) -> Expected {
  lists = lists_in(tokens)
  printed = List.filled_by(tokens.size, at => at).filter(at => is_printed(tokens, lists, at))
  separators = separators_in(tokens, lists, printed, serial_comma)
  var out = Expected {}, previous: Int? = none
  for at in printed {
    spans = spans_after(tokens[..at])
    if previous is some(before) {
      needs_space = separators.has(at) or tokens[before] is :code(:article)
      unbroken = shared_start(spans_after(tokens[..before]), spans)
      out.add(separators.get(at) else "", unbroken)
      out.add(gap_between(tokens, lists, before, at, needs_space), unbroken)
    }

    text = if tokens[at] is :char(char) {
      "{char}"
    } else {
      article(tokens, printed, separators, at)
    }

    out.add(if begins_sentence(tokens, printed, at) { capitalized(text) } else { text }, spans)
    previous = at
  }

  if previous is some(last) {
    out.add(gap_between(tokens, lists, last, tokens.size, false), [])
  }

  out
}

pub fn is_visible(token: Token) -> Bool { token is :char(_) and not is_one_of(token, blanks) }

fn begins_word(token: Token) -> Bool { is_one_of(token, alphanumerics) }

fn is_closing(token: Token) -> Bool { is_one_of(token, closing_marks + ",") }

fn is_line_break(token: Token) -> Bool { token is :char('\n') | :code(:line | :paragraph) }

// The bounds are the positions of a list's start, its item codes and its end.
data ListSpan { word: Text, bounds: List<Int> }

fn lists_in(tokens: [Token]) -> List<ListSpan> {
  var open = List<ListSpan>(), closed = List<ListSpan>()
  for at, token in tokens {
    if token is :code(:list) { open.push(ListSpan { word: "and", bounds: [at] }) }
    if token is :code(:choice) { open.push(ListSpan { word: "or", bounds: [at] }) }
    if token is :code(:item | :end_list) and open.size > 0 { open[open.size - 1].bounds.push(at) }
    if token is :code(:end_list) and open.pop() is some(list) { closed.push(list) }
  }

  for edit list in open { list.bounds.push(tokens.size) }
  closed + open
}

fn has_list_end(lists: [ListSpan], from: Int, to: Int) -> Bool {
  lists.any(list => from < list.bounds[list.bounds.size - 1] < to)
}

// Whether a position is in an empty item that no item with text follows. An article is only printed
// with some text of its item.
fn is_in_trailing_item(tokens: [Token], lists: [ListSpan], at: Int) -> Bool {
  lists.any(list => {
    start = list.bounds.last_where(bound => bound < at) else return false
    end = list.bounds[list.bounds.size - 1]
    at < end and not tokens[start..end].any(is_visible)
  })
}

fn is_printed(tokens: [Token], lists: [ListSpan], at: Int) -> Bool {
  if tokens[at] is not :code(:article) { return is_visible(tokens[at]) }
  for next in at + 1..tokens.size {
    if is_visible(tokens[next]) {
      is_on_new_line = tokens[at..next].any(is_line_break)
      return not (has_list_end(lists, at, next) and (is_closing(tokens[next]) or is_on_new_line))
    }

    ends_its_item = lists.any(list => list.bounds[0] < at and list.bounds.has(next))
    if ends_its_item or tokens[next] is :code(:article) { return false }
  }

  false
}

fn separators_in(
  tokens: [Token],
  lists: [ListSpan],
  printed: [Int],
  serial_comma: Bool,
) -> Map<Int, Text> {
  var separators = Map<Int, Text>()
  for list in lists {
    var starts = List<Int>()
    for item in 1..list.bounds.size {
      first = printed.first_where(at => list.bounds[item - 1] < at < list.bounds[item])
      if first is some(at) { starts.push(at) }
    }

    for item in 1..starts.size { separators[starts[item]] = "," }
    if starts.size > 1 { separators[starts[starts.size - 1]] = " {list.word}" }
    if starts.size > 2 and serial_comma { separators[starts[starts.size - 1]] = ", {list.word}" }

    // Only a list's latest item is held, so a comma can't reach back past the start of its own.
    comma = printed.first_where(at => is_own_comma(tokens, lists, printed, list, at)) else continue
    if starts.size < 3 { continue }
    for item in 1..starts.size - 1 {
      if comma < starts[item + 1] { separators[starts[item]] = ";" }
    }

    separators[starts[starts.size - 1]] = "; {list.word}"
  }

  // A typed comma is the only mark after its item.
  for start, separator in copy separators {
    if printed.last_where(at => at < start) is some(last) and tokens[last] is :char(',') {
      separators[start] = separator.trim_prefix(",").trim_prefix(";")
    }
  }

  separators
}

fn is_own_comma(
  tokens: [Token],
  lists: [ListSpan],
  printed: [Int],
  list: ListSpan,
  at: Int,
) -> Bool {
  if tokens[at] is not :char(',') { return false }
  around = lists.filter(other => other.bounds[0] < at < other.bounds[other.bounds.size - 1])
  next = printed.first_where(later => later > at) else return false
  around.max_by(other => other.bounds[0]) == list
    and not list.bounds.any(bound => at < bound < next)
    and gap_between(tokens, lists, at, next, false) != ""
}

fn gap_between(
  tokens: [Token],
  lists: [ListSpan],
  before: Int,
  after: Int,
  needs_space: Bool,
) -> Text {
  is_before_mark = after < tokens.size and is_closing(tokens[after])
  positions = List
    .filled_by(after - before - 1, at => before + 1 + at)
    .filter(at => not (is_before_mark and is_in_trailing_item(tokens, lists, at)))
  between = positions.map(at => tokens[at])
  newlines = between.count(token => token is :char('\n'))
  if newlines > 1 or between.has(:code(:paragraph)) { return "\n\n" }
  if newlines == 1 or between.has(:code(:line)) { return "\n" }
  if needs_space { return " " }
  space = positions.last_where(at => is_one_of(tokens[at], blanks) or is_stray_item(tokens, at))
    else return ""
  if has_list_end(lists, space, after) and (after == tokens.size or is_before_mark) {
    ""
  } else {
    " "
  }
}

fn article(tokens: [Token], printed: [Int], separators: Map<Int, Text>, at: Int) -> Text {
  var word = ""
  for next in at + 1..tokens.size {
    token = tokens[next]
    if separators.has(next) { break }
    is_in_word = begins_word(token) or (is_one_of(token, joiners) and not word.is_empty())
    if token is :char(char) and is_in_word {
      word.add(
        if begins_sentence(tokens, printed, next) { capitalized("{char}") } else { "{char}" }
      )
    } else if word.is_empty() {
      if token is :code(:article) and printed.has(next) { return "an" }
    } else if token is :char(_) | :code(:line | :paragraph)
        or printed.has(next)
        or is_stray_item(tokens, next) {
      break
    }
  }

  if needs_an(word.replace("’", "'")) { "an" } else { "a" }
}

fn needs_an(word: Str) -> Bool {
  small = word.replace("É", "é").lower_ascii()
  if small == "eb" or small.starts_with("eb-") or small.starts_with("eb'") { return false }
  if small is "x" | "x'" or word.starts_with("XB") or word.starts_with("XX") { return true }
  ["be", "e", "é", "8", "x-", "x3", "x8"].any(start => small.starts_with(start))
}

fn is_stray_item(tokens: [Token], at: Int) -> Bool {
  tokens[at] is :code(:item) and not lists_in(tokens).any(list => list.bounds.has(at))
}

fn begins_sentence(tokens: [Token], printed: [Int], at: Int) -> Bool {
  for before in reverse 0..at {
    token = tokens[before]
    if token is :code(:sentence) and not is_in_trailing_item(tokens, lists_in(tokens), before) {
      return true
    }

    if begins_word(token) or (token is :code(:article) and printed.has(before)) { return false }
  }

  false
}

fn capitalized(text: Str) -> Text {
  if text == "é" {
    "É"
  } else {
    text.first_chars(1).upper_ascii() + text[text.first_chars(1).size..]
  }
}

// A style, and the position of the code that turned it on.
data Span { style: Style, since: Int }

// Returns the styles that are still on, oldest first.
fn spans_after(tokens: [Token]) -> List<Span> {
  var spans = List<Span>()
  for style in Style.all {
    var starts = List<Int>()
    for at, token in tokens {
      :code(code) = token else continue
      if code.name == style.name { starts.push(at) }
      if code.name.strip_prefix("end_") == style.name { starts.pop() }
    }

    if starts.first() is some(since) { spans.push(Span { style, since }) }
  }

  spans.sorted_by(span => span.since)
}

// A span covers what's between two characters unless it ends there, or an older one does.
fn shared_start(before: [Span], after: [Span]) -> List<Span> {
  var size = 0
  while size < before.size and after.get(size) == before[size] { size += 1 }
  copy before[..size]
}
