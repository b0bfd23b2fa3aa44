// A list of words and the articles that they take, compiled into a state table so that a lookup
// takes one step for each byte, however long the list is.

import ./words

pub type Article = a | an

// An entry that could never match, or that's listed for both articles.
pub type InvalidException = not_a_word(Text) | conflict(Text)

pub InvalidException is Shown {
  fn text(self) -> Text {
    match self {
      :not_a_word(entry) => "the exception \"{entry}\" isn't one word, or the start of one and a *"
      :conflict(entry) => "the exception \"{entry}\" is listed for both a and an"
    }
  }
}

// What's listed for the bytes that lead to a state, as a whole word and as the start of one.
type State { word: Article? = none, prefix: Article? = none }

// No step leads back to the first state, so in `steps` it means that there's no way on.
const root = 0

pub type Exceptions {
  // Only the bytes that some entry has get a column of their own, and the rest share column 0. A
  // capital has the column of its small letter.
  columns: [u8; 256] = [0; 256],
  width: Size = 1,
  steps: List<u32> = [root],  // A row for each state.
  states: List<State> = [State {}],
}

pub fn Exceptions.empty() -> Exceptions { Exceptions {} }

// Takes the words that follow "a", and those that follow "an". Case is ignored. "herb" matches that
// word, also before a hyphen or an apostrophe, and "herb*" matches all that begin with it. The
// longest match wins, and a whole word beats a prefix of the same length.
pub fn Exceptions.new(a: [Str] = [], an: [Str] = []) -> Exceptions fails InvalidException {
  var list = Exceptions {}
  for entry in a { list.add_columns(entry) }
  for entry in an { list.add_columns(entry) }
  list.steps.grow_to(list.width, root)
  for entry in a { list.add(entry, :a) }
  for entry in an { list.add(entry, :an) }
  list
}

// Returns the article that's listed for a word.
pub fn Exceptions.find(self, word: Str) -> Article? {
  if @states.size == 1 { return none }
  if word.bytes.is_ascii() { @walk(word) } else { @walk(words.key(word)) }
}

fn Exceptions.walk(self, key: [u8]) -> Article? {
  var state = root, longest: Article? = none
  for byte in key {
    if byte is '-' | '\'' { longest = @states[state].word else longest }
    state = @steps[state * @width + @columns[byte]]
    if state == root { return longest }
    longest = @states[state].prefix else longest
  }

  @states[state].word else longest
}

fn Exceptions.add_columns(edit self, entry: Str) {
  for byte in words.key(entry.trim_suffix("*")).bytes {
    if @columns[byte] != 0 { continue }
    @columns[byte] = u8(@width)
    @columns[byte.upper_ascii()] = u8(@width)
    @width += 1
  }
}

fn Exceptions.add(edit self, entry: Str, article: Article) {
  stem = entry.trim_suffix("*")
  key = words.key(stem)
  if not words.is_word(key) { fail InvalidException.not_a_word(entry) }

  var state = root
  for byte in key.bytes {
    cell = state * @width + @columns[byte]
    if @steps[cell] == root {
      @steps[cell] = u32(@states.size)
      @states.push(State {})
      @steps.grow_by(@width, root)
    }

    state = @steps[cell]
  }

  edit listed = if stem.size < entry.size { @states[state].prefix } else { @states[state].word }
  if listed is some(other) and other != article { fail InvalidException.conflict(entry) }
  listed = article
}
