// A list of words and the articles that they take, compiled into a state table.

import ./trie { Trie, lowered, root }
import ./words

pub type Article = a | an

// An entry that could never match, or that's listed for both articles.
pub type InvalidException = not_a_word(Text) | conflict(Text)

pub InvalidException is Shown {
  fn text(self) -> Text {
    match self {
      :not_a_word(entry) => "the exception \"{entry}\" isn't one word, or the start of one and a *"
      :conflict(entry) => "the exception \"{entry}\" is listed for both a and an"
    }
  }
}

type Entry { key: Text, is_prefix: Bool, article: Article }

fn Entry.new(typed: Str, article: Article) -> Entry {
  claim result.article == article and result.is_prefix == typed.ends_with("*")
  claim result.key == words.key(typed.trim_suffix("*"))

  stem = typed.trim_suffix("*")
  Entry { key: words.key(stem), is_prefix: stem.size < typed.size, article }
}

// Whether this entry applies to a word with this key.
spec fn Entry.matches(self, key: [u8]) -> Bool {
  size = @key.size
  size <= key.size
    and lowered(key[..size]) == lowered(@key)
    and (@is_prefix or size == key.size or key[size] is '-' | '\'')
}

spec fn Entry.rank(self) -> Int { rank_of(@key.size, @is_prefix) }

// The longest match wins, and a whole word beats a prefix of the same length.
spec fn rank_of(size: Int, is_prefix: Bool) -> Int {
  2 * size + if is_prefix { 0 } else { 1 }
}

// The least rank that beats a prefix of this size, and the least that beats a whole word too.
spec fn rank_above_prefix(size: Int) -> Int { rank_of(size, is_prefix: true) + 1 }

spec fn rank_above_word(size: Int) -> Int { rank_of(size, is_prefix: false) + 1 }

// Whether `found` is the article of the best match whose rank is under a limit, or none if there's
// no such match.
spec fn is_best_match(found: Article?, entries: [Entry], key: [u8], limit: Int) -> Bool {
  if found is some(article) {
    any best in entries {
      best.matches(key)
        and best.rank() < limit
        and best.article == article
        and every other in entries {
          not (other.matches(key) and best.rank() < other.rank() < limit)
        }
    }
  } else {
    every entry in entries { not (entry.matches(key) and entry.rank() < limit) }
  }
}

// What's listed for the bytes that lead to a state, as a whole word and as the start of one.
type State { word: Article? = none, prefix: Article? = none }

// Whether `found` is what the entries list for exactly this path.
spec fn is_listed(found: Article?, entries: [Entry], path: [u8], is_prefix: Bool) -> Bool {
  (every entry in entries {
    if entry.is_at(path, is_prefix) { found == entry.article }
  }) and (found is none or any entry in entries { entry.is_at(path, is_prefix) })
}

spec fn Entry.is_at(self, path: [u8], is_prefix: Bool) -> Bool {
  lowered(@key) == path and @is_prefix == is_prefix
}

spec fn Entry.contradicts(self, other: Entry) -> Bool {
  other.is_at(lowered(@key), @is_prefix) and other.article != @article
}

pub type Exceptions {
  trie: Trie,
  states: List<State> = [State {}],
  entries: ProofOnly<List<Entry>> = proof_only([]),
}
  claim @states.size == @trie.paths.size
  claim every entry in @entries {
    entry.key.size > 0 and any path in @trie.paths { path == lowered(entry.key) }
  }
  claim every at, state in @states {
    is_listed(state.word, @entries, @trie.paths[at], false)
      and is_listed(state.prefix, @entries, @trie.paths[at], true)
  }

pub fn Exceptions.empty() -> Exceptions {
  claim result.entries.size == 0

  Exceptions { trie: Trie.new([]) }
}

// Takes the words that follow "a", and those that follow "an". Case is ignored. "herb" matches that
// word, also before a hyphen or an apostrophe, and "herb*" matches all that begin with it. The
// longest match wins, and a whole word beats a prefix of the same length.
pub fn Exceptions.new(a: [Str] = [], an: [Str] = []) -> Exceptions fails InvalidException {
  spec listed = a.map(typed => Entry.new(typed, :a)) + an.map(typed => Entry.new(typed, :an))

  // The list has each of the author's entries, and no others.
  claim if succeeds { result.entries == listed }

  // A sound list is never refused.
  claim if fails {
    any entry in listed {
      not words.is_word(entry.key) or any other in listed { entry.contradicts(other) }
    }
  }

  entries = a.map(typed => Entry.new(typed, :a)) + an.map(typed => Entry.new(typed, :an))
  var alphabet = List<u8>()
  for at, entry in entries {
    invariant every done in 0..at, byte in entries[done].key.bytes { alphabet.has(byte) }

    alphabet.extend(entry.key)
  }

  var list = Exceptions { trie: Trie.new(alphabet) }
  for at, entry in entries {
    invariant list.entries == entries[..at]
    invariant every byte in alphabet { list.trie.accepts(byte) }

    typed = if at < a.size { a[at] } else { an[at - a.size] }
    if not words.is_word(entry.key) { fail InvalidException.not_a_word(typed) }
    if not list.add(entry) { fail InvalidException.conflict(typed) }
  }

  list
}

// Returns the article that's listed for a word.
pub fn Exceptions.find(self, word: Str) -> Article? {
  spec key = if word.bytes.is_ascii() { word.bytes } else { words.key(word).bytes }

  // If any entry matches, the best one is found. No match is longer than the key, so this limit
  // leaves none out.
  claim is_best_match(result, @entries, key, rank_above_word(key.size))

  if @states.size == 1 { return none }
  if word.bytes.is_ascii() { @walk(word) } else { @walk(words.key(word)) }
}

fn Exceptions.walk(self, key: [u8]) -> Article? {
  claim is_best_match(result, @entries, key, rank_above_word(key.size))

  var state: u32 = root, longest: Article? = none
  for at, byte in key {
    invariant state < @states.size and @trie.paths[state] == lowered(key[..at])
    invariant is_best_match(longest, @entries, key, rank_above_prefix(at))

    if byte is '-' | '\'' { longest = @states[state].word else longest }
    prove is_best_match(longest, @entries, key, rank_above_word(at))
    state = @trie.step(state, byte)
    if state == root { return longest }
    longest = @states[state].prefix else longest
  }

  @states[state].word else longest
}

// Returns false if the entry is already listed with the other article.
fn Exceptions.add(edit self, entry: Entry) -> Bool {
  proved require entry.key.size > 0 and every byte in entry.key.bytes { @trie.accepts(byte) }
  claim if result { @entries == old @entries + [entry] }
  claim result or any other in old @entries { entry.contradicts(other) }
  claim every byte: u8 { @trie.accepts(byte) == (old @trie).accepts(byte) }

  state = @trie.insert(entry.key)
  @states.grow_to(@trie.size(), State {})
  edit listed = if entry.is_prefix { @states[state].prefix } else { @states[state].word }
  if listed is some(other) and other != entry.article { return false }
  listed = entry.article
  @entries = proof_only(@entries + [entry])
  true
}
