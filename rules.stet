// What finished prose has to look like, in the terms that the claims use. None of this is built.
//
// The input is cut into scraps, and the output into as many pieces. Each rule says how a piece has
// to follow from its scrap.

import unicode
import ./codes { Code, meanings }
import ./english { English }
import ./exceptions { Article }
import ./gaps { Gap }
import ./words

// Stands for a call of `finish` in the input. No text has this byte.
pub const passage_end: u8 = 255

pub type Kind = text | article | end

// A run of the author's text, an article or a passage's end, and the requests that come before it.
pub spec data Scrap {
  follows: Kind,        // The kind of the scrap before this one.
  follows_comma: Bool,  // Whether that one ends with a comma.
  depth: Int,           // How many lists are open where it begins.
  requests: List<u8>,
  kind: Kind,
  typed: List<u8>,
}

pub spec fn last_kind(scraps: [Scrap]) -> Kind { scraps.last()?.kind else :end }

pub spec fn ends_with_comma(scraps: [Scrap]) -> Bool { scraps.last()?.typed.last() == ',' }

pub spec fn depth_after(scraps: [Scrap]) -> Int {
  if scraps.last() is some(last) and last.kind is not :end {
    asked(last.depth, last.requests).depth
  } else {
    0
  }
}

pub spec fn Scrap.bytes(self) -> [u8] { @requests + @typed }

pub spec data Piece { separator: List<u8>, gap: List<u8>, shown: List<u8> }

pub spec fn Piece.bytes(self) -> [u8] { @separator + @gap + @shown }

pub spec fn is_visible(byte: u8) -> Bool { meanings[byte] is :text }

pub spec fn are_requests(bytes: [u8]) -> Bool {
  every byte in bytes { not is_visible(byte) }
}

// Visible text, which may have single spaces inside it.
pub spec fn is_run(bytes: [u8]) -> Bool {
  opaque

  bytes.size > 0 and is_visible(bytes[0]) and every at, byte in bytes {
    is_visible(byte) or (byte == ' ' and at + 1 < bytes.size and is_visible(bytes[at + 1]))
  }
}

// The author's text comes out as it was typed, apart from a capital. All that's added to it is
// articles, separators and breaks.
pub spec fn keeps_words(scrap: Scrap, piece: Piece) -> Bool {
  are_requests(scrap.requests)
    and (piece.separator == "" or is_separator(piece.separator))
    and is_gap(piece.gap)
    and match scrap.kind {
      :text => is_run(scrap.typed)
        and (piece.shown == scrap.typed or is_capitalized(scrap.typed, piece.shown))
      :article => scrap.typed == [Code.article.byte] and (is_a(piece.shown) or is_an(piece.shown))
      :end => scrap.typed == [passage_end] and piece.shown == ""
    }
}

pub spec fn is_separator(text: [u8]) -> Bool {
  is_bare_separator(text)
    or text == " and"
    or text == ", and"
    or text == "; and"
    or text == " or"
    or text == ", or"
    or text == "; or"
}

pub spec fn is_bare_separator(text: [u8]) -> Bool { text == "," or text == ";" }

pub spec fn is_conjunction(text: [u8]) -> Bool { text == " and" or text == " or" }

pub spec fn is_gap(text: [u8]) -> Bool {
  text == "" or text == " " or text == "\n" or text == "\n\n"
}

pub spec fn is_a(text: [u8]) -> Bool { text == "a" or text == "A" }

pub spec fn is_an(text: [u8]) -> Bool { text == "an" or text == "An" }

// Whether the only change is that one character has become its capital.
pub spec fn is_capitalized(typed: [u8], shown: [u8]) -> Bool {
  opaque

  any at in 0..typed.size, capital: Char { has_capital_at(typed, shown, at, capital) }
}

pub spec fn has_capital_at(typed: [u8], shown: [u8], at: Int, capital: Char) -> Bool {
  0 <= at < typed.size
    and utf8_whole(typed, at)
    and Int(capital) == unicode.title_char_spec(utf8_point(typed, at))
    and shown == typed[..at] + "{capital}".bytes + typed[at + utf8_width(typed[at])..]
}

// Whether some requests ask for a space, and if so, whether a list ends after the last that does.
pub type Space = unasked | before_list_end | firm

// What some neighboring requests come to.
pub spec data Asked {
  depth: Int,  // How many lists are open after them.
  lowest: Int,  // How many of those have been open since before them, and so have text.
  has_new_item: Bool = false,  // Whether they begin an item in one that has text.
  has_list_end: Bool = false,
  space: Space = :unasked,
  article_depth: Int? = none,  // The depth of the article that they leave waiting.
}

pub spec fn asked(depth: Int, requests: [u8]) -> Asked {
  opaque

  claim result.lowest <= result.depth
  claim depth < 0 or result.lowest >= 0
  claim result.lowest <= depth and (not result.has_new_item or result.lowest > 0)

  last = requests.last() else return Asked { depth, lowest: depth }
  asked(depth, requests[..requests.size - 1]).then(last)
}

pub spec fn Asked.then(self, request: u8) -> Asked {
  outer_article = if @article_depth == @depth { none } else { @article_depth }
  is_in_old_list = @depth == @lowest
  match meanings[request] {
    :code(:article) => Asked { ..self, article_depth: @depth }
    :code(:list | :choice) => Asked { ..self, depth: @depth + 1 }
    :code(:item) if @depth > 0 => Asked {
      ..self,
      has_new_item: @has_new_item or is_in_old_list,
      article_depth: outer_article,
    }
    :code(:end_list) if @depth > 0 => Asked {
      depth: @depth - 1,
      lowest: min(@lowest, @depth - 1),
      has_new_item: @has_new_item and not is_in_old_list,
      has_list_end: true,
      space: if @space is :unasked { :unasked } else { :before_list_end },
      article_depth: outer_article,
    }
    :space | :code(:item) => Asked { ..self, space: :firm }
    else => self
  }
}

// If the innermost list is in an item that has no text so far, its depth, and otherwise 0.
pub spec fn Asked.empty_depth(self) -> Int {
  if @depth > @lowest or @has_new_item { @depth } else { 0 }
}

// Whether this is the first text of an item, in a list where an earlier item has text.
pub spec fn Scrap.begins_item(self) -> Bool {
  @kind is not :end and asked(@depth, @requests).has_new_item
}

// There's one separator between two items that have text, however many empty ones come between
// them, and there's none anywhere else. After a typed comma, it's a conjunction alone, or nothing.
// An article only counts if text follows it in its item.
pub spec fn joins_items(scrap: Scrap, piece: Piece) -> Bool {
  is_separated = if scrap.begins_item() and scrap.follows_comma {
    piece.separator == "" or is_conjunction(piece.separator)
  } else {
    (piece.separator != "") == scrap.begins_item()
  }

  is_separated
    and if scrap.follows is :article {
      not scrap.begins_item() and asked(scrap.depth, scrap.requests).lowest == scrap.depth
    }
}

// Whether the list at this level (the outermost is 0) stays open, and gets no new item.
pub spec fn Scrap.stays_in_item(self, level: Int) -> Bool {
  @kind is not :end and level < asked(@depth, @requests).lowest - if @begins_item() { 1 } else { 0 }
}

// Whether a scrap begins an item that may yet turn out to be the last of its list.
pub spec fn begins_latest_item(scraps: [Scrap], at: Int, level: Int) -> Bool {
  0 <= at < scraps.size
    and scraps[at].begins_item()
    and asked(scraps[at].depth, scraps[at].requests).lowest == level + 1
    and every later in at + 1..scraps.size { scraps[later].stays_in_item(level) }
}

pub spec fn strongest(depth: Int, requests: [u8]) -> Gap {
  opaque

  if requests.has(Code.paragraph.byte) or requests.count_of('\n') > 1 { return :paragraph }
  if requests.count_of('\n') == 1 { return :newline }
  if requests.has(Code.line.byte) { return :line }
  if asked(depth, requests).space is :unasked { :nothing } else { :space }
}

pub spec fn line_break(request: u8) -> Gap {
  match meanings[request] {
    :newline => :newline
    :code(:line) => :line
    :code(:paragraph) => :paragraph
    else => :nothing
  }
}

// The strongest line break that isn't asked for by a trailing empty item, if only the first `open`
// lists stay open from the end of the requests to the next text.
pub spec fn lasting_break(depth: Int, requests: [u8], open: Int) -> Gap {
  opaque

  last = requests.last() else return :nothing
  earlier = requests[..requests.size - 1]
  before = asked(depth, earlier)
  if last == Code.end_list.byte and before.depth > 0 {
    return lasting_break(depth, earlier, min(open, before.depth - 1))
  }

  gap = lasting_break(depth, earlier, open)
  if before.empty_depth() > open { gap } else { gap.merge(line_break(last)) }
}

// What requests come to if a list ends in them, and a closing mark is next.
pub spec fn gap_before_mark(depth: Int, requests: [u8]) -> Gap {
  all = asked(depth, requests)
  lasting_break(depth, requests, all.depth)
    .merge(if all.space is :firm { :space } else { :nothing })
}

// What requests come to at a passage's end.
pub spec fn gap_at_end(depth: Int, requests: [u8]) -> Gap {
  gap = strongest(depth, requests)
  if gap is :space and asked(depth, requests).space is :before_list_end { :nothing } else { gap }
}

pub spec fn Scrap.gap(self) -> Gap {
  if @kind is :end { return gap_at_end(@depth, @requests) }
  if @kind is :text and asked(@depth, @requests).has_list_end and begins_with_closing_mark(@typed) {
    gap_before_mark(@depth, @requests)
  } else {
    strongest(@depth, @requests)
  }
}

// All the breaks that are requested between two pieces of text give one, the strongest. A closing
// mark isn't parted from a list by a space at its end, or by the breaks of its trailing empty
// items.
pub spec fn collapses_breaks(scrap: Scrap, piece: Piece) -> Bool {
  if scrap.follows is :end { return piece.gap == "" }
  needs_space = scrap.begins_item() or scrap.follows is :article
  piece.gap == match scrap.gap() {
    :paragraph => "\n\n"
    :line | :newline => "\n"
    :space => " "
    :nothing => if needs_space { " " } else { "" }
  }
}

pub spec fn begins_with_closing_mark(text: [u8]) -> Bool {
  words.char_at(text, 0)
    is some('.' | ',' | ';' | ':' | '!' | '?' | ')' | ']' | '}' | '”' | '’' | '…')
}

// Whether an article would be left alone, if these requests and then this text came after it. A
// clause's end reaches the writer as an empty list.
pub spec fn strands_article(depth: Int, requests: [u8], text: [u8]) -> Bool {
  asked(depth, requests).has_list_end
    and (begins_with_closing_mark(text)
      or strongest(depth, requests) is :line | :newline | :paragraph)
}

pub spec fn after_last_article(requests: [u8]) -> [u8] {
  opaque

  last = requests.last() else return []
  if last == Code.article.byte { return [] }
  after_last_article(requests[..requests.size - 1]) + [last]
}

// An article that text follows is dropped just if it would be left alone. Otherwise it's a scrap of
// its own.
pub spec fn keeps_articles(scrap: Scrap) -> Bool {
  if scrap.kind is not :text { return scrap.follows is not :article }
  (scrap.follows is not :article or not strands_article(scrap.depth, scrap.requests, scrap.typed))
    and if asked(scrap.depth, scrap.requests).article_depth is some(depth) {
      strands_article(depth, after_last_article(scrap.requests), scrap.typed)
    }
}

pub spec fn is_right(scrap: Scrap, piece: Piece) -> Bool {
  keeps_words(scrap, piece)
    and joins_items(scrap, piece)
    and collapses_breaks(scrap, piece)
    and keeps_articles(scrap)
}

// What something in the input brings to an end, from the least to the most. An article doesn't look
// for its word past the end of a phrase.
pub table Ending | rank: Int {
  nothing        | 0
  word           | 1
  phrase         | 2
}

// Requests only end a word if they ask for a break.
pub spec fn ending_in(depth: Int, requests: [u8]) -> Ending {
  if strongest(depth, requests) is :nothing { :nothing } else { :word }
}

pub spec fn Scrap.ending(self) -> Ending {
  if @kind is not :text or @begins_item() { :phrase } else { ending_in(@depth, @requests) }
}

// What has to come after this much of the prose that follows an article, for the article to be
// settled.
pub spec fn ending_needed(prose: [u8], hold_limit: Int) -> Ending {
  end = words.first_word_end(prose)
  if end < prose.size or end >= hold_limit { return :nothing }
  if words.has_word(prose) { :word } else { :phrase }
}

// Whether this is the article for the first word of some prose. Either one will do if there's no
// word, or if it doesn't fit in the holding buffer with its article.
pub spec fn suits(article: Article, prose: [u8], english: English, hold_limit: Int) -> Bool {
  opaque

  end = words.first_word_end(prose)
  word = prose[words.first_start(prose)..end]
  if not words.has_word(prose) or end >= hold_limit { return true }
  word.size <= Size.max_items()
    and is_utf8(word)
    and if english.article_for(word) returns chosen { chosen == article }
}
