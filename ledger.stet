// A record of all that a smoother has read and written, which is only kept for proofs. Its claims
// are the rules, so there's no way to record prose that breaks one.

import ./exceptions { Article }
import ./rules { Piece, Scrap, depth_after, is_a, is_an, is_right, is_separator, last_kind }

pub spec type Ledger {
  pub readonly scraps: List<Scrap> = [],
  pub readonly pieces: List<Piece> = [],
  pub readonly held_article: Int? = none,  // The index of the article that isn't settled yet.
}
  claim @scraps.size == @pieces.size
  claim every at, scrap in @scraps { is_right(scrap, @pieces[at]) }
  claim every at, scrap in @scraps { can_follow(@scraps[..at], scrap) }
  claim if @held_article is some(at) {
    0 <= at < @scraps.size and @scraps[at].kind is :article and is_a(@pieces[at].shown)
  }

spec fn can_follow(earlier: [Scrap], scrap: Scrap) -> Bool {
  scrap.follows == last_kind(earlier) and scrap.depth == depth_after(earlier)
}

pub spec fn Ledger.input(self) -> [u8] {
  opaque

  @scraps.flat_map(scrap => scrap.bytes())
}

pub spec fn Ledger.output(self) -> [u8] { printed(@pieces) }

spec fn printed(pieces: [Piece]) -> [u8] {
  opaque

  pieces.flat_map(piece => piece.bytes())
}

// The position in the output where a piece begins.
spec fn offset(pieces: [Piece], at: Int) -> Int {
  opaque

  require 0 <= at <= pieces.size

  printed(pieces[..at]).size
}

// Whether a position has the comma before the latest item of the list at this level.
pub spec fn Ledger.has_comma_at(self, position: Int, level: Int) -> Bool {
  opaque

  any at in 0..@pieces.size {
    is_comma(@pieces, at, position) and rules.begins_latest_item(@scraps, at, level)
  }
}

spec fn is_comma(pieces: [Piece], at: Int, position: Int) -> Bool {
  0 <= at < pieces.size and pieces[at].separator == "," and offset(pieces, at) == position
}

pub spec fn Ledger.article_position(self) -> Int? { offset(@pieces, try @held_article + 1) - 1 }

pub spec fn Ledger.empty() -> Ledger {
  claim result.input() == "" and result.output() == ""

  Ledger {}
}

pub spec fn Ledger.with_piece(self, scrap: Scrap, piece: Piece) -> Ledger {
  opaque

  require can_follow(@scraps, scrap) and is_right(scrap, piece)
  claim result.scraps == @scraps + [scrap] and result.pieces == @pieces + [piece]
  claim result.input() == @input() + scrap.bytes() and result.output() == @output() + piece.bytes()
  claim result.held_article == @held_article and result.article_position() == @article_position()
  claim every position: Size, level: Size {
    if @has_comma_at(position, level) and scrap.stays_in_item(level) {
      result.has_comma_at(position, level)
    }
  }

  claim if piece.separator == "," {
    result.has_comma_at(@output().size, rules.asked(scrap.depth, scrap.requests).lowest - 1)
  }

  appending(@pieces, piece)
  Ledger { ..self, scraps: @scraps + [scrap], pieces: @pieces + [piece] }
}

pub spec fn Ledger.with_conjunction(self, comma: Int, level: Int, text: [u8]) -> Ledger {
  opaque

  require @has_comma_at(comma, level) and is_separator(text)
  claim result.scraps == @scraps and result.input() == @input()
  claim is_replaced(@output(), comma, text, result.output())
  claim if @article_position() is some(article) {
    article <= comma or result.article_position() == article + text.size - 1
  } else {
    result.article_position() is none
  }

  claim every position: Size, outer: Size {
    if position < comma and @has_comma_at(position, outer) { result.has_comma_at(position, outer) }
  }

  at = range_list(0, @pieces.size).first_where(each => is_comma(@pieces, each, comma)) else never
  piece = Piece { ..@pieces[at], separator: text }
  replacing(@pieces, at, piece)
  Ledger { ..self, pieces: @pieces.with_item_at(at, piece) }
}

pub spec fn Ledger.ends_with_new_article(self) -> Bool {
  last = @scraps.size - 1
  last >= 0
    and @held_article != last
    and @scraps[last].kind is :article
    and is_a(@pieces[last].shown)
}

// Notes that the last piece is an article that may still change.
pub spec fn Ledger.with_article_held(self) -> Ledger {
  opaque

  require @ends_with_new_article()
  claim result.scraps == @scraps and result.input() == @input() and result.output() == @output()
  claim result.article_position() == @output().size - 1 and @output().last() is some('a' | 'A')
  claim every position: Size, level: Size {
    if @has_comma_at(position, level) { position < @output().size - 1 }
  }

  claim every position: Size, level: Size {
    result.has_comma_at(position, level) == @has_comma_at(position, level)
  }

  replacing(@pieces, @pieces.size - 1, @pieces[@pieces.size - 1])
  Ledger { ..self, held_article: @pieces.size - 1 }
}

pub spec fn Ledger.with_article_settled(self, position: Int, article: Article) -> Ledger {
  opaque

  require @article_position() == position
  claim result.scraps == @scraps and result.input() == @input() and result.held_article is none
  claim @output().get(position) is some('a' | 'A')
  claim if article is :a {
    result.output() == @output()
  } else {
    is_replaced(
      @output(),
      position,
      if @output().get(position) == 'A' { "An" } else { "an" },
      result.output(),
    )
  }

  claim if @ends_with_new_article() { result.ends_with_new_article() }
  claim every comma: Size, level: Size {
    if comma < position and @has_comma_at(comma, level) { result.has_comma_at(comma, level) }
  }

  at = @held_article else never
  piece = Piece { ..@pieces[at], shown: @pieces[at].shown + if article is :a { "" } else { "n" } }
  replacing(@pieces, at, piece)
  Ledger { ..self, pieces: @pieces.with_item_at(at, piece), held_article: none }
}

pub spec fn is_replaced(before: [u8], position: Int, text: [u8], after: [u8]) -> Bool {
  0 <= position < before.size and after == before[..position] + text + before[position + 1..]
}

proof fn appending(pieces: [Piece], piece: Piece) {
  claim printed(pieces + [piece]) == printed(pieces) + piece.bytes()
  claim every at in 0..=pieces.size { offset(pieces + [piece], at) == offset(pieces, at) }
  claim offset(pieces + [piece], pieces.size) == printed(pieces).size
}

proof fn splitting(pieces: [Piece], at: Int) {
  require 0 <= at < pieces.size
  claim printed(pieces) == printed(pieces[..at]) + pieces[at].bytes() + printed(pieces[at + 1..])
  claim offset(pieces, at + 1) == offset(pieces, at) + pieces[at].bytes().size
}

proof fn replacing(pieces: [Piece], at: Int, piece: Piece) {
  require 0 <= at < pieces.size

  spec changed = pieces.with_item_at(at, piece)
  spec head = printed(pieces[..at])
  spec tail = printed(pieces[at + 1..])

  claim printed(pieces) == head + pieces[at].bytes() + tail
    and printed(changed) == head + piece.bytes() + tail
  claim offset(pieces, at) == head.size
    and offset(pieces, at + 1) == head.size + pieces[at].bytes().size
  claim every other in 0..=pieces.size { is_moved(pieces, at, piece, other) } by {
    moving(pieces, at, piece, other)
  }

  splitting(pieces, at)
  splitting(changed, at)
  prove changed[..at] == pieces[..at] and changed[at + 1..] == pieces[at + 1..]
}

// Replacing a piece moves only the later ones.
spec fn is_moved(pieces: [Piece], at: Int, piece: Piece, other: Int) -> Bool {
  require 0 <= at < pieces.size and 0 <= other <= pieces.size

  before = offset(pieces, other)
  after = offset(pieces.with_item_at(at, piece), other)
  if other <= at {
    after == before <= offset(pieces, at)
  } else {
    before >= offset(pieces, at + 1)
      and after == before + piece.bytes().size - pieces[at].bytes().size
  }
}

proof fn moving(pieces: [Piece], at: Int, piece: Piece, other: Int) {
  require 0 <= at < pieces.size and 0 <= other <= pieces.size
  claim is_moved(pieces, at, piece, other)

  changed = pieces.with_item_at(at, piece)
  if other <= at {
    prove changed[..other] == pieces[..other]
    prove pieces[..at] == pieces[..other] + pieces[other..at]
  } else {
    prove pieces[..other] == pieces[..at] + [pieces[at]] + pieces[at + 1..other]
    prove changed[..other] == pieces[..at] + [piece] + pieces[at + 1..other]
    splitting(pieces, at)
  }
}
