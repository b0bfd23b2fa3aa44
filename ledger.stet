// A record of all that a smoother has read and written, which is only kept for proofs. Its claims
// are the rules, so there's no way to record prose that breaks one.

part proofs/ledger

import ./english { English }
import ./exceptions { Article }
import ./rules {
  Ending, Piece, Scrap, depth_after, ending_needed, is_a, is_bare_separator, is_right, is_separator,
  last_kind, suits,
}

pub spec data Setup { english: English?, hold_limit: Int }

pub spec type Ledger {
  pub readonly setup: Setup,
  pub readonly scraps: List<Scrap> = [],
  pub readonly pieces: List<Piece> = [],
  pub readonly held_article: Int? = none,  // The index of the article that isn't settled yet.

  // What the next scrap has to end, since an article has been settled as if it does.
  pub readonly promised: Ending = :nothing,
}
  claim @scraps.size == @pieces.size
  claim every at, scrap in @scraps { is_right(scrap, @pieces[at]) }
  claim every at, scrap in @scraps { can_follow(@scraps[..at], scrap) }
  // Each settled article suits its word. One is only the last scrap while its text is being
  // written.
  claim every at in 0..@scraps.size - 1 {
    if @scraps[at].kind is :article and @held_article != at {
      is_chosen_well(@setup, @scraps, @pieces, @promised, at)
    }
  }
  claim if last_kind(@scraps) is :article { is_a(@pieces[@pieces.size - 1].shown) }
  claim if @held_article is some(at) {
    0 <= at < @scraps.size
      and @scraps[at].kind is :article
      and is_a(@pieces[at].shown)
      and is_one_phrase(@scraps, at + 1, phrase_end(@scraps, at))
  }

// Whether the article at an index suits the prose after it, and all of its word was seen.
spec fn is_chosen_well(
  setup: Setup,
  scraps: [Scrap],
  pieces: [Piece],
  promised: Ending,
  at: Int,
) -> Bool {
  opaque

  any end in at + 1..=scraps.size { is_chosen_by(setup, scraps, pieces, promised, at, end) }
}

spec fn is_chosen_by(
  setup: Setup,
  scraps: [Scrap],
  pieces: [Piece],
  promised: Ending,
  at: Int,
  end: Int,
) -> Bool {
  if not (0 <= at < end <= scraps.size == pieces.size) { return false }
  prose = printed(pieces[at + 1..end])
  next = if end < scraps.size { scraps[end].ending() } else { promised }
  is_one_phrase(scraps, at + 1, end)
    and ending_needed(prose, setup.hold_limit).rank <= next.rank
    and setup.english is some(english)
    and suits(if is_a(pieces[at].shown) { :a } else { :an }, prose, english, setup.hold_limit)
}

spec fn is_one_phrase(scraps: [Scrap], from: Int, to: Int) -> Bool {
  0 <= from <= to <= scraps.size and every at in from..to { scraps[at].ending() is not :phrase }
}

// Where the scraps that follow a held article end, leaving out a newer article.
spec fn phrase_end(scraps: [Scrap], held: Int) -> Int {
  if held < scraps.size - 1 and last_kind(scraps) is :article {
    scraps.size - 1
  } else {
    scraps.size
  }
}

// The prose that has come after the held article.
pub spec fn Ledger.phrase(self) -> [u8] {
  opaque

  at = @held_article else return []
  printed(@pieces[at + 1..phrase_end(@scraps, at)])
}

spec fn can_follow(earlier: [Scrap], scrap: Scrap) -> Bool {
  scrap.follows == last_kind(earlier)
    and scrap.follows_comma == rules.ends_with_comma(earlier)
    and scrap.depth == depth_after(earlier)
}

pub spec fn Ledger.input(self) -> [u8] {
  opaque

  @scraps.flat_map(scrap => scrap.bytes())
}

pub spec fn Ledger.output(self) -> [u8] { printed(@pieces) }

spec fn printed(pieces: [Piece]) -> [u8] {
  opaque

  pieces.flat_map(piece => piece.bytes())
}

// The position in the output where a piece begins.
spec fn offset(pieces: [Piece], at: Int) -> Int {
  opaque

  require 0 <= at <= pieces.size

  printed(pieces[..at]).size
}

// Whether a position has the joint before the latest item of the list at this level.
pub spec fn Ledger.has_joint_at(self, position: Int, level: Int) -> Bool {
  opaque

  any at in 0..@pieces.size {
    is_joint(@pieces, at, position) and rules.begins_latest_item(@scraps, at, level)
  }
}

spec fn is_joint(pieces: [Piece], at: Int, position: Int) -> Bool {
  0 <= at < pieces.size and may_be_joined(pieces[at]) and offset(pieces, at) == position
}

// Whether a piece has a place for a conjunction, and none yet.
pub spec fn may_be_joined(piece: Piece) -> Bool {
  (piece.separator == "" or is_bare_separator(piece.separator)) and piece.gap != ""
}

pub spec fn Ledger.article_position(self) -> Int? { offset(@pieces, try @held_article + 1) - 1 }
