// The ways that a ledger changes, and why each keeps its claims.

part of ledger

// The prover has to be shown that there's such a thing as a Ledger. Only this one has no `english`.
pub spec fn Ledger.example() -> Ledger { Ledger { setup: Setup { english: none, hold_limit: 0 } } }

pub spec fn Ledger.empty(setup: Setup) -> Ledger {
  claim result.input() == "" and result.output() == ""

  Ledger { setup }
}

pub spec fn Ledger.can_take(self, scrap: Scrap, piece: Piece) -> Bool {
  can_follow(@scraps, scrap)
    and is_right(scrap, piece)
    and @promised.rank <= scrap.ending().rank
    and not @ends_with_new_article()
    and if scrap.kind is :article {
      is_a(piece.shown)
    } else {
      @held_article is none or scrap.ending() is not :phrase
    }
}

pub spec fn Ledger.with_piece(self, scrap: Scrap, piece: Piece) -> Ledger {
  opaque

  require @can_take(scrap, piece)
  claim identical(result.setup, @setup) and result.promised is :nothing
  claim if @held_article is not none {
    result.phrase() == @phrase() + if scrap.kind is :article { [] } else { piece.bytes() }
  }

  claim result.ends_with_new_article() == (scrap.kind is :article)
  claim result.scraps == @scraps + [scrap] and result.pieces == @pieces + [piece]
  claim result.input() == @input() + scrap.bytes() and result.output() == @output() + piece.bytes()
  claim result.held_article == @held_article and result.article_position() == @article_position()
  claim every position: Size, level: Size {
    if @has_joint_at(position, level) and scrap.stays_in_item(level) {
      result.has_joint_at(position, level)
    }
  }

  claim if scrap.begins_item() and may_be_joined(piece) {
    result.has_joint_at(@output().size, rules.asked(scrap.depth, scrap.requests).lowest - 1)
  }

  appending(@pieces, piece)
  prove every at in 0..@scraps.size {
    if is_chosen_well(@setup, @scraps, @pieces, @promised, at) {
      is_chosen_well(@setup, @scraps + [scrap], @pieces + [piece], :nothing, at)
    }
  } by {
    choice_outlasts_piece(self, at, scrap, piece)
  }

  if @held_article is some(held) {
    prove (@pieces + [piece])[held + 1..@pieces.size] == @pieces[held + 1..]
    prove (@pieces + [piece])[held + 1..] == @pieces[held + 1..] + [piece]
    appending(@pieces[held + 1..], piece)
  }

  Ledger { ..self, scraps: @scraps + [scrap], pieces: @pieces + [piece], promised: :nothing }
}

pub spec fn Ledger.with_separator(self, joint: Int, size: Int, level: Int, text: [u8]) -> Ledger {
  opaque

  require @has_joint_at(joint, level)
  require if @output().get(joint) is some(',' | ';') {
    size == 1 and is_separator(text)
  } else {
    size == 0 and rules.is_conjunction(text)
  }

  claim identical(result.setup, @setup) and result.promised == @promised
  claim result.held_article == @held_article and result.phrase() == @phrase()
  claim result.scraps == @scraps and result.input() == @input()
  claim is_replaced(@output(), joint, size, text, result.output())
  claim if @article_position() is some(article) {
    article <= joint or result.article_position() == article + text.size - size
  } else {
    result.article_position() is none
  }

  claim every position: Size, outer: Size {
    if position < joint and @has_joint_at(position, outer) { result.has_joint_at(position, outer) }
  }

  claim if is_bare_separator(text) { result.has_joint_at(joint, level) }

  at = range_list(0, @pieces.size).first_where(each => {
    is_joint(@pieces, each, joint) and rules.begins_latest_item(@scraps, each, level)
  }) else never

  piece = Piece { ..@pieces[at], separator: text }
  replacing(@pieces, at, piece)
  prove @pieces[at].separator.size == size
  choices_outlast_change(self, at, piece, @promised)
  if @held_article is some(held) {
    end = phrase_end(@scraps, held)
    prove @pieces.with_item_at(at, piece)[held + 1..end] == @pieces[held + 1..end]
  }

  Ledger { ..self, pieces: @pieces.with_item_at(at, piece) }
}

pub spec fn Ledger.ends_with_new_article(self) -> Bool {
  last = @scraps.size - 1
  last >= 0 and @held_article != last and @scraps[last].kind is :article
}

// Notes that the last piece is an article that may still change.
pub spec fn Ledger.with_article_held(self) -> Ledger {
  opaque

  require @ends_with_new_article() and @held_article is none
  claim identical(result.setup, @setup) and result.promised == @promised
  claim result.phrase() == "" and not result.ends_with_new_article()
  claim result.scraps == @scraps and result.input() == @input() and result.output() == @output()
  claim result.article_position() == @output().size - 1 and @output().last() is some('a' | 'A')
  claim every position: Size, level: Size {
    if @has_joint_at(position, level) { position < @output().size - 1 }
  }

  claim every position: Size, level: Size {
    result.has_joint_at(position, level) == @has_joint_at(position, level)
  }

  replacing(@pieces, @pieces.size - 1, @pieces[@pieces.size - 1])

  // Each joint is inside its own piece, and so comes before the article.
  prove every at, piece in @pieces {
    if may_be_joined(piece) { offset(@pieces, at) < @output().size - 1 }
  } by {
    splitting(@pieces, at)
    moving(@pieces, @pieces.size - 1, @pieces[@pieces.size - 1], at + 1)
  }

  Ledger { ..self, held_article: @pieces.size - 1 }
}

pub spec fn Ledger.with_article_settled(self, position: Int, article: Article) -> Ledger {
  opaque

  require @article_position() == position
    and (last_kind(@scraps) is :text or @ends_with_new_article())
  require @setup.english is some(english) and suits(article, @phrase(), english, @setup.hold_limit)
  claim identical(result.setup, @setup) and result.promised == @promise_to_settle()
  claim result.scraps == @scraps and result.input() == @input() and result.held_article is none
  claim @output().get(position) is some('a' | 'A')
  claim if article is :a {
    result.output() == @output()
  } else {
    is_replaced(
      @output(),
      position,
      1,
      if @output().get(position) == 'A' { "An" } else { "an" },
      result.output(),
    )
  }

  claim result.ends_with_new_article() == @ends_with_new_article()
  claim every joint: Size, level: Size {
    if joint < position and @has_joint_at(joint, level) { result.has_joint_at(joint, level) }
  }

  at = @held_article else never
  piece = Piece { ..@pieces[at], shown: @pieces[at].shown + if article is :a { "" } else { "n" } }
  replacing(@pieces, at, piece)
  pieces = @pieces.with_item_at(at, piece)
  promised = @promise_to_settle()
  end = phrase_end(@scraps, at)
  choices_outlast_change(self, at, piece, promised)
  prove pieces[at + 1..end] == @pieces[at + 1..end]
  prove is_chosen_by(@setup, @scraps, pieces, promised, at, end)
  prove is_chosen_well(@setup, @scraps, pieces, promised, at)
  Ledger { ..self, pieces, held_article: none, promised }
}

// What the next scrap would have to end, if the held article were settled now.
pub spec fn Ledger.promise_to_settle(self) -> Ending {
  needed = ending_needed(@phrase(), @setup.hold_limit)
  if @held_article is none or @ends_with_new_article() or needed.rank <= @promised.rank {
    @promised
  } else {
    needed
  }
}

pub spec fn is_replaced(before: [u8], position: Int, size: Int, text: [u8], after: [u8]) -> Bool {
  0 <= position < before.size
    and 0 <= size <= 1
    and after == before[..position] + text + before[position + size..]
}

proof fn appending(pieces: [Piece], piece: Piece) {
  claim printed(pieces + [piece]) == printed(pieces) + piece.bytes()
  claim every at in 0..=pieces.size { offset(pieces + [piece], at) == offset(pieces, at) }
  claim offset(pieces + [piece], pieces.size) == printed(pieces).size
}

proof fn splitting(pieces: [Piece], at: Int) {
  require 0 <= at < pieces.size
  claim printed(pieces) == printed(pieces[..at]) + pieces[at].bytes() + printed(pieces[at + 1..])
  claim offset(pieces, at + 1) == offset(pieces, at) + pieces[at].bytes().size
}

proof fn replacing(pieces: [Piece], at: Int, piece: Piece) {
  require 0 <= at < pieces.size

  spec changed = pieces.with_item_at(at, piece)
  spec head = printed(pieces[..at])
  spec tail = printed(pieces[at + 1..])

  claim printed(pieces) == head + pieces[at].bytes() + tail
    and printed(changed) == head + piece.bytes() + tail
  claim offset(pieces, at) == head.size
    and offset(pieces, at + 1) == head.size + pieces[at].bytes().size
  claim every other in 0..=pieces.size { is_moved(pieces, at, piece, other) } by {
    moving(pieces, at, piece, other)
  }

  splitting(changed, at)
}

// Replacing a piece moves only the later ones.
spec fn is_moved(pieces: [Piece], at: Int, piece: Piece, other: Int) -> Bool {
  require 0 <= at < pieces.size and 0 <= other <= pieces.size

  before = offset(pieces, other)
  after = offset(pieces.with_item_at(at, piece), other)
  if other <= at {
    after == before <= offset(pieces, at)
  } else {
    before >= offset(pieces, at + 1)
      and after == before + piece.bytes().size - pieces[at].bytes().size
  }
}

proof fn moving(pieces: [Piece], at: Int, piece: Piece, other: Int) {
  require 0 <= at < pieces.size and 0 <= other <= pieces.size
  claim is_moved(pieces, at, piece, other)
}

proof fn choice_outlasts_piece(ledger: Ledger, at: Int, scrap: Scrap, piece: Piece) {
  require is_chosen_well(ledger.setup, ledger.scraps, ledger.pieces, ledger.promised, at)
  require ledger.promised.rank <= scrap.ending().rank
  claim is_chosen_well(ledger.setup, ledger.scraps + [scrap], ledger.pieces + [piece], :nothing, at)
}

// Only a piece that begins a phrase ever changes, so no article's word does.
proof fn choices_outlast_change(ledger: Ledger, changed: Int, piece: Piece, promised: Ending) {
  require 0 <= changed < ledger.scraps.size and ledger.scraps[changed].ending() is :phrase
  require ledger.promised.rank <= promised.rank
  claim every at in 0..ledger.scraps.size {
    if is_chosen_well(ledger.setup, ledger.scraps, ledger.pieces, ledger.promised, at)
        and (at != changed or piece.shown == ledger.pieces[at].shown) {
      is_chosen_well(
        ledger.setup,
        ledger.scraps,
        ledger.pieces.with_item_at(changed, piece),
        promised,
        at,
      )
    }
  }
}

pub proof fn phrase_is_the_rest(ledger: Ledger) {
  claim if ledger.article_position() is some(position) and not ledger.ends_with_new_article() {
    0 <= position < ledger.output().size and ledger.phrase() == ledger.output()[position + 1..]
  }
}
