// What a reader must never see. These are worded apart from the rules, and proved from them, so
// that a mistake in a rule would show here. They hold for every ledger, and so for every smoother.

import unicode
import ./codes { Code }
import ./ledger { Ledger }
import ./proofs/requests { one_more_request }
import ./rules { Asked, asked }

// A comma or a conjunction always has the author's text right before it, and visible text after it.
// It's only written where the author began an item.
pub proof fn no_stray_comma(story: Ledger, at: Int) {
  require 0 <= at < story.pieces.size and story.pieces[at].separator != ""
  claim at > 0 and story.scraps[at - 1].kind is :text and story.pieces[at - 1].shown != ""
  claim story.pieces[at].shown != ""
  claim story.scraps[at].requests.has(Code.item.byte)

  new_item_needs_a_list(story.scraps[at].depth, story.scraps[at].requests)
}

// An empty item can be left out, and the next text gets a separator in just the same cases. That
// goes for the first item of a list, the last, and any in between.
pub proof fn empty_item_changes_nothing(
  depth: Int,
  before: [u8],
  blank: [u8],
  next: Code,
  after: [u8],
) {
  spec with_item = before + [Code.item.byte] + blank + [next.byte]
  spec without = before + [next.byte]

  require asked(depth, before).depth > 0 and next is :item | :end_list
  require every byte in blank { not is_list_code(byte) }

  claim asked(depth, with_item + after).has_new_item == asked(depth, without + after).has_new_item

  blanks_leave_lists_alone(depth, before + [Code.item.byte], blank)
  one_more_request(depth, before, Code.item.byte)
  one_more_request(depth, before, next.byte)
  one_more_request(depth, before + [Code.item.byte] + blank, next.byte)
  lists_stay_alike(depth, with_item, without, after)
}

// Whether a space or a newline only ever touches another as one blank line.
pub spec fn is_tidy(prose: [u8]) -> Bool {
  every at in 1..prose.size {
    if is_blank(prose[at - 1]) and is_blank(prose[at]) {
      prose[at - 1] == '\n' and prose[at] == '\n' and at > 1 and not is_blank(prose[at - 2])
    }
  }
}

pub spec fn is_blank(byte: u8) -> Bool { byte is ' ' | '\n' }

// The prose never has a doubled blank line, a doubled space, or a space at either end of a line.
pub proof fn nothing_is_doubled(story: Ledger) {
  claim is_tidy(story.output())

  tidy_so_far(story, story.pieces.size)
}

proof fn tidy_so_far(story: Ledger, count: Int) {
  spec prose = story.pieces[..count].flat_map(piece => piece.bytes())

  require 0 <= count <= story.pieces.size

  claim is_tidy(prose)
  claim count == 0 or story.scraps[count - 1].kind is :end or ends_visibly(prose)

  if count > 0 {
    last = story.pieces[count - 1]
    earlier = story.pieces[..count - 1].flat_map(piece => piece.bytes())
    tidy_so_far(story, count - 1)
    prove prose == earlier + last.bytes()
    if last.separator != "" { no_stray_comma(story, count - 1) }
    shown_is_tidy(story.scraps[count - 1], last)
    prove ends_visibly(earlier) or (last.separator == "" and last.gap == "")
    piece_stays_tidy(earlier, last)
  }
}

spec fn ends_visibly(prose: [u8]) -> Bool { prose.last() is some(byte) and not is_blank(byte) }

spec fn is_solid(text: [u8]) -> Bool {
  ends_visibly(text)
    and not is_blank(text[0])
    and every at in 1..text.size { not (is_blank(text[at - 1]) and is_blank(text[at])) }
}

proof fn piece_stays_tidy(earlier: [u8], piece: rules.Piece) {
  require is_tidy(earlier)
    and (ends_visibly(earlier) or (piece.separator == "" and piece.gap == ""))
  require (piece.separator == "" or rules.is_separator(piece.separator)) and rules.is_gap(piece.gap)
  require piece.shown == "" or is_solid(piece.shown)
  claim is_tidy(earlier + piece.bytes())

  prove is_tidy(earlier + piece.separator)
  prove is_tidy(earlier + piece.separator + piece.gap)
}

proof fn shown_is_tidy(scrap: rules.Scrap, piece: rules.Piece) {
  require rules.keeps_words(scrap, piece)
  claim scrap.kind is :end or is_solid(piece.shown)

  if scrap.kind is :text {
    prove is_solid(scrap.typed)
    prove every at in 0..scrap.typed.size, capital: Char {
      if rules.has_capital_at(scrap.typed, piece.shown, at, capital) { is_solid(piece.shown) }
    } by {
      capital_is_solid(scrap.typed, piece.shown, at, capital)
    }
  }
}

proof fn capital_is_solid(typed: [u8], shown: [u8], at: Int, capital: Char) {
  require is_solid(typed) and rules.has_capital_at(typed, shown, at, capital)
  claim is_solid(shown)

  if is_blank(typed[at]) {
    prove shown == typed
  } else {
    capitals_are_not_blank(utf8_point(typed, at))
    prove every byte in "{capital}".bytes { not is_blank(byte) }
  }
}

proof fn new_item_needs_a_list(depth: Int, requests: [u8]) {
  claim asked(depth, requests).lowest <= depth
  claim if asked(depth, requests).has_new_item { depth > 0 and requests.has(Code.item.byte) }

  if requests.size > 0 { new_item_needs_a_list(depth, requests[..requests.size - 1]) }
}

pub spec fn is_list_code(byte: u8) -> Bool {
  codes.meanings[byte] is :code(:list | :choice | :item | :end_list)
}

spec fn have_same_lists(a: Asked, b: Asked) -> Bool {
  a.depth == b.depth and a.lowest == b.lowest and a.has_new_item == b.has_new_item
}

proof fn blanks_leave_lists_alone(depth: Int, before: [u8], blank: [u8]) {
  require every byte in blank { not is_list_code(byte) }
  claim have_same_lists(asked(depth, before + blank), asked(depth, before))

  if blank.last() is some(last) {
    rest = blank[..blank.size - 1]
    blanks_leave_lists_alone(depth, before, rest)
    one_more_request(depth, before + rest, last)
    prove before + blank == before + rest + [last]
  }
}

proof fn lists_stay_alike(depth: Int, a: [u8], b: [u8], after: [u8]) {
  require have_same_lists(asked(depth, a), asked(depth, b))
  claim have_same_lists(asked(depth, a + after), asked(depth, b + after))

  if after.last() is some(last) {
    rest = after[..after.size - 1]
    lists_stay_alike(depth, a, b, rest)
    one_more_request(depth, a + rest, last)
    one_more_request(depth, b + rest, last)
    prove a + after == a + rest + [last] and b + after == b + rest + [last]
  }
}

spec fn has_visible_capital(point: Int) -> Bool {
  unicode.title_char_spec(point) == point or unicode.title_char_spec(point) > 32
}

proof fn capitals_are_not_blank(point: Int) {
  require 0 <= point <= 0x10ffff
  claim has_visible_capital(point)

  prove every low in 0..0x10000 { has_visible_capital(low) }
  prove every high in 0x10000..0x20000 { has_visible_capital(high) }
}
