// The lemmas behind proved.stet.

part of proved

proof fn tidy_so_far(story: Ledger, count: Int) {
  spec prose = story.pieces[..count].flat_map(piece => piece.bytes())

  require 0 <= count <= story.pieces.size

  claim is_tidy(prose)
  claim count == 0 or story.scraps[count - 1].kind is :end or ends_visibly(prose)

  if count > 0 {
    last = story.pieces[count - 1]
    tidy_so_far(story, count - 1)

    // A separator never comes after a break.
    if last.separator != "" { no_stray_comma(story, count - 1) }
    shown_is_tidy(story.scraps[count - 1], last)
  }
}

spec fn ends_visibly(prose: [u8]) -> Bool { prose.last() is some(byte) and not is_blank(byte) }

spec fn is_solid(text: [u8]) -> Bool {
  ends_visibly(text)
    and not is_blank(text[0])
    and every at in 1..text.size { not (is_blank(text[at - 1]) and is_blank(text[at])) }
}

proof fn shown_is_tidy(scrap: rules.Scrap, piece: rules.Piece) {
  require rules.keeps_words(scrap, piece)
  claim scrap.kind is :end or is_solid(piece.shown)

  if scrap.kind is :text {
    prove every at in 0..scrap.typed.size, capital: Char {
      if rules.has_capital_at(scrap.typed, piece.shown, at, capital) { is_solid(piece.shown) }
    } by {
      capital_is_solid(scrap.typed, piece.shown, at, capital)
    }
  }
}

proof fn capital_is_solid(typed: [u8], shown: [u8], at: Int, capital: Char) {
  require is_solid(typed) and rules.has_capital_at(typed, shown, at, capital)
  claim is_solid(shown)

  if not is_blank(typed[at]) { capitals_are_not_blank(utf8_point(typed, at)) }
}

proof fn new_item_needs_a_list(depth: Int, requests: [u8]) {
  claim if asked(depth, requests).has_new_item { depth > 0 and requests.has(Code.item.byte) }

  if requests.size > 0 { new_item_needs_a_list(depth, requests[..requests.size - 1]) }
}

proof fn depth_is_not_negative(story: Ledger, at: Int) {
  require 0 <= at < story.scraps.size
  claim story.scraps[at].depth >= 0

  if at > 0 { depth_is_not_negative(story, at - 1) }
}

proof fn firm_break_lasts(depth: Int, requests: [u8], at: Int, open: Int) {
  require is_firm_break(depth, requests, at) and open >= 0
  claim rules.lasting_break(depth, requests, open).ends_line()
  claim rules.strongest(depth, requests).ends_line()

  earlier = requests[..requests.size - 1]
  one_more_request(depth, earlier, requests[earlier.size])
  if at < earlier.size {
    firm_break_lasts(depth, earlier, at, open)
    firm_break_lasts(depth, earlier, at, max(0, min(open, asked(depth, earlier).depth - 1)))
  }
}

proof fn only_firm_breaks_last(depth: Int, requests: [u8]) {
  require every at in 0..requests.size { not is_firm_break(depth, requests, at) }
  claim rules.lasting_break(depth, requests, 0) is :nothing

  if requests.size > 0 { only_firm_breaks_last(depth, requests[..requests.size - 1]) }
}

pub spec fn is_list_code(byte: u8) -> Bool {
  codes.meanings[byte] is :code(:list | :choice | :item | :end_list)
}

spec fn have_same_lists(a: Asked, b: Asked) -> Bool {
  a.depth == b.depth and a.lowest == b.lowest and a.has_new_item == b.has_new_item
}

proof fn blanks_leave_lists_alone(depth: Int, before: [u8], blank: [u8]) {
  require every byte in blank { not is_list_code(byte) }
  claim have_same_lists(asked(depth, before + blank), asked(depth, before))

  if blank.last() is some(last) {
    rest = blank[..blank.size - 1]
    blanks_leave_lists_alone(depth, before, rest)
  }
}

proof fn lists_stay_alike(depth: Int, a: [u8], b: [u8], after: [u8]) {
  require have_same_lists(asked(depth, a), asked(depth, b))
  claim have_same_lists(asked(depth, a + after), asked(depth, b + after))

  if after.last() is some(last) {
    rest = after[..after.size - 1]
    lists_stay_alike(depth, a, b, rest)
  }
}

spec fn has_visible_capital(point: Int) -> Bool {
  unicode.title_char_spec(point) == point or unicode.title_char_spec(point) > 32
}

proof fn capitals_are_not_blank(point: Int) {
  require 0 <= point <= 0x10ffff
  claim has_visible_capital(point)

  prove every low in 0..0x10000 { has_visible_capital(low) }
  prove every high in 0x10000..0x20000 { has_visible_capital(high) }
}
