// What a reader must never see. These are worded apart from the rules, and proved from them, so
// that a mistake in a rule would show here. They hold for every ledger, and so for every smoother.

part proofs/proved

import unicode
import ./codes { Code }
import ./ledger { Ledger }
import ./proofs/requests { one_more_request }
import ./rules { Asked, asked }

// A comma, a semicolon or a conjunction always has the author's text right before it, and visible
// text after it. It's only written where the author began an item.
pub proof fn no_stray_comma(story: Ledger, at: Int) {
  require 0 <= at < story.pieces.size and story.pieces[at].separator != ""
  claim at > 0 and story.scraps[at - 1].kind is :text and story.pieces[at - 1].shown != ""
  claim story.pieces[at].shown != ""
  claim story.scraps[at].requests.has(Code.item.byte)

  new_item_needs_a_list(story.scraps[at].depth, story.scraps[at].requests)
}

// No comma or semicolon is ever added straight after a comma that the author typed.
pub proof fn no_doubled_comma(story: Ledger, at: Int) {
  require 0 < at < story.scraps.size and story.scraps[at - 1].typed.last() == ','
  claim not story.pieces[at].separator.has(',') and not story.pieces[at].separator.has(';')
}

// An article is never all that's printed for an item: the author's text is next, in the same item.
// If a list has begun and ended in between, that text is on the same line, and isn't a closing
// mark.
pub proof fn no_lone_article(story: Ledger, at: Int) {
  require 0 < at < story.scraps.size and story.scraps[at - 1].kind is :article

  spec next = story.scraps[at]

  claim next.kind is :text and story.pieces[at].separator == ""
  claim asked(next.depth, next.requests).lowest == next.depth
  claim if asked(next.depth, next.requests).has_list_end {
    story.pieces[at].gap == " " and not rules.begins_with_closing_mark(next.typed)
  }
}

// An empty item can be left out, and the next text gets a separator in just the same cases. That
// goes for the first item of a list, the last, and any in between.
pub proof fn empty_item_changes_nothing(
  depth: Int,
  before: [u8],
  blank: [u8],
  next: Code,
  after: [u8],
) {
  spec with_item = before + [Code.item.byte] + blank + [next.byte]
  spec without = before + [next.byte]

  require asked(depth, before).depth > 0 and next is :item | :end_list
  require every byte in blank { not is_list_code(byte) }

  claim asked(depth, with_item + after).has_new_item == asked(depth, without + after).has_new_item

  blanks_leave_lists_alone(depth, before + [Code.item.byte], blank)
  lists_stay_alike(depth, with_item, without, after)
}

// A new line that's asked for outside any empty item is never lost, once a passage has text.
pub proof fn no_lost_break(story: Ledger, at: Int, request: Int) {
  spec scrap = story.scraps[at]

  require 0 <= at < story.scraps.size and 0 <= request < scrap.requests.size
  require scrap.follows is not :end and is_firm_break(scrap.depth, scrap.requests, request)

  claim story.pieces[at].gap.first() == '\n'

  depth_is_not_negative(story, at)
  firm_break_lasts(scrap.depth, scrap.requests, request, asked(scrap.depth, scrap.requests).depth)
}

// With no such request, a closing mark after the lists stays on the line of the text before it.
pub proof fn no_stranded_mark(story: Ledger, at: Int) {
  spec scrap = story.scraps[at]

  require 0 <= at < story.scraps.size and scrap.kind is :text
  require rules.begins_with_closing_mark(scrap.typed)
  require asked(scrap.depth, scrap.requests).has_list_end
    and asked(scrap.depth, scrap.requests).depth == 0
  require every request in 0..scrap.requests.size {
    not is_firm_break(scrap.depth, scrap.requests, request)
  }

  claim not story.pieces[at].gap.has('\n')

  only_firm_breaks_last(scrap.depth, scrap.requests)
}

pub spec fn is_firm_break(depth: Int, requests: [u8], at: Int) -> Bool {
  0 <= at < requests.size
    and rules.line_break(requests[at]) is not :nothing
    and asked(depth, requests[..at]).empty_depth() <= 0
}

// Whether a space or a newline only ever touches another as one blank line.
pub spec fn is_tidy(prose: [u8]) -> Bool {
  every at in 1..prose.size {
    if is_blank(prose[at - 1]) and is_blank(prose[at]) {
      prose[at - 1] == '\n' and prose[at] == '\n' and at > 1 and not is_blank(prose[at - 2])
    }
  }
}

pub spec fn is_blank(byte: u8) -> Bool { byte is ' ' | '\n' }

// The prose never has a doubled blank line, a doubled space, or a space at either end of a line.
pub proof fn no_doubled_break(story: Ledger) {
  claim is_tidy(story.output())

  tidy_so_far(story, story.pieces.size)
}
