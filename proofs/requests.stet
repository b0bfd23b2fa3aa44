// Lemmas on how one more request changes what a run of them comes to.

import ../codes { Code }
import ../gaps { Gap }
import ../rules { Asked, asked, strongest }

pub proof fn no_requests(depth: Int) {
  claim asked(depth, []) == Asked { depth, lowest: depth } and strongest(depth, []) is :nothing
}

pub proof fn one_more_request(depth: Int, requests: [u8], byte: u8) {
  claim asked(depth, requests + [byte]) == asked(depth, requests).then(byte)
  claim strongest(depth, requests + [byte])
    == next_gap(strongest(depth, requests), asked(depth, requests).depth, byte)
}

pub proof fn no_break_is_made_up(depth: Int, requests: [u8], open: Int) {
  claim if strongest(depth, requests) is :nothing {
    rules.lasting_break(depth, requests, open) is :nothing
      and asked(depth, requests).space is :unasked
  }

  if requests.last() is some(last) {
    earlier = requests[..requests.size - 1]
    one_more_request(depth, earlier, last)
    no_break_is_made_up(depth, earlier, open)
    no_break_is_made_up(depth, earlier, min(open, asked(depth, earlier).depth - 1))
  }
}

pub spec fn next_gap(gap: Gap, depth: Int, request: u8) -> Gap {
  match codes.meanings[request] {
    :space => gap.merge(:space)
    :newline => gap.merge(:newline)
    :code(:line) => gap.merge(:line)
    :code(:paragraph) => gap.merge(:paragraph)
    :code(:item) if depth <= 0 => gap.merge(:space)
    else => gap
  }
}

pub spec fn after_article(before: [u8], requests: [u8]) -> [u8] {
  opaque

  requests[min(before.size + 1, requests.size)..]
}

// Whether `before` is followed by the last article in the requests, and its item hasn't ended
// since.
pub spec fn is_split(depth: Int, before: [u8], requests: [u8]) -> Bool {
  opaque

  all = asked(depth, requests)
  head = asked(depth, before)
  tail = asked(head.depth, after_article(before, requests))
  requests == before + [Code.article.byte] + after_article(before, requests)
    and all.article_depth == head.depth
    and head.lowest == all.lowest
    and head.has_new_item == all.has_new_item
    and after_article(before, requests) == rules.after_last_article(requests)
    and tail == Asked {
      depth: all.depth,
      lowest: head.depth,
      has_list_end: tail.has_list_end,
      space: tail.space,
    }
}

pub proof fn split_is_at_last_article(depth: Int, before: [u8], requests: [u8]) {
  require is_split(depth, before, requests)
  claim after_article(before, requests) == rules.after_last_article(requests)
}

pub proof fn split_begins(depth: Int, before: [u8]) {
  claim is_split(depth, before, before + [Code.article.byte])
  claim after_article(before, before + [Code.article.byte]) == []
}

pub proof fn split_goes_on(depth: Int, before: [u8], requests: [u8], byte: u8) {
  spec after = after_article(before, requests)
  spec all = asked(depth, requests)
  spec article_depth = asked(depth, before).depth

  require is_split(depth, before, requests)

  claim all.article_depth == article_depth
  claim strongest(article_depth, after_article(before, requests + [byte]))
    == next_gap(strongest(article_depth, after), all.depth, byte)
  claim asked(article_depth, after_article(before, requests + [byte])).has_list_end
    == (asked(article_depth, after).has_list_end or all.then(byte).depth < all.depth)
  claim if byte != Code.article.byte and all.then(byte).article_depth is not none {
    is_split(depth, before, requests + [byte])
  }

  prove after_article(before, requests + [byte]) == after + [byte]
  one_more_request(depth, requests, byte)
  one_more_request(article_depth, after, byte)
}
