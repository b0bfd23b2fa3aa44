// Why a LastingBreaks has just the breaks that the rules put before a closing mark.

part of trailing

spec fn Wish.lasts(self, open: Int) -> Bool { @depth is some(depth) and depth <= open }

spec fn Wish.is_within(self, depth: Int) -> Bool { not @is_made() or @lasts(depth) }

// The line break that would be left if only the first `open` lists stayed open.
spec fn LastingBreaks.line_break(self, open: Int) -> Gap {
  if @paragraph.lasts(open) { return :paragraph }
  if @newline.lasts(open) { return :newline }
  if @line.lasts(open) { :line } else { :nothing }
}

pub spec fn LastingBreaks.sums_up(self, depth: Int, requests: [u8]) -> Bool {
  opaque

  all = asked(depth, requests)
  @has_list_end == all.has_list_end
    and @has_space == (all.space is :space)
    and @line.is_within(all.depth)
    and @newline.is_within(all.depth)
    and @paragraph.is_within(all.depth)
    and every open: Int { @line_break(open) == lasting_break(depth, requests, open) }
}

// What one more request makes of it, after some that came to `before`.
pub spec fn LastingBreaks.then(self, request: u8, before: Asked) -> LastingBreaks {
  var next = self
  depth = Size.of(before.depth) else return self
  if request == codes.Code.end_list.byte and depth > 0 {
    next.end_list(depth)
  } else {
    next.request(next_gap(:nothing, depth, request), before.empty_depth())
  }

  next
}

pub proof fn none_lasts(depth: Int) { claim LastingBreaks.new().sums_up(depth, []) }

pub proof fn one_more_break(lasting: LastingBreaks, depth: Int, requests: [u8], byte: u8) {
  // The code counts open lists in a Size, though the rules have no limit.
  require lasting.sums_up(depth, requests) and 0 <= asked(depth, requests).depth <= Size.largest()
  claim lasting.then(byte, asked(depth, requests)).sums_up(depth, requests + [byte])

  one_more_request(depth, requests, byte)
  before = asked(depth, requests)
  next = lasting.then(byte, before)
  prove every open: Int {
    next.line_break(open) == lasting_break(depth, requests + [byte], open)
  } by {
    if byte == codes.Code.end_list.byte and before.depth > 0 {
      outer = min(open, before.depth - 1)
      prove next.line_break(open) == lasting.line_break(outer)
    } else {
      gap = lasting.line_break(open)
      prove next.line_break(open)
        == if before.empty_depth() > open { gap } else { gap.merge(rules.line_break(byte)) }
    }
  }
}

pub proof fn strongest_lasts(lasting: LastingBreaks, depth: Int, requests: [u8], now: Size) {
  require lasting.sums_up(depth, requests) and now == asked(depth, requests).depth
  claim lasting.has_list_end == asked(depth, requests).has_list_end
  claim lasting.strongest() == gap_before_mark(depth, requests)
}
