// Why a Breaks comes to the gaps that the rules give.

part of breaks

// Whether no list that's deeper than this could take back a line break.
pub spec fn Breaks.is_within(self, depth: Int) -> Bool {
  @line.is_within(depth) and @newline.is_within(depth) and @paragraph.is_within(depth)
}

// The line break that would be left if only the first `open` lists stayed open.
spec fn Breaks.line_break(self, open: Int) -> Gap {
  if @paragraph.lasts(open) { return :paragraph }
  if @newline.lasts(open) { return :newline }
  if @line.lasts(open) { :line } else { :nothing }
}

pub spec fn Breaks.sums_up(self, depth: Int, requests: [u8]) -> Bool {
  opaque

  all = asked(depth, requests)
  @strongest == rules.strongest(depth, requests)
    and @has_list_end == all.has_list_end
    and @has_space == (all.space is :firm)
    and @is_within(all.depth)
    and every open: Int { @line_break(open) == lasting_break(depth, requests, open) }
}

// What one more request makes of it, after some that came to `before`.
pub spec fn Breaks.then(self, request: u8, before: Asked) -> Breaks {
  var next = self
  depth = Size.of(before.depth) else return self
  if request == codes.Code.end_list.byte and depth > 0 {
    next.end_list(depth)
  } else {
    next.request(next_gap(:nothing, depth, request), before.empty_depth())
  }

  next
}

// What `prepend` makes of it.
pub spec fn Breaks.after(self, earlier: Breaks) -> Breaks {
  var all = self
  all.prepend(earlier)
  all
}

pub proof fn no_breaks(depth: Int) { claim Breaks.new().sums_up(depth, []) }

pub proof fn one_more_break(breaks: Breaks, depth: Int, requests: [u8], byte: u8) {
  // The code counts open lists in a Size, though the rules have no limit.
  require breaks.sums_up(depth, requests) and 0 <= asked(depth, requests).depth <= Size.largest()
  claim breaks.then(byte, asked(depth, requests)).sums_up(depth, requests + [byte])

  one_more_request(depth, requests, byte)
  before = asked(depth, requests)
  next = breaks.then(byte, before)
  prove every open: Int {
    next.line_break(open) == lasting_break(depth, requests + [byte], open)
  } by {
    if byte == codes.Code.end_list.byte and before.depth > 0 {
      outer = min(open, before.depth - 1)

      // Ending a list now leaves the same breaks as ending it later would.
      prove next.line_break(open) == breaks.line_break(outer)
    } else {
      gap = breaks.line_break(open)
      prove next.line_break(open)
        == if before.empty_depth() > open { gap } else { gap.merge(rules.line_break(byte)) }
    }
  }
}

// The breaks before an article needn't hear of the requests after it, unless one ends its own list.
pub proof fn prepending_can_wait(earlier: Breaks, later: Breaks, byte: u8, before: Asked) {
  require byte != codes.Code.end_list.byte
    or before.depth <= 0
    or earlier.is_within(before.depth - 1)
  claim later.then(byte, before).after(earlier) == later.after(earlier).then(byte, before)
}

// `now` is how many lists are open after the requests.
pub proof fn gaps_are_right(breaks: Breaks, depth: Int, requests: [u8], now: Size) {
  require breaks.sums_up(depth, requests) and now == asked(depth, requests).depth
  claim breaks.strongest == rules.strongest(depth, requests)
  claim breaks.has_list_end == asked(depth, requests).has_list_end
  claim breaks.is_within(now)
  claim breaks.lasting_gap() == gap_before_mark(depth, requests)
  claim breaks.last_gap() == rules.gap_at_end(depth, requests)
}
