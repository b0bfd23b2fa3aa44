// What's true of a Writer from one step to the next.

part of writer

// Whether the ledger has just what's been written, and agrees on where the placeholders are.
spec fn Writer.is_recorded(self) -> Bool {
  @ledger.output() == @draft.written
    and identical(@ledger.setup, Setup { english: @english, hold_limit: @hold_limit })
    and @lists.has_joints_in(@draft)
    and (every at, joint in @lists.held_joints() {
      @ledger.has_joint_at(joint.position, @lists.levels[at])
    })
    and if @held_article is some(article) {
      @ledger.article_position() == Int(article.position)
        and @draft.holds_ascii_at(article.position)
        and every joint in @lists.held_joints() { joint.position < article.position }
    } else {
      @ledger.article_position() is none
    }
}

// The same, and an article is only held if its word hasn't ended in what's been written.
pub spec fn Writer.is_sound(self) -> Bool {
  @is_recorded()
    and not @ledger.ends_with_new_article()
    and if @held_article is some(article) { article.is_waiting_after(@ledger.phrase()) }
}

spec fn HeldArticle.is_waiting_after(self, phrase: [u8]) -> Bool {
  words.first_word_end(phrase) == phrase.size and @has_word == words.has_word(phrase)
}

// Whether no article was settled on more than this ending, and none is held that it would settle.
spec fn Writer.has_ended(self, ending: rules.Ending) -> Bool {
  @ledger.promised.rank <= ending.rank and (ending is :nothing or @held_article?.has_word != true)
}

// Whether all that may have happened to the ledger is that placeholders were settled.
spec fn Writer.has_only_settled(self, before: Writer, ending: rules.Ending) -> Bool {
  @ledger.scraps == before.ledger.scraps
    and @ledger.promised.rank <= max(before.ledger.promised.rank, ending.rank)
    and (@held_article is none or @held_article?.has_word == before.held_article?.has_word)
}

spec fn Writer.is_after_article(self) -> Bool { rules.last_kind(@ledger.scraps) is :article }

// Whether the state sums up the requests that are waiting for text.
pub spec fn Writer.has_heard(self) -> Bool {
  are_requests(@requests)
    and @nesting() == Asked { ..@asked(), has_list_end: false, space: :unasked }
    and @has_ended(rules.ending_in(@first_depth(), @requests))
    and @all_breaks().sums_up(@first_depth(), @requests)
    and @knows_of_comma()
    and rules.last_kind(@ledger.scraps) == (if @has_text { Kind.text } else { Kind.end })
    and if @waiting_article is some(article) { article.splits(@first_depth(), @requests, @breaks) }
}

// Whether the lists know if the last text ends with a comma, wherever a separator could follow it.
spec fn Writer.knows_of_comma(self) -> Bool {
  @lists.started() == 0 or @lists.follows_typed_comma() == rules.ends_with_comma(@ledger.scraps)
}

spec fn Writer.nesting(self) -> Asked {
  Asked {
    depth: @lists.depth(),
    lowest: @lists.started(),
    has_new_item: @lists.needs_joint(),
    article_depth: @waiting_article?.list_depth,
  }
}

// The breaks that there would be if the waiting article were dropped.
spec fn Writer.all_breaks(self) -> Breaks {
  if @waiting_article is some(article) { @breaks.after(article.breaks) } else { @breaks }
}

// Whether this article has the breaks from its own side of the requests, and `later` has the rest.
spec fn WaitingArticle.splits(self, depth: Int, requests: [u8], later: Breaks) -> Bool {
  after = after_article(@requests_before, requests)
  is_split(depth, @requests_before, requests)
    and asked(depth, requests).article_depth == Int(@list_depth)
    and @list_depth <= asked(depth, requests).depth
    and @breaks.strongest == strongest(depth, @requests_before)
    and @breaks.is_within(@list_depth)
    and later.strongest == strongest(@list_depth, after)
    and later.has_list_end == asked(@list_depth, after).has_list_end
}

// Whether the state has what a run of text needs to know, and no article has to come first.
spec fn Writer.is_ready_for_text(self) -> Bool {
  all = @asked()
  are_requests(@requests)
    and @lists.depth() == all.depth
    and @lists.needs_joint() == all.has_new_item
    and @has_text == (rules.last_kind(@ledger.scraps) is not :end)
    and @breaks.strongest == strongest(@first_depth(), @requests)
      .merge(if rules.last_kind(@ledger.scraps) is :article { :space } else { :nothing })
    and @has_ended(rules.ending_in(@first_depth(), @requests))
    and not (@is_after_article() and (all.has_new_item or @held_article?.has_word == true))
    and (not @is_after_article() or all.lowest == @first_depth())
    and (not all.has_new_item or @lists.started() == all.lowest)
    and (every level in @lists.levels { level < all.lowest })
    and @knows_of_comma()
    and @waiting_article is none
}

// Whether the state has what the rules give before this text: its article, and a closing mark's
// gap.
spec fn Writer.agrees_on(self, run: Str) -> Bool {
  (not @is_after_article() or not rules.strands_article(@first_depth(), @requests, run.bytes))
    and (if @asked().article_depth is some(depth) {
      rules.strands_article(depth, rules.after_last_article(@requests), run.bytes)
    })
    and if rules.begins_with_closing_mark(run.bytes) {
      @breaks.has_list_end == @asked().has_list_end
        and (not @breaks.has_list_end
          or @breaks.lasting_gap() == rules.gap_before_mark(@first_depth(), @requests))
    }
}

spec fn Writer.first_depth(self) -> Int { rules.depth_after(@ledger.scraps) }

spec fn Writer.asked(self) -> Asked { asked(@first_depth(), @requests) }

spec fn Writer.printed_gap(self, requested: Gap) -> [u8] {
  gap = if @lists.needs_joint() { requested.merge(:space) } else { requested }
  if @has_text { gap.text } else { "" }
}
