// An article goes through two stages. It waits, unwritten, until visible text follows it. Then it's
// held in the draft as "a" until its word ends, and may get its "n".

part of writer

// It has to wait, since an article alone would make an empty list item count. These are the breaks
// and the capital from before it, so the writer's own are then the ones from after it.
type WaitingArticle {
  breaks: Breaks,
  capital: Wish,
  list_depth: Size,
  requests_before: ProofOnly<List<u8>>,
}

// An "a" in the draft, which may still need its "n".
type HeldArticle { position: Size, has_word: Bool = false }

fn Writer.request_article(edit self) {
  @drop_waiting_article()
  @styles.reserve()
  @waiting_article = WaitingArticle {
    breaks: replace(edit @breaks, Breaks.new()),
    capital: replace(edit @capital, Wish.unmade()),
    list_depth: @lists.depth(),
    requests_before: @requests,
  }
}

// The requests on either side of a dropped article become neighbors.
fn Writer.drop_waiting_article(edit self) {
  article = @waiting_article else return
  @breaks.prepend(article.breaks)
  @capital.merge(article.capital)
  @waiting_article = none
  @styles.end_reserved(edit @draft)
}

fn Writer.drop_stranded_article(edit self, run: Str) {
  proved require @is_sound() and @has_heard()
  claim @is_sound() and @input() == old @input()
  claim if @waiting_article is none {
    @is_ready_for_text() and @agrees_on(run)
  } else {
    @has_heard() and not @strands_article(run)
  }

  proof {
    gaps_are_right(@all_breaks(), @first_depth(), @requests, @lists.depth())
    if @waiting_article is some(article) {
      split_is_at_last_article(@first_depth(), article.requests_before, @requests)
    }
  }

  if @strands_article(run) { @drop_waiting_article() }
}

// Whether the waiting article was meant for a list or a clause that printed nothing. Before a word
// on the same line, it's taken to be that word's.
fn Writer.strands_article(self, run: Str) -> Bool {
  @waiting_article is not none
    and @breaks.has_list_end
    and (@breaks.strongest.ends_line() or gaps.is_closing(run))
}

// What was requested after the article is left waiting, for the text that comes next.
fn Writer.write_waiting_article(edit self) {
  proved require @is_sound() and @has_heard() and @waiting_article is not none
  claim @is_sound() and @is_ready_for_text() and @input() == old @input()
  claim @is_after_article() and @asked().article_depth is none
  claim @breaks.has_list_end == old @breaks.has_list_end
  claim @asked().has_list_end == @breaks.has_list_end
  claim strongest(@first_depth(), @requests) == old @breaks.strongest

  article = @waiting_article.take() else never
  text = if article.capital.is_made() { "A" } else { "a" }
  @end_word()
  @settle_before_joint()
  piece = @write_separator(article.breaks.strongest, text)
  @styles.begin_reserved(edit @draft)
  @draft.add(text)
  @styles.end_reserved(edit @draft)
  @record(
    article.requests_before,
    :article,
    proof_only([Code.article.byte]),
    proof_only(Piece { ..piece, shown: text }),
  )
  @requests = proof_only(after_article(article.requests_before, @requests))
  @settle_article(@draft.end())  // This article is the next word for any before it.
  @ledger = proof_only(@ledger.with_article_held())
  @held_article = HeldArticle { position: @draft.end() - 1 }
  @breaks.request(:space, @lists.empty_depth())
}

// Settles the held article, if its word ends in the text that's been written since a position.
fn Writer.follow_word(edit self, since: Size) {
  proved require @is_recorded()
    and rules.last_kind(@ledger.scraps) is :text
    and @draft.can_cut_at(since)
  proved require if @held_article is some(article) {
    article.position < since
      and article.is_waiting_after(@draft.written[article.position + 1..since])
  }

  claim @is_sound()
    and @ledger.scraps == old @ledger.scraps
    and @ledger.promised == old @ledger.promised

  edit article = @held_article else return
  proof {
    seen = @draft.written[article.position + 1..since]
    phrase_is_the_rest(@ledger)
    words_join(seen, @draft.written[since..])
  }

  var at = since
  if not article.has_word {
    at += words.start(@draft.between(at, @draft.end()))
    article.has_word = at < @draft.end()
  }

  at += words.end(@draft.between(at, @draft.end()))
  if at < @draft.end() { @settle_article(at) }
}

fn Writer.end_word(edit self) {
  proved require @is_sound() and not @is_after_article()
  claim @is_sound() and @has_only_settled(old self, :word)
  claim @held_article?.has_word != true

  proof phrase_is_the_rest(@ledger)
  if @held_article is some(article) and article.has_word { @settle_article(@draft.end()) }
}

// Only the part of the word that fits in the holding buffer counts, even if more has arrived.
fn Writer.settle_article(edit self, word_end: Size) {
  proved require @is_recorded() and @draft.can_cut_at(word_end)
  proved require if @held_article is some(article) {
    article.position < word_end
      and if @ledger.ends_with_new_article() {
        not words.has_word(@ledger.phrase())
      } else {
        not @is_after_article()
          and word_end == article.position + 1 + words.first_word_end(@ledger.phrase())
      }
  }

  claim @is_recorded() and @held_article is none and @draft.end() >= old @draft.end()
  claim @ledger.ends_with_new_article() == (old @ledger).ends_with_new_article()
  claim @ledger.scraps == old @ledger.scraps
    and @ledger.promised == (old @ledger).promise_to_settle()

  position = @held_article.take()?.position else return
  if word_end - position > @hold_limit { @count_guesses(1) }
  after = @draft.between(position + 1, word_end).first_bytes(@hold_limit)
  word = after[words.start(after)..]
  article = @english.article_for(word)
  prove rules.suits(article, @ledger.phrase(), @english, @hold_limit) by {
    phrase = @ledger.phrase()
    if words.has_word(phrase) and words.first_word_end(phrase) < @hold_limit {
      phrase_is_the_rest(@ledger)
      cutting_after_word(phrase)
      prove word == phrase[words.first_start(phrase)..words.first_word_end(phrase)]
    }
  }

  @ledger = proof_only(@ledger.with_article_settled(position, article))
  if article is :a { return }
  is_capital = @draft.byte_at(position) == 'A'
  @draft.replace(position, if is_capital { "An" } else { "an" })
}
