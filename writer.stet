// Turns text and codes into prose in the holding buffer. This file has the state, the writing of a
// run of text, and the release of what's settled. Each other job has a part in writer/.
// `stet doc writer.stet --code` prints it without its proofs.

part writer/reading, writer/articles, writer/separators, proofs/writer

import ./breaks { Breaks, gaps_are_right, no_breaks, one_more_break, prepending_can_wait }
import ./capitals { write_capitalized }
import ./codes { Code }
import ./draft { Draft, grow_alike }
import ./english { English }
import ./exceptions { Exceptions }
import ./gaps { Gap }
import ./ledger { Ledger, Setup, phrase_is_the_rest }
import ./limits { out_of_room }
import ./lists { LastJoint, Lists }
import ./proofs/requests {
  after_article, is_split, next_gap, no_break_is_made_up, no_requests, one_more_request,
  split_begins, split_goes_on, split_is_at_last_article,
}
import ./proofs/scanning { blanks_have_no_word, cutting_after_word, words_join }
import ./prose { Prose }
import ./rules { Asked, Kind, Piece, Scrap, are_requests, asked, is_run, passage_end, strongest }
import ./runs
import ./styles { Styles }
import ./trailing { Wish }
import ./words

pub type Writer {
  pub readonly hold_limit: Size,
  pub readonly guesses: Size = 0,
  draft: Draft = Draft.new(),
  has_text: Bool = false,  // Whether this passage has anything visible yet.
  breaks: Breaks = Breaks.new(),
  capital: Wish = Wish.unmade(),
  styles: Styles = Styles.new(),
  lists: Lists,
  english: English,
  waiting_article: WaitingArticle? = none,
  held_article: HeldArticle? = none,

  pub readonly ledger: ProofOnly<Ledger>,
  // What's been read since its last scrap.
  pub readonly requests: ProofOnly<List<u8>> = proof_only([]),
}

pub spec fn Writer.input(self) -> [u8] { @ledger.input() + @requests }

pub spec fn Writer.output(self) -> [u8] { @draft.released }

// Whether the byte at a position is a separator or an article that later text could still change.
pub spec fn Writer.is_unsettled_at(self, position: Int) -> Bool {
  needed = rules.ending_needed(@ledger.phrase(), @hold_limit)
  (@ledger.article_position() == position
      and rules.ending_in(@first_depth(), @requests).rank < needed.rank)
    or any level in 0..@asked().lowest { @ledger.has_joint_at(position, level) }
}

pub fn Writer.new(take exceptions: Exceptions, serial_comma: Bool, hold_limit: Size) -> Writer {
  english = English.new(exceptions)
  empty: ProofOnly<Ledger> = proof_only(Ledger.empty(Setup { english, hold_limit }))
  Writer { hold_limit, lists: Lists.new(serial_comma), english, ledger: empty }
}

pub fn Writer.finish(edit self, edit out: Prose) {
  proved require @is_sound() and @has_heard()
  claim @is_sound() and @has_heard()
  claim if (old out).has_sound_marks() { out.has_sound_marks() }
  claim @held() == 0
  claim grow_alike(old @output(), @output(), old out.text, out.text)
  claim @input() == old @input() + [passage_end] and @requests == ""

  proof gaps_are_right(@all_breaks(), @first_depth(), @requests, @lists.depth())
  @drop_waiting_article()
  @settle_everything()
  @styles.finish(edit @draft)
  @write_last_gap()
  proof no_requests(0)
  proof no_breaks(0)
  @capital = Wish.unmade()
  @draft.release(@draft.end(), edit out)
}

fn Writer.settle_everything(edit self) {
  proved require @is_sound() and not @is_after_article()
  claim @is_sound() and @ledger.scraps == old @ledger.scraps
  claim @held_article is none and @lists.depth() == 0 and @lists.held_joints().size == 0

  proof phrase_is_the_rest(@ledger)
  @settle_article(@draft.end())
  for done in 0..@lists.depth() {
    invariant @is_sound() and @held_article is none and @lists.depth() == old @lists.depth() - done

    @end_list()
  }
}

fn Writer.write_last_gap(edit self) {
  proved require @is_sound()
    and are_requests(@requests)
    and @breaks.last_gap() == rules.gap_at_end(@first_depth(), @requests)
  proved require rules.last_kind(@ledger.scraps) == (if @has_text { Kind.text } else { Kind.end })
  proved require @held_article is none and @lists.held_joints().size == 0
  claim @is_sound() and @ledger.promised is :nothing and rules.last_kind(@ledger.scraps) is :end
  claim @input() == old @input() + [passage_end] and @requests == ""
  claim not @has_text and @breaks == Breaks.new()

  gap = if @has_text { @breaks.last_gap().text } else { "" }
  @draft.add(gap)
  @record(
    @requests,
    :end,
    proof_only([passage_end]),
    proof_only(Piece { separator: "", gap, shown: "" }),
  )
  @has_text = false
  @forget_requests()
}

pub fn Writer.held(self) -> Size { @draft.size() }

pub fn Writer.is_in_list(self) -> Bool { @lists.depth() > 0 }

pub fn Writer.release(edit self, edit out: Prose) {
  proved require @is_sound() and @has_heard()
  claim @is_sound() and @has_heard()
  claim if (old out).has_sound_marks() { out.has_sound_marks() }
  claim @held() <= @hold_limit and (@held() == 0 or @is_unsettled_at(@output().size))
  claim @ledger.scraps == old @ledger.scraps
  claim grow_alike(old @output(), @output(), old out.text, out.text)

  @enforce_limit()
  proof phrase_is_the_rest(@ledger)
  @draft.release(@first_held(), edit out)
}

fn Writer.first_held(self) -> Size {
  @lists.oldest_joint()?.position else @held_article?.position else @draft.end()
}

// Gives up the choices that hold back too much. This also runs before a joint is settled, or the
// prose would depend on where the fragments happened to end.
fn Writer.enforce_limit(edit self) {
  proved require @is_sound() and not @is_after_article()
  claim @is_sound() and @has_only_settled(old self, :nothing)
  claim @draft.end() - @first_held() <= @hold_limit

  proof phrase_is_the_rest(@ledger)
  earliest = @draft.end() - @hold_limit
  if @held_article is some(article) and article.position < earliest {
    @settle_article(@draft.end())
  }

  @count_guesses(@lists.give_up_before(@draft.end() - @hold_limit))
}

pub fn Writer.count_guesses(edit self, count: Size) {
  @guesses = Size.of(@guesses + count) else out_of_room()
}

// Writes visible text, after everything that was waiting for it.
fn Writer.write_run(edit self, run: Str) {
  proved require @is_sound() and @has_heard() and is_run(run)
  claim @is_sound() and @has_heard() and @input() == old @input() + run.bytes

  @drop_stranded_article(run)
  if @lists.has_possible_own_comma() and @has_break_before(run) { @begin_semicolons() }
  if @waiting_article is not none { @write_waiting_article() }
  @write_text(run)
}

inline fn Writer.write_text(edit self, run: Str) {
  proved require @is_sound() and @is_ready_for_text() and @agrees_on(run) and is_run(run)
  claim @is_sound() and @has_heard() and @input() == old @input() + run.bytes

  proof no_requests(@lists.depth())
  proof no_breaks(@lists.depth())
  proof no_break_is_made_up(@first_depth(), @requests, @lists.depth())
  @settle_before_joint()
  piece = @write_separator(@breaks.gap_before(run), run)
  @styles.begin(edit @draft)
  start = @draft.end()
  proof if @held_article is some(article) {
    phrase_is_the_rest(@ledger)
    prove piece.separator == "" and rules.is_gap(piece.gap)
    prove @draft.written[article.position + 1..] == @ledger.phrase() + piece.gap
    prove not article.has_word or piece.gap == ""
    blanks_have_no_word(piece.gap)
    words_join(@ledger.phrase(), piece.gap)
    prove article.is_waiting_after(@ledger.phrase() + piece.gap)
  }

  if @capital.is_made() {
    write_capitalized(run, edit @capital, edit @draft)
  } else {
    @draft.add(run)
  }

  @record(
    @requests,
    :text,
    proof_only(run.bytes),
    proof_only(Piece { ..piece, shown: @draft.written[start..] }),
  )
  @forget_requests()
  @follow_word(start)
}

// Adds the piece that has just been written to the ledger, which only takes one that keeps the
// rules.
fn Writer.record(
  edit self,
  requests: ProofOnly<List<u8>>,
  kind: Kind,
  typed: ProofOnly<List<u8>>,
  piece: ProofOnly<Piece>,
) {
  spec scrap = Scrap {
    follows: rules.last_kind(old @ledger.scraps),
    follows_comma: rules.ends_with_comma(old @ledger.scraps),
    depth: old @first_depth(),
    requests,
    kind,
    typed,
  }

  proved require @ledger.can_take(scrap, piece)

  @ledger = proof_only(@ledger.with_piece(scrap, piece))
}

// Call this once all the requests have been written.
inline fn Writer.forget_requests(edit self) {
  @breaks = Breaks.new()
  @requests = proof_only([])
}
