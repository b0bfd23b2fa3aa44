// Reads text and codes, and writes prose into the holding buffer. `stet doc writer.stet --code`
// prints it without its proofs.

part proofs/writer

import unicode
import ./breaks { Breaks, gaps_are_right, no_breaks, one_more_break, prepending_can_wait }
import ./codes { Code }
import ./draft { Draft, grow_alike }
import ./english { English }
import ./exceptions { Exceptions }
import ./gaps { Gap }
import ./ledger { Ledger, Setup, phrase_is_the_rest }
import ./limits { out_of_room }
import ./lists { LastJoint, Lists }
import ./proofs/requests {
  after_article, is_split, next_gap, no_break_is_made_up, no_requests, one_more_request,
  split_begins, split_goes_on, split_is_at_last_article,
}
import ./proofs/scanning { blanks_have_no_word, cutting_after_word, words_join }
import ./prose { Prose }
import ./rules {
  Asked, Kind, Piece, Scrap, are_requests, asked, is_capitalized, is_run, passage_end, strongest,
}
import ./runs
import ./styles { Styles }
import ./trailing { Wish }
import ./words

// An article isn't written until visible text follows it, since an article alone would make an
// empty list item count. This is what had been requested before it.
type WaitingArticle {
  breaks: Breaks,
  capital: Wish,
  list_depth: Size,
  requests_before: ProofOnly<List<u8>>,
}

// An "a" in the draft, which may still need its "n".
type HeldArticle { position: Size, has_word: Bool = false }

pub type Writer {
  pub readonly hold_limit: Size,
  pub readonly guesses: Size = 0,
  draft: Draft = Draft.new(),
  has_text: Bool = false,  // Whether this passage has anything visible yet.
  breaks: Breaks = Breaks.new(),
  capital: Wish = Wish.unmade(),
  styles: Styles = Styles.new(),
  lists: Lists,
  english: English,
  waiting_article: WaitingArticle? = none,
  held_article: HeldArticle? = none,

  pub readonly ledger: ProofOnly<Ledger>,
  // What's been read since its last scrap.
  pub readonly requests: ProofOnly<List<u8>> = proof_only([]),
}

pub spec fn Writer.input(self) -> [u8] { @ledger.input() + @requests }

pub spec fn Writer.output(self) -> [u8] { @draft.released }

// Whether the byte at a position is a separator or an article that later text could still change.
pub spec fn Writer.is_unsettled_at(self, position: Int) -> Bool {
  needed = rules.ending_needed(@ledger.phrase(), @hold_limit)
  (@ledger.article_position() == position
      and rules.ending_in(@first_depth(), @requests).rank < needed.rank)
    or any level in 0..@asked().lowest { @ledger.has_joint_at(position, level) }
}

pub fn Writer.new(take exceptions: Exceptions, serial_comma: Bool, hold_limit: Size) -> Writer {
  english = English.new(exceptions)
  empty: ProofOnly<Ledger> = proof_only(Ledger.empty(Setup { english, hold_limit }))
  Writer { hold_limit, lists: Lists.new(serial_comma), english, ledger: empty }
}

pub fn Writer.finish(edit self, edit out: Prose) {
  proved require @is_sound() and @has_heard()
  claim @is_sound() and @has_heard()
  claim if (old out).has_sound_marks() { out.has_sound_marks() }
  claim @held() == 0
  claim grow_alike(old @output(), @output(), old out.text, out.text)
  claim @input() == old @input() + [passage_end] and @requests == ""

  proof gaps_are_right(@all_breaks(), @first_depth(), @requests)
  @drop_waiting_article()
  @settle_everything()
  @styles.finish(edit @draft)
  @write_last_gap()
  proof no_requests(0)
  proof no_breaks(0)
  @capital = Wish.unmade()
  @draft.release(@draft.end(), edit out)
}

fn Writer.settle_everything(edit self) {
  proved require @is_sound() and not @is_after_article()
  claim @is_sound() and @ledger.scraps == old @ledger.scraps
  claim @held_article is none and @lists.depth() == 0 and @lists.held_joints().size == 0

  proof phrase_is_the_rest(@ledger)
  @settle_article(@draft.end())
  for done in 0..@lists.depth() {
    invariant @is_sound() and @held_article is none and @lists.depth() == old @lists.depth() - done

    @end_list()
  }
}

fn Writer.write_last_gap(edit self) {
  proved require @is_sound()
    and are_requests(@requests)
    and @breaks.last_gap() == rules.gap_at_end(@first_depth(), @requests)
  proved require rules.last_kind(@ledger.scraps) == (if @has_text { Kind.text } else { Kind.end })
  proved require @held_article is none and @lists.held_joints().size == 0
  claim @is_sound() and @ledger.promised is :nothing and rules.last_kind(@ledger.scraps) is :end
  claim @input() == old @input() + [passage_end] and @requests == ""
  claim not @has_text and @breaks == Breaks.new()

  gap = if @has_text { @breaks.last_gap().text } else { "" }
  @draft.add(gap)
  @record(
    @requests,
    :end,
    proof_only([passage_end]),
    proof_only(Piece { separator: "", gap, shown: "" }),
  )
  @has_text = false
  @forget_requests()
}

pub fn Writer.held(self) -> Size { @draft.size() }

pub fn Writer.is_in_list(self) -> Bool { @lists.depth() > 0 }

pub fn Writer.release(edit self, edit out: Prose) {
  proved require @is_sound() and @has_heard()
  claim @is_sound() and @has_heard()
  claim if (old out).has_sound_marks() { out.has_sound_marks() }
  claim @held() <= @hold_limit and (@held() == 0 or @is_unsettled_at(@output().size))
  claim @ledger.scraps == old @ledger.scraps
  claim grow_alike(old @output(), @output(), old out.text, out.text)

  @enforce_limit()
  proof phrase_is_the_rest(@ledger)
  @draft.release(@first_held(), edit out)
}

fn Writer.first_held(self) -> Size {
  @lists.oldest_joint()?.position else @held_article?.position else @draft.end()
}

// Returns how much of the block it has read.
pub fn Writer.read_block(edit self, block: Str, stops_at_clause: Bool) -> Size {
  proved require @is_sound() and @has_heard()
  claim @is_sound() and @has_heard()
  claim block.is_boundary(result)
  claim result == block.size or (stops_at_clause and block[result] == Code.clause.byte)
  claim @input() == old @input() + block.bytes[..result]

  // So a run has no codes in it, and a request is a whole character.
  proof codes.only_low_bytes_are_requests()
  var at = 0
  while at < block.size {
    // Between runs and requests, the writer is in a state that could end a push.
    invariant @is_sound() and @has_heard() and block.is_boundary(at)

    // No byte is skipped or read twice.
    invariant @input() == old @input() + block.bytes[..at]

    var end = at + 1
    if codes.meanings[block[at]] is :text {
      // A list's first own comma is read just as if a fragment had ended there.
      end = runs.end(block, at, stops_at_comma: @lists.seeks_own_comma())
      @write_run(block[at..end])
    } else if block[at] == Code.clause.byte and stops_at_clause {
      break
    } else {
      @read_request(block[at])
    }

    at = end
  }

  at
}

fn Writer.read_request(edit self, byte: u8) {
  proved require @is_sound() and @has_heard() and not rules.is_visible(byte)
  claim @is_sound() and @input() == old @input() + [byte]
  claim @has_heard()

  proof {
    one_more_request(@first_depth(), @requests, byte)
    one_more_break(@all_breaks(), @first_depth(), @requests, byte)
    gaps_are_right(@all_breaks(), @first_depth(), @requests)
    no_requests(@lists.depth())
    split_begins(@first_depth(), @requests)
    if @waiting_article is some(article) {
      split_goes_on(@first_depth(), article.requests_before, @requests, byte)
      if byte != Code.end_list.byte or article.list_depth < @lists.depth() {
        prepending_can_wait(article.breaks, @breaks, byte, @nesting())
      }
    }
  }

  @act_on(byte)
  @requests = proof_only(@requests + [byte])
}

fn Writer.act_on(edit self, byte: u8) {
  spec ends_word = next_gap(:nothing, old @lists.depth(), byte) is not :nothing

  proved require @is_sound() and not @is_after_article() and not rules.is_visible(byte)
  claim @is_sound() and @has_only_settled(old self, if ends_word { :word } else { :nothing })
  claim if ends_word { @held_article?.has_word != true }
  claim @nesting()
    == Asked { ..(old self).nesting().then(byte), has_list_end: false, space: :unasked }
  claim if @waiting_article is some(now) {
    if byte == Code.article.byte {
      now.requests_before == @requests
        and now.breaks == old @all_breaks()
        and @breaks == Breaks.new()
    } else {
      old @waiting_article is some(was)
        and now.requests_before == was.requests_before
        and now.breaks == was.breaks
        and @breaks == (old @breaks).then(byte, old @nesting())
    }
  } else {
    @breaks == (old @all_breaks()).then(byte, old @nesting())
  }

  match codes.meanings[byte] {
    :text => never
    :space => @request_gap(:space)
    :newline => @request_gap(:newline)
    :code(code) => @obey(code)
  }
}

fn Writer.obey(edit self, code: Code) {
  proved require @is_sound() and not @is_after_article()

  match code {
    :article => @request_article()
    :sentence => @capital.make(@lists.empty_depth())
    :line => @request_gap(:line)
    :paragraph => @request_gap(:paragraph)
    :italic => @styles.turn_on(:italic)
    :end_italic => @styles.turn_off(:italic, edit @draft)
    :bold => @styles.turn_on(:bold)
    :end_bold => @styles.turn_off(:bold, edit @draft)
    :underline => @styles.turn_on(:underline)
    :end_underline => @styles.turn_off(:underline, edit @draft)
    :fixed => @styles.turn_on(:fixed)
    :end_fixed => @styles.turn_off(:fixed, edit @draft)
    :list => @lists.begin(:all_of)
    :choice => @lists.begin(:one_of)
    :item => if @lists.depth() > 0 { @end_item() } else { @request_gap(:space) }
    :end_list => if @lists.depth() > 0 {
      @end_item()
      @breaks.end_list(@lists.depth())
      @capital.end_list(@lists.depth())
      @end_list()
    }
    // The writer is never inside a clause, so these mean nothing to it.
    :clause | :end_clause | :if_none | :if_one | :if_many | :if_any => {}
  }
}

inline fn Writer.request_gap(edit self, gap: Gap) {
  proved require @is_sound() and not @is_after_article()

  @end_word()
  @breaks.request(gap, @lists.empty_depth())
}

fn Writer.request_article(edit self) {
  @drop_waiting_article()
  @styles.reserve()
  @waiting_article = WaitingArticle {
    breaks: replace(edit @breaks, Breaks.new()),
    capital: replace(edit @capital, Wish.unmade()),
    list_depth: @lists.depth(),
    requests_before: @requests,
  }
}

// The requests on either side of a dropped article become neighbors.
fn Writer.drop_waiting_article(edit self) {
  article = @waiting_article.take() else return
  @breaks.prepend(article.breaks)
  @capital.merge(article.capital)
  @styles.end_reserved(edit @draft)
}

fn Writer.end_item(edit self) {
  require @lists.depth() > 0

  // An article from before the list goes on waiting, as in "an old and rusty key".
  if @waiting_article?.list_depth == @lists.depth() { @drop_waiting_article() }
  @lists.next_item()
}

fn Writer.end_list(edit self) {
  require @lists.depth() > 0
  proved require @is_sound() and not @is_after_article()
  claim @is_sound() and @has_only_settled(old self, :nothing)
  claim @lists.is_ended_from(old @lists)

  @enforce_limit()
  spec levels = @lists.levels
  LastJoint { joint, text } = @lists.end() else return
  at = joint.position
  if joint.has_mark { @draft.replace(at, text) } else { @draft.insert(at, text) }
  @ledger = proof_only(@ledger.with_separator(at, joint.size(), levels[levels.size - 1], text))
  if edit @held_article is some(article) { article.position += text.size - joint.size() }
}

// Gives up the choices that hold back too much. This also runs before a joint is settled, or the
// prose would depend on where the fragments happened to end.
fn Writer.enforce_limit(edit self) {
  proved require @is_sound() and not @is_after_article()
  claim @is_sound() and @has_only_settled(old self, :nothing)
  claim @draft.end() - @first_held() <= @hold_limit

  proof phrase_is_the_rest(@ledger)
  earliest = @draft.end() - @hold_limit
  if @held_article is some(article) and article.position < earliest {
    @settle_article(@draft.end())
  }

  @count_guesses(@lists.give_up_before(@draft.end() - @hold_limit))
}

pub fn Writer.count_guesses(edit self, count: Size) {
  @guesses = Size.of(@guesses + count) else out_of_room()
}

// Writes visible text, after everything that was waiting for it.
fn Writer.write_run(edit self, run: Str) {
  proved require @is_sound() and @has_heard() and is_run(run)
  claim @is_sound() and @has_heard() and @input() == old @input() + run.bytes

  @drop_stranded_article(run)
  if @lists.has_possible_own_comma() and @has_break_before(run) { @begin_semicolons() }
  if @waiting_article is not none { @write_waiting_article() }
  @write_text(run)
}

fn Writer.drop_stranded_article(edit self, run: Str) {
  proved require @is_sound() and @has_heard()
  claim @is_sound() and @input() == old @input()
  claim if @waiting_article is none {
    @is_ready_for_text() and @agrees_on(run)
  } else {
    @has_heard() and not @strands_article(run)
  }

  proof {
    gaps_are_right(@all_breaks(), @first_depth(), @requests)
    if @waiting_article is some(article) {
      split_is_at_last_article(@first_depth(), article.requests_before, @requests)
    }
  }

  if @strands_article(run) { @drop_waiting_article() }
}

// Whether the waiting article was meant for a list or a clause that printed nothing. Before a word
// on the same line, it's taken to be that word's.
fn Writer.strands_article(self, run: Str) -> Bool {
  @waiting_article is not none
    and @breaks.has_list_end
    and (@breaks.strongest.ends_line() or gaps.is_closing(run))
}

// Whether the requests give a break before this text, or before its article if it has one.
fn Writer.has_break_before(self, run: Str) -> Bool {
  (@waiting_article?.breaks.strongest else @breaks.gap_before(run)) is not :nothing
}

// Only the joint before this item can still change, since a list's earlier ones aren't held.
fn Writer.begin_semicolons(edit self) {
  require @lists.has_possible_own_comma()
  proved require @is_sound() and not @is_after_article()
  claim @is_sound() and @has_only_settled(old self, :nothing) and @input() == old @input()
  claim @nesting() == old @nesting()

  @enforce_limit()
  comma = @lists.note_own_comma() else return
  @draft.replace(comma, ";")
  @ledger = proof_only(@ledger.with_separator(comma, 1, @lists.levels[@lists.levels.size - 1], ";"))
}

inline fn Writer.write_text(edit self, run: Str) {
  proved require @is_sound() and @is_ready_for_text() and @agrees_on(run) and is_run(run)
  claim @is_sound() and @has_heard() and @input() == old @input() + run.bytes

  proof no_requests(@lists.depth())
  proof no_breaks(@lists.depth())
  proof no_break_is_made_up(@first_depth(), @requests, @lists.depth())
  @settle_before_joint()
  piece = @write_separator(@breaks.gap_before(run), run)
  @styles.begin(edit @draft)
  start = @draft.end()
  proof if @held_article is some(article) {
    phrase_is_the_rest(@ledger)
    prove piece.separator == "" and rules.is_gap(piece.gap)
    prove @draft.written[article.position + 1..] == @ledger.phrase() + piece.gap
    prove not article.has_word or piece.gap == ""
    blanks_have_no_word(piece.gap)
    words_join(@ledger.phrase(), piece.gap)
    prove article.is_waiting_after(@ledger.phrase() + piece.gap)
  }

  if @capital.is_made() { @write_capitalized(run) } else { @draft.add(run) }
  @record(
    @requests,
    :text,
    proof_only(run.bytes),
    proof_only(Piece { ..piece, shown: @draft.written[start..] }),
  )
  @forget_requests()
  @follow_word(start)
}

// This makes sure that a held article always comes after every held joint.
fn Writer.settle_before_joint(edit self) {
  proved require @is_sound() and not (@is_after_article() and @lists.needs_joint())
  claim @is_sound()
    and @has_only_settled(old self, if @lists.needs_joint() { :phrase } else { :nothing })
  claim if @lists.needs_joint() { @held_article is none }

  proof phrase_is_the_rest(@ledger)
  if not @lists.needs_joint() { return }
  @settle_article(@draft.end())
  @enforce_limit()
}

// Writes the joint and the gap that come before some visible text, and returns them.
fn Writer.write_separator(edit self, requested: Gap, next: Str) -> ProofOnly<Piece> {
  proved require @lists.has_joints_in(@draft) and (@has_text or not @lists.needs_joint())
  claim @lists.has_joints_in(@draft)
  claim result.separator == (old @lists).next_separator()
  claim result.gap == (old self).printed_gap(requested)
  claim @lists.depth() == @lists.started() == old @lists.depth() and not @lists.needs_joint()
  claim @has_text
  claim @lists.depth() == 0 or @lists.follows_typed_comma() == (next.bytes.last() == ',')
  claim @draft.written == old @draft.written + result.separator + result.gap
  claim every at, joint in @lists.held_joints() {
    level = @lists.levels[at]
    if old @lists.needs_joint() and at == @lists.levels.size - 1 {
      joint.position == old @draft.written.size and level == old @lists.started() - 1
    } else {
      (old @lists).held_joints().get(at) == joint
        and (old @lists).levels.get(at) == level
        and level < old @lists.started() - if old @lists.needs_joint() { 1 } else { 0 }
    }
  }

  var wanted = requested
  if @lists.needs_joint() {
    @lists.write_joint(edit @draft)
    wanted = wanted.merge(:space)
  }

  @lists.note_text(next)
  gap = if @has_text { wanted.text } else { "" }
  @draft.add(gap)
  @has_text = true
  proof_only(Piece { separator: (old @lists).next_separator(), gap, shown: "" })
}

// What was requested after the article is left waiting, for the text that comes next.
fn Writer.write_waiting_article(edit self) {
  proved require @is_sound() and @has_heard() and @waiting_article is not none
  claim @is_sound() and @is_ready_for_text() and @input() == old @input()
  claim @is_after_article() and @asked().article_depth is none
  claim @breaks.has_list_end == old @breaks.has_list_end
  claim @asked().has_list_end == @breaks.has_list_end
  claim strongest(@first_depth(), @requests) == old @breaks.strongest

  article = @waiting_article.take() else never
  text = if article.capital.is_made() { "A" } else { "a" }
  @end_word()
  @settle_before_joint()
  piece = @write_separator(article.breaks.strongest, text)
  @styles.begin_reserved(edit @draft)
  @draft.add(text)
  @styles.end_reserved(edit @draft)
  @record(
    article.requests_before,
    :article,
    proof_only([Code.article.byte]),
    proof_only(Piece { ..piece, shown: text }),
  )
  @requests = proof_only(after_article(article.requests_before, @requests))
  @settle_article(@draft.end())  // This article is the next word for any before it.
  @ledger = proof_only(@ledger.with_article_held())
  @held_article = HeldArticle { position: @draft.end() - 1 }
  @breaks.request(:space, @lists.empty_depth())
}

// Adds the piece that has just been written to the ledger, which only takes one that keeps the
// rules.
fn Writer.record(
  edit self,
  requests: ProofOnly<List<u8>>,
  kind: Kind,
  typed: ProofOnly<List<u8>>,
  piece: ProofOnly<Piece>,
) {
  spec scrap = Scrap {
    follows: rules.last_kind(old @ledger.scraps),
    follows_comma: rules.ends_with_comma(old @ledger.scraps),
    depth: old @first_depth(),
    requests,
    kind,
    typed,
  }

  proved require @ledger.can_take(scrap, piece)

  @ledger = proof_only(@ledger.with_piece(scrap, piece))
}

// Call this once all the requests have been written.
inline fn Writer.forget_requests(edit self) {
  @breaks = Breaks.new()
  @requests = proof_only([])
}

// Settles the held article, if its word ends in the text that's been written since a position.
fn Writer.follow_word(edit self, since: Size) {
  proved require @is_recorded()
    and rules.last_kind(@ledger.scraps) is :text
    and @draft.can_cut_at(since)
  proved require if @held_article is some(article) {
    article.position < since
      and article.is_waiting_after(@draft.written[article.position + 1..since])
  }

  claim @is_sound()
    and @ledger.scraps == old @ledger.scraps
    and @ledger.promised == old @ledger.promised

  edit article = @held_article else return
  proof {
    seen = @draft.written[article.position + 1..since]
    phrase_is_the_rest(@ledger)
    words_join(seen, @draft.written[since..])
  }

  var at = since
  if not article.has_word {
    at += words.start(@draft.between(at, @draft.end()))
    article.has_word = at < @draft.end()
  }

  at += words.end(@draft.between(at, @draft.end()))
  if at < @draft.end() { @settle_article(at) }
}

fn Writer.end_word(edit self) {
  proved require @is_sound() and not @is_after_article()
  claim @is_sound() and @has_only_settled(old self, :word)
  claim @held_article?.has_word != true

  proof phrase_is_the_rest(@ledger)
  if @held_article is some(article) and article.has_word { @settle_article(@draft.end()) }
}

// Only the part of the word that fits in the holding buffer counts, even if more has arrived.
fn Writer.settle_article(edit self, word_end: Size) {
  proved require @is_recorded() and @draft.can_cut_at(word_end)
  proved require if @held_article is some(article) {
    article.position < word_end
      and if @ledger.ends_with_new_article() {
        not words.has_word(@ledger.phrase())
      } else {
        not @is_after_article()
          and word_end == article.position + 1 + words.first_word_end(@ledger.phrase())
      }
  }

  claim @is_recorded() and @held_article is none and @draft.end() >= old @draft.end()
  claim @ledger.ends_with_new_article() == (old @ledger).ends_with_new_article()
  claim @ledger.scraps == old @ledger.scraps
    and @ledger.promised == (old @ledger).promise_to_settle()

  position = @held_article.take()?.position else return
  if word_end - position > @hold_limit { @count_guesses(1) }
  after = @draft.between(position + 1, word_end).first_bytes(@hold_limit)
  word = after[words.start(after)..]
  article = @english.article_for(word)
  prove rules.suits(article, @ledger.phrase(), @english, @hold_limit) by {
    phrase = @ledger.phrase()
    if words.has_word(phrase) and words.first_word_end(phrase) < @hold_limit {
      phrase_is_the_rest(@ledger)
      cutting_after_word(phrase)
      prove word == phrase[words.first_start(phrase)..words.first_word_end(phrase)]
    }
  }

  @ledger = proof_only(@ledger.with_article_settled(position, article))
  if article is :a { return }
  is_capital = @draft.byte_at(position) == 'A'
  @draft.replace(position, if is_capital { "An" } else { "an" })
}

fn Writer.write_capitalized(edit self, text: Str) {
  claim (old @draft.written).is_prefix_of(@draft.written)
  claim @draft.written[old @draft.written.size..] == text
    or is_capitalized(text, @draft.written[old @draft.written.size..])

  start = words.start(text)
  @draft.add(text[..start])
  var rest = text[start..]
  first = rest.next_char() else {
    @capital.make(0)  // It goes on waiting, but the item that asked for it is no longer trailing.
    return
  }

  @draft.add_char(unicode.title_char(first))
  @draft.add(rest)

  // This names the one character that `is_capitalized` allows to change.
  prove rules.has_capital_at(
    text,
    @draft.written[old @draft.written.size..],
    start,
    unicode.title_char(first),
  )
  @capital = Wish.unmade()
}
