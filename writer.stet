// Reads text and codes, and writes prose into the holding buffer.

import unicode
import ./codes { Code }
import ./draft { Draft }
import ./english { English }
import ./exceptions { Exceptions }
import ./gaps { Gap }
import ./limits { out_of_room }
import ./lists { Lists }
import ./prose { Prose }
import ./runs
import ./styles { Stack, Styles }
import ./words

// An article isn't written until visible text follows it, since an article alone would make an
// empty list item count. This is what had been requested before it.
type WaitingArticle { gap: Gap, wants_capital: Bool, styles: Stack, list_depth: Size }

// An "a" in the draft, which may still need its "n".
type HeldArticle { position: Size, has_word: Bool = false }

pub type Writer {
  pub readonly hold_limit: Size,
  pub readonly guesses: Size = 0,
  draft: Draft = Draft.new(),
  has_text: Bool = false,  // Whether this passage has anything visible yet.
  gap: Gap = :nothing,
  wants_capital: Bool = false,
  styles: Styles = Styles.new(),
  lists: Lists,
  english: English,
  waiting_article: WaitingArticle? = none,
  held_article: HeldArticle? = none,
}

// Whether each held position is that of a placeholder in the draft, with the article's last.
pub spec fn Writer.is_sound(self) -> Bool {
  @lists.has_commas_in(@draft)
    and if @held_article is some(article) {
      @draft.holds_ascii_at(article.position)
        and every comma in @lists.held_commas() { comma < article.position }
    }
}

pub fn Writer.new(take exceptions: Exceptions, serial_comma: Bool, hold_limit: Size) -> Writer {
  Writer { hold_limit, lists: Lists.new(serial_comma), english: English.new(exceptions) }
}

pub fn Writer.finish(edit self, edit out: Prose) {
  proved require @is_sound()
  claim @is_sound()
  claim if (old out).has_sound_marks() { out.has_sound_marks() }
  claim @held() == 0

  @drop_waiting_article()
  @settle_article(@draft.end())
  while @lists.depth() > 0 {
    invariant @is_sound() and @held_article is none
    decreases @lists.depth()

    @end_list()
  }

  @styles.finish(edit @draft)
  if @has_text { @draft.add(@gap.text) }
  @has_text = false
  @wants_capital = false
  @gap = :nothing
  @draft.release(@draft.end(), edit out)
}

pub fn Writer.held(self) -> Size { @draft.size() }

pub fn Writer.release(edit self, edit out: Prose) {
  proved require @is_sound()
  claim @is_sound()
  claim if (old out).has_sound_marks() { out.has_sound_marks() }
  claim @held() <= @hold_limit

  @enforce_limit()
  @draft.release(@lists.oldest_comma() else @held_article?.position else @draft.end(), edit out)
}

pub fn Writer.read_block(edit self, block: Str) {
  proved require @is_sound()
  claim @is_sound()

  var at = 0
  while at < block.size {
    invariant @is_sound() and block.is_boundary(at)

    var end = at + 1
    match codes.meanings[block[at]] {
      :text => {
        end = runs.end(block, at)
        @write_run(block[at..end])
      }
      :space => @request_gap(:space)
      :newline => @request_gap(:newline)
      :code(code) => @obey(code)
    }

    at = end
  }
}

fn Writer.obey(edit self, code: Code) {
  proved require @is_sound()
  claim @is_sound()

  match code {
    :article => @request_article()
    :sentence => @wants_capital = true
    :line => @request_gap(:line)
    :paragraph => @request_gap(:paragraph)
    :italic => @styles.turn_on(:italic)
    :end_italic => @styles.turn_off(:italic, edit @draft)
    :bold => @styles.turn_on(:bold)
    :end_bold => @styles.turn_off(:bold, edit @draft)
    :underline => @styles.turn_on(:underline)
    :end_underline => @styles.turn_off(:underline, edit @draft)
    :fixed => @styles.turn_on(:fixed)
    :end_fixed => @styles.turn_off(:fixed, edit @draft)
    :list => @lists.begin(:all_of)
    :choice => @lists.begin(:one_of)
    :item => if @lists.depth() > 0 { @end_item() } else { @request_gap(:space) }
    :end_list => if @lists.depth() > 0 {
      @end_item()
      @end_list()
      @loosen_gap()
    }
  }
}

fn Writer.request_gap(edit self, gap: Gap) {
  proved require @is_sound()
  claim @is_sound()

  @end_word()
  @gap = @gap.merge(gap)
}

fn Writer.loosen_gap(edit self) {
  @gap = @gap.loosened()
  if edit @waiting_article is some(article) { article.gap = article.gap.loosened() }
}

fn Writer.request_article(edit self) {
  proved require @is_sound()
  claim @is_sound()

  @end_word()
  @drop_waiting_article()
  @waiting_article = WaitingArticle {
    gap: replace(edit @gap, :nothing),
    wants_capital: replace(edit @wants_capital, false),
    styles: @styles.wanted,
    list_depth: @lists.depth(),
  }
}

// The requests on either side of a dropped article become neighbors.
fn Writer.drop_waiting_article(edit self) {
  article = @waiting_article.take() else return
  @gap = @gap.merge(article.gap)
  @wants_capital = @wants_capital or article.wants_capital
}

fn Writer.end_item(edit self) {
  require @lists.depth() > 0

  // An article from before the list goes on waiting, as in "an old and rusty key".
  if @waiting_article?.list_depth == @lists.depth() { @drop_waiting_article() }
  @lists.next_item()
}

fn Writer.end_list(edit self) {
  require @lists.depth() > 0
  proved require @is_sound()
  claim @is_sound()
  claim @lists.depth() == old @lists.depth() - 1

  @enforce_limit()
  before = @draft.end()
  @lists.end(edit @draft)
  if edit @held_article is some(article) { article.position += @draft.end() - before }
}

// Gives up the choices that hold back too much. This also runs before a comma is settled, or the
// prose would depend on where the fragments happened to end.
fn Writer.enforce_limit(edit self) {
  proved require @is_sound()
  claim @is_sound()

  earliest = @draft.end() - @hold_limit
  if @held_article is some(article) and article.position < earliest {
    @settle_article(@draft.end())
  }

  @count_guesses(@lists.give_up_before(@draft.end() - @hold_limit))
}

fn Writer.count_guesses(edit self, count: Size) {
  @guesses = Size.of(@guesses + count) else out_of_room()
}

// Writes visible text, after everything that was waiting for it.
fn Writer.write_run(edit self, run: Str) {
  proved require @is_sound()
  claim @is_sound()

  if @waiting_article.take() is some(article) { @write_article(article) }
  @write_separator(run)
  @styles.begin(edit @draft)
  start = @draft.end()
  if @wants_capital { @write_capitalized(run) } else { @draft.add(run) }
  @follow_word(start)
}

// Writes the comma and the gap that come before some visible text.
fn Writer.write_separator(edit self, next: Str) {
  proved require @is_sound()
  claim @is_sound()

  if @lists.needs_comma() {
    @settle_article(@draft.end())  // So a held article always comes after every held comma.
    @enforce_limit()
    @lists.write_comma(edit @draft)
    @gap = @gap.merge(:space)
  }

  @lists.note_text()
  if @has_text { @draft.add(@gap.before(next).text) }
  @has_text = true
  @gap = :nothing
}

fn Writer.write_article(edit self, article: WaitingArticle) {
  proved require @is_sound()
  claim @is_sound()

  gap_after = replace(edit @gap, article.gap)
  text = if article.wants_capital { "A" } else { "a" }
  @write_separator(text)
  @styles.begin_earlier(article.styles, edit @draft)
  @draft.add(text)
  @styles.end_earlier(article.styles, edit @draft)
  @settle_article(@draft.end())  // This article is the next word for any before it.
  @held_article = HeldArticle { position: @draft.end() - 1 }
  @gap = gap_after.merge(:space)
}

// Settles the held article, if its word ends in the text that's been written since a position.
fn Writer.follow_word(edit self, since: Size) {
  proved require @is_sound() and @draft.can_cut_at(since)
  proved require if @held_article is some(article) { article.position < since }
  claim @is_sound()

  edit article = @held_article else return
  var at = since
  if not article.has_word {
    at += words.start(@draft.between(at, @draft.end()))
    article.has_word = at < @draft.end()
  }

  at += words.end(@draft.between(at, @draft.end()))
  if at < @draft.end() { @settle_article(at) }
}

fn Writer.end_word(edit self) {
  proved require @is_sound()
  claim @is_sound()

  if @held_article is some(article) and article.has_word { @settle_article(@draft.end()) }
}

// Only the part of the word that fits in the holding buffer counts, even if more has arrived.
fn Writer.settle_article(edit self, word_end: Size) {
  proved require @is_sound() and @draft.can_cut_at(word_end)
  proved require if @held_article is some(article) { article.position < word_end }
  claim @is_sound() and @held_article is none
  claim @draft.end() >= old @draft.end()

  position = @held_article.take()?.position else return
  if word_end - position > @hold_limit { @count_guesses(1) }
  after = @draft.between(position + 1, word_end).first_bytes(@hold_limit)
  if @english.article_for(after[words.start(after)..]) is :a { return }
  is_capital = @draft.between(position, position + 1) == "A"
  @draft.replace_byte(position, if is_capital { "An" } else { "an" })
}

fn Writer.write_capitalized(edit self, text: Str) {
  start = words.start(text)
  @draft.add(text[..start])
  var rest = text[start..]
  first = rest.next_char() else return
  @draft.add_char(unicode.title_char(first))
  @draft.add(rest)
  @wants_capital = false
}
