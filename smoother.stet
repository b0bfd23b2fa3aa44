// A streaming filter that turns a story engine's fragments into finished prose. README.md lists the
// control bytes that it resolves.

pub module

import unicode
import ./codes
import ./draft { Draft }
import ./gaps { Gap }
import ./lists { Lists }
import ./prose
import ./styles { Styles }
import ./words

pub type Code = codes.Code
pub type Prose = prose.Prose
pub type Mark = prose.Mark
pub type Edge = prose.Edge
pub type Style = prose.Style

// Replaces each tag, such as [para], with its control byte, and leaves other brackets alone. A tag
// has to be whole, so use this on what an author typed, before it's cut into fragments.
pub fn expand_tags(typed: Str) -> Text {
  var text: Text = typed
  for code in Code.all { text = text.replace(code.tag, "{code}") }
  text
}

pub data Options {
  // Whether a list reads "x, y, and z", and not "x, y and z".
  serial_comma: Bool = true,

  // The most bytes of prose that are held back for later words. Past this, the smoother guesses.
  hold_limit: Size = 4096,
}

// A long fragment is read in blocks of this size, so that the draft stays small and in the cache.
const block_size = 16_384

pub type Smoother {
  pub readonly hold_limit: Size,

  // How many choices have been made early, because they would have passed the hold limit.
  pub readonly guesses: Size = 0,

  draft: Draft = Draft.new(),
  has_text: Bool = false,  // Whether this passage has anything visible yet.
  gap: Gap = :nothing,
  wants_capital: Bool = false,
  styles: Styles = Styles.new(),
  lists: Lists,
}

pub fn Smoother.new(options: Options = Options {}) -> Smoother {
  Smoother { hold_limit: options.hold_limit, lists: Lists.new(options.serial_comma) }
}

// Takes the next fragment, and adds the prose that's now settled to `out`.
pub fn Smoother.push(edit self, fragment: Str, edit out: Prose) {
  claim @held() <= @hold_limit and @hold_limit == old @hold_limit

  var rest = fragment
  while rest.size > block_size {
    block = rest.first_bytes(block_size)
    rest = rest[block.size..]
    @read_block(block)
    @release(edit out)
  }

  @read_block(rest)
  @release(edit out)
}

// Ends the passage, and adds the rest of it to `out`, with the break that was requested last. Call
// it before you wait for the player. The next fragment starts a new passage.
pub fn Smoother.finish(edit self, edit out: Prose) {
  claim @held() == 0

  for _ in 0..@lists.depth() { @end_list() }
  @styles.finish(edit @draft)
  if @has_text { @draft.add(@gap.text) }
  @has_text = false
  @wants_capital = false
  @gap = :nothing
  @draft.release(@draft.end(), edit out)
}

// Returns how many bytes of prose are being held back.
pub fn Smoother.held(self) -> Size { @draft.size() }

fn Smoother.release(edit self, edit out: Prose) {
  claim @held() <= @hold_limit

  @enforce_limit()
  @draft.release(@lists.oldest_comma() else @draft.end(), edit out)
}

fn Smoother.read_block(edit self, block: Str) {
  var at = 0
  while at < block.size {
    var end = at + 1
    match codes.meanings[block[at]] {
      :text => {
        end = run_end(block, at)
        @write_run(block[at..end])
      }
      :space => @request_gap(:space)
      :newline => @request_gap(:newline)
      :code(code) => @obey(code)
    }

    at = end
  }
}

fn Smoother.obey(edit self, code: Code) {
  match code {
    :sentence => @wants_capital = true
    :line => @request_gap(:line)
    :paragraph => @request_gap(:paragraph)
    :italic => @styles.turn_on(:italic)
    :end_italic => @styles.turn_off(:italic, edit @draft)
    :bold => @styles.turn_on(:bold)
    :end_bold => @styles.turn_off(:bold, edit @draft)
    :underline => @styles.turn_on(:underline)
    :end_underline => @styles.turn_off(:underline, edit @draft)
    :fixed => @styles.turn_on(:fixed)
    :end_fixed => @styles.turn_off(:fixed, edit @draft)
    :list => @lists.begin(:all_of)
    :choice => @lists.begin(:one_of)
    :item => if @lists.depth() > 0 { @lists.next_item() } else { @request_gap(:space) }
    :end_list => if @lists.depth() > 0 {
      @end_list()
      @gap = @gap.loosened()
    }
  }
}

fn Smoother.request_gap(edit self, gap: Gap) { @gap = @gap.merge(gap) }

fn Smoother.end_list(edit self) {
  @enforce_limit()
  @lists.end(edit @draft)
}

// Gives up the choices that hold back too much. This also runs before a comma is settled, or the
// prose would depend on where the fragments happened to end.
fn Smoother.enforce_limit(edit self) {
  @guesses += @lists.give_up_before(@draft.end() - @hold_limit)
}

// Writes visible text, after everything that was waiting for it.
fn Smoother.write_run(edit self, run: Str) {
  if @lists.needs_comma() {
    @enforce_limit()
    @lists.write_comma(edit @draft)
    @request_gap(:space)
  }

  @lists.note_text()
  if @has_text { @draft.add(@gap.before(run).text) }
  @has_text = true
  @gap = :nothing
  @styles.begin(edit @draft)
  if @wants_capital { @write_capitalized(run) } else { @draft.add(run) }
}

fn Smoother.write_capitalized(edit self, text: Str) {
  start = words.start(text)
  @draft.add(text[..start])
  var rest = text[start..]
  first = rest.next_char() else return
  @draft.add_char(unicode.title_char(first))
  @draft.add(rest)
  @wants_capital = false
}

// Returns the end of the visible text that begins at `start`.
fn run_end(bytes: [u8], start: Size) -> Size {
  var end = start + 1
  while end < bytes.size and codes.meanings[bytes[end]] is :text { end += 1 }
  end
}
