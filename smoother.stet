// A streaming filter that turns a story engine's fragments into finished prose. README.md lists the
// control bytes that it resolves.

pub module

import unicode
import ./codes
import ./draft { Draft }
import ./gaps { Gap }
import ./prose
import ./styles { Styles }
import ./words

pub type Code = codes.Code
pub type Prose = prose.Prose
pub type Mark = prose.Mark
pub type Edge = prose.Edge
pub type Style = prose.Style

// Replaces each tag, such as [para], with its control byte, and leaves other brackets alone. A tag
// has to be whole, so use this on what an author typed, before it's cut into fragments.
pub fn expand_tags(typed: Str) -> Text {
  var text: Text = typed
  for code in Code.all { text = text.replace(code.tag, "{code}") }
  text
}

pub type Smoother {
  draft: Draft = Draft.new(),
  has_text: Bool = false,  // Whether this passage has anything visible yet.
  gap: Gap = :nothing,
  wants_capital: Bool = false,
  styles: Styles = Styles.new(),
}

pub fn Smoother.new() -> Smoother { Smoother {} }

// Takes the next fragment, and adds the prose that's now settled to `out`.
pub fn Smoother.push(edit self, fragment: Str, edit out: Prose) {
  var at = 0
  while at < fragment.size {
    var end = at + 1
    match codes.meanings[fragment[at]] {
      :text => {
        end = run_end(fragment, at)
        @write_run(fragment[at..end])
      }
      :space => @request_gap(:space)
      :newline => @request_gap(:newline)
      :code(code) => @obey(code)
    }

    at = end
  }

  @draft.release(@draft.end(), edit out)
}

// Ends the passage, and adds the rest of it to `out`, with the break that was requested last. Call
// it before you wait for the player. The next fragment starts a new passage.
pub fn Smoother.finish(edit self, edit out: Prose) {
  @styles.finish(edit @draft)
  if @has_text { @draft.add(@gap.text) }
  @has_text = false
  @wants_capital = false
  @gap = :nothing
  @draft.release(@draft.end(), edit out)
}

fn Smoother.obey(edit self, code: Code) {
  match code {
    :sentence => @wants_capital = true
    :line => @request_gap(:line)
    :paragraph => @request_gap(:paragraph)
    :italic => @styles.turn_on(:italic)
    :end_italic => @styles.turn_off(:italic, edit @draft)
    :bold => @styles.turn_on(:bold)
    :end_bold => @styles.turn_off(:bold, edit @draft)
    :underline => @styles.turn_on(:underline)
    :end_underline => @styles.turn_off(:underline, edit @draft)
    :fixed => @styles.turn_on(:fixed)
    :end_fixed => @styles.turn_off(:fixed, edit @draft)
  }
}

fn Smoother.request_gap(edit self, gap: Gap) { @gap = @gap.merge(gap) }

// Writes visible text, after everything that was waiting for it.
fn Smoother.write_run(edit self, run: Str) {
  if @has_text { @draft.add(@gap.text) }
  @has_text = true
  @gap = :nothing
  @styles.begin(edit @draft)
  if @wants_capital { @write_capitalized(run) } else { @draft.add(run) }
}

fn Smoother.write_capitalized(edit self, text: Str) {
  start = words.start(text)
  @draft.add(text[..start])
  var rest = text[start..]
  first = rest.next_char() else return
  @draft.add_char(unicode.title_char(first))
  @draft.add(rest)
  @wants_capital = false
}

// Returns the end of the visible text that begins at `start`.
fn run_end(bytes: [u8], start: Size) -> Size {
  var end = start + 1
  while end < bytes.size and codes.meanings[bytes[end]] is :text { end += 1 }
  end
}
