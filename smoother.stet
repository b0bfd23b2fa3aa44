// A streaming filter that turns a story engine's fragments into finished prose. README.md lists the
// control bytes that it resolves.

pub module

must only panic explicitly

import ./codes
import ./draft { grow_alike }
import ./exceptions
import ./limits { out_of_room }
import ./prose
import ./reader { Reader }
import ./rules { are_requests, passage_end }
import ./writer { Writer }

pub type Code = codes.Code
pub type Prose = prose.Prose
pub type Mark = prose.Mark
pub type Edge = prose.Edge
pub type Style = prose.Style
pub type Article = exceptions.Article
pub type Exceptions = exceptions.Exceptions
pub type InvalidException = exceptions.InvalidException

// Replaces each tag, such as [para], with its control byte, and [bracket] with a plain "[". It
// leaves other brackets alone. A tag has to be whole, so use this once on what an author typed,
// before it's cut into fragments.
pub fn expand_tags(typed: Str) -> Text {
  var text: Text = typed
  for code in Code.all { text = text.replace(code.tag, "{code}") }
  text.replace("[bracket]", "[")  // This comes last, so that its bracket can't begin a tag.
}

pub data Options {
  // The author's choices of "a" or "an", which take priority over the built-in rules.
  exceptions: Exceptions = Exceptions.empty(),

  // Whether a list reads "x, y, and z", and not "x, y and z".
  serial_comma: Bool = true,

  // The most bytes of prose that are held back for later words. Past this, the smoother guesses.
  hold_limit: Size = 4096,
}

// A long fragment is read in blocks of this size, so that the draft stays small and in the cache.
const block_size = 16_384

pub type Smoother {
  pub readonly hold_limit: Size,

  // How many choices have been made early, because they would have passed the hold limit.
  pub readonly guesses: Size = 0,

  reader: Reader,
}
  claim @hold_limit == @reader.writer.hold_limit and @guesses == @reader.writer.guesses
  claim @reader.is_sound()
  // The ledger's scraps are the filtered input, apart from requests that no text has followed yet.
  // Its pieces are the whole output, and then what the writer holds. So its rules are about the
  // real prose.
  claim @filtered_input() == @reader.writer.ledger.input() + @reader.writer.requests
    and are_requests(@reader.writer.requests)
  claim @output().is_prefix_of(@reader.writer.ledger.output())
  claim @output().size + @reader.writer.held() == @reader.writer.ledger.output().size
  claim @is_in_clause() or @held() == @reader.writer.held()
  claim every method {
    identical(@exceptions(), old @exceptions()) and @hold_limit == old @hold_limit
  }

pub fn Smoother.new(take options: Options = Options {}) -> Smoother {
  claim result.filtered_input() == ""
    and result.output() == ""
    and result.hold_limit == options.hold_limit
  claim identical(result.exceptions(), options.exceptions) and not result.is_in_clause()

  Smoother {
    hold_limit: options.hold_limit,
    reader: Reader.new(Writer.new(options.exceptions, options.serial_comma, options.hold_limit)),
  }
}

// Takes the next fragment, and adds the prose that's now settled to `out`.
pub fn Smoother.push(edit self, fragment: Str, edit out: Prose) {
  // Apart from what waits in a clause, text is only held from a separator or an article that later
  // text could change.
  claim @held() <= @hold_limit and @hold_limit == old @hold_limit
  claim @reader.writer.held() == 0 or @reader.writer.is_unsettled_at(@output().size)

  // Without a clause, all of the fragment goes into the ledger.
  claim if not (old self).is_in_clause() and not fragment.has(Code.clause.byte) {
    @filtered_input() == old @filtered_input() + fragment.bytes and not @is_in_clause()
  }

  // No input is taken back, and `out` gets just what comes out of the ledger.
  claim (old @filtered_input()).is_prefix_of(@filtered_input())
  claim grow_alike(old @output(), @output(), old out.text, out.text)

  claim if (old out).has_sound_marks() { out.has_sound_marks() }
  claim never panics except [out_of_room]
  claim terminates

  var done = 0
  for end in block_size..fragment.size by block_size {
    invariant done <= end - block_size and fragment.is_boundary(done)
    invariant @reader.is_sound() and @reader.goes_on_from(old @reader)
    invariant if not (old self).is_in_clause() and not fragment.has(Code.clause.byte) {
      @reader.writer.input() == old @filtered_input() + fragment.bytes[..done]
        and @reader.clauses.depth() == 0
    }

    invariant grow_alike(old @output(), @reader.writer.output(), old out.text, out.text)

    block = fragment.first_bytes(end)[done..]
    done += block.size
    @reader.read_block(block, edit out)
  }

  @reader.read_block(fragment[done..], edit out)
  @guesses = @reader.writer.guesses
}

// Ends the passage, and adds the rest of it to `out`, with the break that was requested last. Call
// it only where the player types a line, or the story ends. The next fragment starts a new passage.
pub fn Smoother.finish(edit self, edit out: Prose) {
  claim @held() == 0 and not @is_in_clause() and @reader.writer.requests == ""
  claim if not (old self).is_in_clause() {
    @filtered_input() == old @filtered_input() + [passage_end]
  }

  claim (old @filtered_input()).is_prefix_of(@filtered_input())
  claim grow_alike(old @output(), @output(), old out.text, out.text)

  claim if (old out).has_sound_marks() { out.has_sound_marks() }
  claim never panics except [out_of_room]
  claim terminates

  @reader.finish(edit out)
  @guesses = @reader.writer.guesses
}

// All the fragments that have been pushed, with a `passage_end` for each `finish`. In place of each
// clause is as much as it's known to keep.
spec fn Smoother.filtered_input(self) -> [u8] { @reader.writer.input() }

spec fn Smoother.is_in_clause(self) -> Bool { @reader.clauses.depth() > 0 }

// All the text that has been added to an `out`.
spec fn Smoother.output(self) -> [u8] { @reader.writer.output() }

// The exceptions that the ledger judges articles by.
spec fn Smoother.exceptions(self) -> Exceptions? { @reader.writer.ledger.setup.english?.authors }

// Returns how many bytes are being held back: prose, and the text and codes that wait in clauses.
pub fn Smoother.held(self) -> Size { @reader.held() }
