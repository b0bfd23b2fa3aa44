// A streaming filter that turns a story engine's fragments into finished prose. README.md lists the
// control bytes that it resolves.

pub module

must only panic explicitly

import ./codes
import ./draft { grow_alike }
import ./exceptions
import ./limits { out_of_room }
import ./prose
import ./reader { Reader }
import ./rules { are_requests, passage_end }
import ./writer { Writer }

pub type Code = codes.Code
pub type Prose = prose.Prose
pub type Mark = prose.Mark
pub type Edge = prose.Edge
pub type Style = prose.Style
pub type Article = exceptions.Article
pub type Exceptions = exceptions.Exceptions
pub type InvalidException = exceptions.InvalidException

// Replaces each tag, such as [para], with its control byte, and leaves other brackets alone. A tag
// has to be whole, so use this on what an author typed, before it's cut into fragments.
pub fn expand_tags(typed: Str) -> Text {
  var text: Text = typed
  for code in Code.all { text = text.replace(code.tag, "{code}") }
  text
}

pub data Options {
  // The author's choices of "a" or "an", which take priority over the built-in rules.
  exceptions: Exceptions = Exceptions.empty(),

  // Whether a list reads "x, y, and z", and not "x, y and z".
  serial_comma: Bool = true,

  // The most bytes of prose that are held back for later words. Past this, the smoother guesses.
  hold_limit: Size = 4096,
}

// A long fragment is read in blocks of this size, so that the draft stays small and in the cache.
const block_size = 16_384

pub type Smoother {
  pub readonly hold_limit: Size,

  // How many choices have been made early, because they would have passed the hold limit.
  pub readonly guesses: Size = 0,

  reader: Reader,
}
  claim @hold_limit == @reader.writer.hold_limit and @guesses == @reader.writer.guesses
  claim @reader.writer.is_sound() and @reader.writer.has_heard()
  // The ledger's scraps are the whole input, apart from requests that no text has followed yet. Its
  // pieces are the whole output, and then what's held. So its rules are about the real prose.
  claim @input() == @reader.writer.ledger.input() + @reader.writer.requests
    and are_requests(@reader.writer.requests)
  claim @output().is_prefix_of(@reader.writer.ledger.output())
  claim @output().size + @held() == @reader.writer.ledger.output().size
  claim every method {
    identical(@exceptions(), old @exceptions()) and @hold_limit == old @hold_limit
  }

pub fn Smoother.new(take options: Options = Options {}) -> Smoother {
  claim result.input() == "" and result.output() == "" and result.hold_limit == options.hold_limit
  claim identical(result.exceptions(), options.exceptions)

  Smoother {
    hold_limit: options.hold_limit,
    reader: Reader.new(Writer.new(options.exceptions, options.serial_comma, options.hold_limit)),
  }
}

// Takes the next fragment, and adds the prose that's now settled to `out`.
pub fn Smoother.push(edit self, fragment: Str, edit out: Prose) {
  // Text is only held from a comma or an article that later text could change.
  claim @held() <= @hold_limit and @hold_limit == old @hold_limit
  claim @held() == 0 or @reader.writer.is_unsettled_at(@output().size)

  // All of the fragment goes into the ledger, and `out` gets just what comes out of it.
  claim @input() == old @input() + fragment.bytes
  claim grow_alike(old @output(), @output(), old out.text, out.text)

  claim if (old out).has_sound_marks() { out.has_sound_marks() }
  claim never panics except [out_of_room]
  claim terminates

  var done = 0
  for end in block_size..fragment.size by block_size {
    invariant done <= end - block_size and fragment.is_boundary(done)
    invariant @reader.writer.input() == old @input() + fragment.bytes[..done]
    invariant grow_alike(old @output(), @reader.writer.output(), old out.text, out.text)

    block = fragment.first_bytes(end)[done..]
    done += block.size
    @reader.read_block(block, edit out)
  }

  @reader.read_block(fragment[done..], edit out)
  @guesses = @reader.writer.guesses
}

// Ends the passage, and adds the rest of it to `out`, with the break that was requested last. Call
// it only where the player types a line, or the story ends. The next fragment starts a new passage.
pub fn Smoother.finish(edit self, edit out: Prose) {
  claim @held() == 0
  claim @input() == old @input() + [passage_end] and @reader.writer.requests == ""
  claim grow_alike(old @output(), @output(), old out.text, out.text)

  claim if (old out).has_sound_marks() { out.has_sound_marks() }
  claim never panics except [out_of_room]
  claim terminates

  @reader.finish(edit out)
  @guesses = @reader.writer.guesses
}

// All the fragments that have been pushed, with a `passage_end` for each `finish`.
spec fn Smoother.input(self) -> [u8] { @reader.writer.input() }

// All the text that has been added to an `out`.
spec fn Smoother.output(self) -> [u8] { @reader.writer.output() }

// The exceptions that the ledger judges articles by.
spec fn Smoother.exceptions(self) -> Exceptions? { @reader.writer.ledger.setup.english?.authors }

// Returns how many bytes of prose are being held back.
pub fn Smoother.held(self) -> Size { @reader.held() }
