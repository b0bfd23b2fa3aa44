// Sends clauses through their filter, and all other text straight to the writer.

import ./clause_filter { ClauseFilter }
import ./codes { Code }
import ./draft { grow_alike }
import ./limits { out_of_room }
import ./prose { Prose }
import ./rules { passage_end }
import ./writer { Writer }

pub type Reader {
  pub readonly writer: Writer,
  pub readonly clauses: ClauseFilter = ClauseFilter.new(),
}

pub spec fn Reader.is_sound(self) -> Bool {
  @writer.is_sound() and @writer.has_heard() and @clauses.ready == ""
}

// Whether the writer has the same options as before, and all that it had been given.
pub spec fn Reader.goes_on_from(self, before: Reader) -> Bool {
  identical(@writer.ledger.setup, before.writer.ledger.setup)
    and before.writer.input().is_prefix_of(@writer.input())
}

pub fn Reader.new(take writer: Writer) -> Reader { Reader { writer } }

pub fn Reader.held(self) -> Size { Size.of(@writer.held() + @clauses.held) else out_of_room() }

// Reads some text, and adds the prose that's now settled to `out`.
pub fn Reader.read_block(edit self, block: Str, edit out: Prose) {
  proved require @is_sound()
  claim @is_sound() and @goes_on_from(old self)
  claim @held() <= @writer.hold_limit
  claim @writer.held() == 0 or @writer.is_unsettled_at(@writer.output().size)
  claim grow_alike(old @writer.output(), @writer.output(), old out.text, out.text)
  claim if (old out).has_sound_marks() { out.has_sound_marks() }
  claim if old @clauses.depth() == 0 and not block.has(Code.clause.byte) {
    @clauses.depth() == 0 and @writer.input() == old @writer.input() + block.bytes
  }

  at = @read_up_to_clause(block)
  if at == block.size and @clauses.depth() == 0 {
    @writer.release(edit out)
  } else {
    @read_from_clause(block[at..], edit out)
  }
}

pub fn Reader.finish(edit self, edit out: Prose) {
  proved require @is_sound()
  claim @is_sound() and @goes_on_from(old self)
  claim @held() == 0 and @clauses.depth() == 0 and @writer.requests == ""
  claim grow_alike(old @writer.output(), @writer.output(), old out.text, out.text)
  claim if (old out).has_sound_marks() { out.has_sound_marks() }
  claim if old @clauses.depth() == 0 { @writer.input() == old @writer.input() + [passage_end] }

  @clauses.finish()
  @write_ready()
  @writer.finish(edit out)
}

inline fn Reader.read_up_to_clause(edit self, text: Str) -> Size {
  proved require @is_sound()

  if @clauses.depth() > 0 { 0 } else { @writer.read_block(text, stops_at_clause: true) }
}

fn Reader.read_from_clause(edit self, text: Str, edit out: Prose) {
  proved require @clauses.depth() > 0 or text.get(0) == Code.clause.byte
  proved require @is_sound()
  claim @is_sound() and @goes_on_from(old self)
  claim @held() <= @writer.hold_limit
  claim @writer.held() == 0 or @writer.is_unsettled_at(@writer.output().size)
  claim grow_alike(old @writer.output(), @writer.output(), old out.text, out.text)
  claim if (old out).has_sound_marks() { out.has_sound_marks() }

  var at = 0
  while at < text.size {
    invariant @is_sound() and @goes_on_from(old self)

    // Prose that's released along the way all goes to `out`.
    invariant grow_alike(old @writer.output(), @writer.output(), old out.text, out.text)

    // Each pass begins at a whole character, in a clause or at the start of one.
    invariant text.is_boundary(at)
    invariant at == text.size or @clauses.depth() > 0 or text[at] == Code.clause.byte

    at = @clauses.read_next(text, at, @writer.is_in_list())
    @write_ready()

    // This can't wait for the fragment's end, or the prose would depend on where that came.
    if @held() > @writer.hold_limit { @release(edit out) }
    at += @read_up_to_clause(text[at..])
  }

  @release(edit out)
}

fn Reader.write_ready(edit self) {
  proved require @writer.is_sound() and @writer.has_heard()
  claim @is_sound() and @goes_on_from(old self)
  claim @writer.input() == old @writer.input() + old @clauses.ready.bytes

  if @clauses.ready.is_empty() { return }
  _ = @writer.read_block(@clauses.ready, stops_at_clause: false)
  @clauses.clear_ready()
}

// Adds what's settled to `out`, and guesses until the clauses fit in the room that the writer
// leaves.
fn Reader.release(edit self, edit out: Prose) {
  proved require @is_sound()
  claim @is_sound() and @goes_on_from(old self)
  claim @held() <= @writer.hold_limit
  claim @writer.held() == 0 or @writer.is_unsettled_at(@writer.output().size)
  claim grow_alike(old @writer.output(), @writer.output(), old out.text, out.text)
  claim if (old out).has_sound_marks() { out.has_sound_marks() }
  claim if old @clauses.depth() == 0 {
    @clauses.depth() == 0 and @writer.input() == old @writer.input()
  }

  @writer.release(edit out)
  while @held() > @writer.hold_limit {
    invariant if old @clauses.depth() == 0 {
      @clauses.depth() == 0 and @writer.input() == old @writer.input()
    }

    decreases if @clauses.held == 0 { 0 } else { 1 + @clauses.depth() - @clauses.passing }

    @clauses.guess()
    @writer.count_guesses(1)
    @write_ready()
    @writer.release(edit out)
  }
}
