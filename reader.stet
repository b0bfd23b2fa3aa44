// Sends clauses through their filter, and all other text straight to the writer.

import hint
import ./clauses { Clauses }
import ./codes { Code }
import ./prose { Prose }
import ./writer { Writer }

pub type Reader { pub readonly writer: Writer, pub readonly clauses: Clauses = Clauses.new() }

pub fn Reader.new(take writer: Writer) -> Reader { Reader { writer } }

pub fn Reader.held(self) -> Size { @writer.held() + @clauses.held }

// Reads some text, and adds the prose that's now settled to `out`.
pub fn Reader.read_block(edit self, block: Str, edit out: Prose) {
  at = @read_up_to_clause(block)
  if at < block.size { @read_from_clause(block[at..], edit out) }
  @writer.release(edit out)
}

pub fn Reader.finish(edit self, edit out: Prose) {
  @clauses.finish()
  @write_kept()
  @writer.finish(edit out)
}

fn Reader.read_up_to_clause(edit self, text: Str) -> Size {
  if @clauses.depth() > 0 { 0 } else { @writer.read_block(text, stop: Code.clause.byte) }
}

fn Reader.read_from_clause(edit self, text: Str, edit out: Prose) {
  hint.no_inline()  // This keeps `push` small for text that has no clauses.
  var at = 0
  while at < text.size {
    at = @clauses.read_next(text, at, @writer.is_in_list())
    @write_kept()
    if @held() > @writer.hold_limit { @make_room(edit out) }
    at += @read_up_to_clause(text[at..])
  }
}

fn Reader.write_kept(edit self) {
  _ = @writer.read_block(@clauses.kept)
  @clauses.clear_kept()
}

// Clauses have the room that the writer leaves. This runs after each run or request, or the prose
// would depend on where the fragments happened to end.
fn Reader.make_room(edit self, edit out: Prose) {
  @writer.release(edit out)
  while @held() > @writer.hold_limit {
    @clauses.guess()
    @writer.count_guesses(1)
    @write_kept()
    @writer.release(edit out)
  }
}
