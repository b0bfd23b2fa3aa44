// Sends clauses through their filter, and all other text straight to the writer.

import ./clauses { Clauses }
import ./codes { Code }
import ./prose { Prose }
import ./writer { Writer }

pub type Reader { pub readonly writer: Writer, pub readonly clauses: Clauses = Clauses.new() }

pub fn Reader.new(take writer: Writer) -> Reader { Reader { writer } }

pub fn Reader.held(self) -> Size { @writer.held() + @clauses.held }

// Reads some text, and adds the prose that's now settled to `out`.
pub fn Reader.read_block(edit self, block: Str, edit out: Prose) {
  var at = 0
  while at < block.size {
    if @clauses.depth() == 0 and block[at] != Code.clause.byte {
      at = @writer.read_next(block, at)
    } else {
      at = @clauses.read_next(block, at, @writer.is_in_list())
      @write_kept()
      if @held() > @writer.hold_limit { @make_room(edit out) }
    }
  }

  @writer.release(edit out)
}

pub fn Reader.finish(edit self, edit out: Prose) {
  @clauses.finish()
  @write_kept()
  @writer.finish(edit out)
}

fn Reader.write_kept(edit self) {
  @writer.read_block(@clauses.kept)
  @clauses.clear_kept()
}

// Clauses have the room that the writer leaves. This runs after each run or request, or the prose
// would depend on where the fragments happened to end.
fn Reader.make_room(edit self, edit out: Prose) {
  @writer.release(edit out)
  while @held() > @writer.hold_limit {
    @clauses.guess()
    @writer.count_guesses(1)
    @write_kept()
    @writer.release(edit out)
  }
}
