// Reads clauses, and passes on what they keep as if it had been typed plainly. The writer never
// sees the rest, so articles, breaks, styles and lists go by what's kept.

import ./open_clause { OpenClause }
import ./codes { Code }
import ./counts { CountRange }
import ./limits { out_of_room }
import ./runs

const list_end: Text = "{Code.end_list}"

// The writer gets this in place of a clause's end, which acts just as a list's does. It prints
// nothing, drops a space before a closing mark, and drops an article that it leaves alone.
const empty_list: Text = "{Code.list}{Code.end_list}"

pub type ClauseFilter {
  open: List<OpenClause> = [],  // The outermost is first, and so is the text that it holds.
  pub readonly held: Size = 0,

  // How many of the first clauses pass text straight on. They're skipped, or each word would take
  // as long as clauses are deep.
  pub readonly passing: Size = 0,

  // What has come through all the clauses, and is ready for the writer.
  pub readonly ready: Text = "",
}
  claim @held == @open.sum(clause => clause.held())
  claim @passing <= @open.size and every level in 0..@passing { @open[level].is_passing() }

pub fn ClauseFilter.new() -> ClauseFilter { ClauseFilter {} }

pub fn ClauseFilter.depth(self) -> Size { @open.size }

pub fn ClauseFilter.clear_ready(edit self) { @ready.clear() }

// Reads the run or the request at a position, and returns where it ends. `is_in_list` says whether
// the writer has a list open.
pub fn ClauseFilter.read_next(edit self, block: Str, at: Size, is_in_list: Bool) -> Size {
  proved require at < block.size and block.is_boundary(at)
  proved require @depth() > 0 or block[at] == Code.clause.byte
  claim at < result <= block.size and block.is_boundary(result)

  proof codes.only_low_bytes_are_requests()
  var end = at + 1
  match codes.meanings[block[at]] {
    :text => {
      end = runs.end(block, at)
      @note_text(@depth())
      @add(block[at..end])
    }
    :code(:clause) => @open.push(@open.last()?.inner() else OpenClause.new(is_in_list))
    :code(:end_clause) => @end_clause()
    :code(:if_none) => @switch_to(:zero)
    :code(:if_one) => @switch_to(:one)
    :code(:if_many) => @switch_to(:many)
    :code(:if_any) => @switch_to(:one_or_many)
    :code(:list | :choice) => {
      @add(block[at..end])
      @change(@depth() - 1, clause => clause.begin_list())
    }
    :code(:item) => {
      @end_clauses_in_item()
      @add(block[at..end])
      if @depth() > 0 { @change(@depth() - 1, clause => clause.next_item()) }
    }
    :code(:end_list) => {
      @end_clauses_in_item()
      if @open_lists() > 0 { @end_list() } else { @add(list_end) }
    }
    else => @add(block[at..end])
  }

  @release()
  end
}

// Counts the clause that's keeping the oldest text waiting as many.
pub fn ClauseFilter.guess(edit self) {
  proved require @held > 0
  claim @depth() == old @depth() and (@held == 0 or @passing > old @passing)

  level = @passing
  @give_up(level)
  if @open[level].is_skipping() {
    for inner in level + 1..@depth() {
      invariant @depth() == old @depth() and @passing == level and @open[level].is_settled()
      invariant every done in level + 1..inner { @open[done].held() == 0 }

      @change(inner, clause => clause.leave_out())
    }
  }

  @release()
}

pub fn ClauseFilter.finish(edit self) {
  claim @depth() == 0 and @held == 0
  claim if old @depth() == 0 { @ready == old @ready }

  while @depth() > 0 { @end_clause() }
}

inline fn ClauseFilter.change(edit self, level: Size, action: fn(edit OpenClause)) {
  require level < @depth()

  others = @held - @open[level].held()
  action(edit @open[level])
  @held = Size.of(others + @open[level].held()) else out_of_room()
  if not @open[level].is_passing() { @passing = min(@passing, level) }
}

fn ClauseFilter.add(edit self, text: Str) {
  claim @depth() == old @depth()
  claim @open_lists() == old @open_lists()

  if @depth() == 0 { @ready.add(text) } else { @change(@depth() - 1, clause => clause.add(text)) }
}

// Text that's sure to be kept at this depth may give a clause an item, and so make that clause sure
// to have text for the one around it.
fn ClauseFilter.note_text(edit self, depth: Size) {
  require depth <= @depth()
  claim @depth() == old @depth() and @passing == old @passing
  claim every level in depth..@depth() { identical(@open[level], (old @open)[level]) }

  for level in reverse 0..depth {
    invariant @depth() == old @depth() and @passing == old @passing
    invariant every inner in depth..@depth() { identical(@open[inner], (old @open)[inner]) }

    had_text = @open[level].has_text()
    @change(level, clause => clause.note_text())
    if had_text or not @open[level].has_text() { return }
  }
}

// How many lists are open in the innermost clause.
fn ClauseFilter.open_lists(self) -> Size { @open.last()?.open_lists else 0 }

fn ClauseFilter.end_list(edit self) {
  require @open_lists() > 0
  claim @depth() == old @depth() and @open_lists() == old @open_lists() - 1

  level = @depth() - 1
  @add(list_end)
  @change(level, clause => clause.end_list())
  if @open[level].has_text() { @note_text(level) }
}

fn ClauseFilter.end_stretch(edit self) {
  claim @depth() == old @depth() and @open_lists() == 0

  while @open_lists() > 0 {
    decreases @open_lists()

    @end_list()
  }
}

fn ClauseFilter.switch_to(edit self, worded_for: CountRange) {
  require @depth() > 0

  @end_stretch()
  @change(@depth() - 1, clause => clause.switch_to(worded_for))
}

fn ClauseFilter.give_up(edit self, level: Size) {
  require level < @depth()
  claim @depth() == old @depth() and @passing == old @passing and @open[level].is_settled()

  @change(level, clause => clause.give_up())
  if @open[level].has_text() { @note_text(level) }
}

fn ClauseFilter.end_clause(edit self) {
  require @depth() > 0
  claim @depth() == old @depth() - 1

  level = @depth() - 1
  @end_stretch()
  @give_up(level)  // If its count still isn't known, it had no list.
  var rest = ""
  @change(level, clause => clause.release(edit rest))
  @open.pop()
  @passing = min(@passing, level)
  @add(rest)

  // One code can end any number of clauses. Their ends mustn't pile up, or each would copy them
  // all.
  if not rest.ends_with(empty_list) { @add(empty_list) }
  @release()
}

fn ClauseFilter.end_clauses_in_item(edit self) {
  while @open.last() is some(clause) and clause.is_in_outer_item() { @end_clause() }
}

fn ClauseFilter.release(edit self) {
  claim @depth() == old @depth() and @passing >= old @passing
  claim every level, clause in @open { clause.held() <= (old @open)[level].held() }
  claim if (old @open).get(old @passing) is some(first) and first.is_settled() {
    @open[old @passing].held() == 0 and (first.is_skipping() or @passing > old @passing)
  }

  while @passing < @depth() {
    edit clause = @open[@passing]
    others = @held - clause.held()
    clause.release(edit @ready)
    @held = others + clause.held()
    if not clause.is_passing() { return }
    @passing += 1
  }
}
