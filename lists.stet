// Puts commas and conjunctions between list items.
//
// An item counts only once it has visible text. At that moment a comma is written before it, and
// held. The comma stands if another item follows, and turns into the conjunction if the list ends.
// Once an item has a comma of its own, its list's joining commas are written as semicolons.
//
// If the item before ends with a typed comma, none is written. Its position is still held, since
// the conjunction may go there.

import ./draft { Draft }

pub table Conjunction | plain: Str | serial: Str | with_semicolon: Str {
  all_of              | " and"     | ", and"     | "; and"
  one_of              | " or"      | ", or"      | "; or"
}

type OpenList { conjunction: Conjunction, items: Size = 0, has_own_comma: Bool = false }

// Items are only counted up to three, since all longer lists are joined alike.
fn OpenList.count_item(edit self) { @items = min(@items + 1, 3) }

fn OpenList.last_separator(self, serial_comma: Bool) -> Str {
  if @items <= 2 { return @conjunction.plain }
  if @has_own_comma { return @conjunction.with_semicolon }
  if serial_comma { @conjunction.serial } else { @conjunction.plain }
}

pub type Lists {
  serial_comma: Bool,
  open: List<OpenList> = [],  // The outermost is first.

  // How many of those are in an item that has text. Text in an inner item is in the outer ones too,
  // so they're always the first ones.
  with_text: Size = 0,

  // If the latest text ends with a comma, how many lists were open around it, and otherwise 0.
  typed_comma_depth: Size = 0,

  // The positions of the held commas, oldest first. A list with two items or more has one, unless
  // it was given up, and then so were all older ones. So the last is the innermost such list's.
  commas: Deque<Size> = Deque(),

  // For each of those, its list's index in `open`.
  pub readonly levels: ProofOnly<List<Size>> = proof_only([]),
}
  claim @with_text <= @open.size
  claim every level, list in @open {
    level == @with_text or (list.items > 0) == (level < @with_text)
  }
  // Each held comma is in a different open list.
  claim @levels.size == @commas.size
  claim every level in @levels { level < @open.size and @open[level].items >= 2 }
  claim every high in 0..@levels.size, low in 0..high { @levels[low] < @levels[high] }
  claim every high in 0..@commas.size, low in 0..high {
    @commas.items()[low] < @commas.items()[high]
  }

pub spec fn Lists.held_commas(self) -> [Size] { @commas.items() }

pub spec fn Lists.has_commas_in(self, draft: Draft) -> Bool {
  every comma in @held_commas() { draft.holds_ascii_at(comma) }
}

// How many of the open lists have text in some item.
pub spec fn Lists.started(self) -> Int {
  @with_text + if @needs_comma() { 1 } else { 0 }
}

pub fn Lists.new(serial_comma: Bool) -> Lists { Lists { serial_comma } }

pub fn Lists.depth(self) -> Size { @open.size }

// If the innermost list is in an item that has no text so far, returns its depth, and otherwise 0.
pub fn Lists.empty_depth(self) -> Size {
  if @with_text < @open.size { @open.size } else { 0 }
}

pub fn Lists.begin(edit self, conjunction: Conjunction) {
  claim @started() == old @started() and @needs_comma() == old @needs_comma()

  @open.push(OpenList { conjunction })
}

pub fn Lists.next_item(edit self) {
  require @depth() > 0
  claim @started() == old @started()
  claim @needs_comma() == (old @needs_comma() or @depth() == @started())

  @with_text = min(@with_text, @open.size - 1)
}

// Ends the innermost list. If it has a held comma, returns its position, the conjunction alone, and
// what the comma turns into if it was written.
pub fn Lists.end(edit self) -> (Size, Conjunction, Str)? {
  require @depth() > 0
  claim @is_ended_from(old self)

  list = @open.remove(@open.size - 1)
  @with_text = min(@with_text, @open.size)
  if list.items < 2 { return none }
  comma = try @commas.pop_back()
  @levels = proof_only(@levels[..@commas.size])
  (comma, list.conjunction, list.last_separator(@serial_comma))
}

pub spec fn Lists.is_ended_from(self, before: Lists) -> Bool {
  @depth() == before.depth() - 1
    and @started() == min(before.started(), @depth())
    and @needs_comma() == (before.needs_comma() and before.started() < before.depth())
}

// Whether visible text would now begin an item that isn't the first of its list.
pub fn Lists.needs_comma(self) -> Bool { @with_text < @open.size and @open[@with_text].items > 0 }

// Whether the latest text was in a list, and ends with a comma.
pub spec fn Lists.ends_with_comma(self) -> Bool { @typed_comma_depth > 0 }

// What would now be written before visible text.
pub spec fn Lists.next_separator(self) -> [u8] {
  if not @needs_comma() or @ends_with_comma() { return "" }
  if @open[@with_text].has_own_comma { ";" } else { "," }
}

pub fn Lists.write_comma(edit self, edit draft: Draft) {
  require @needs_comma()
  proved require @has_commas_in(draft)

  if @open[@with_text].items >= 2 { @commas.pop_back() }  // The one before it stands.
  @levels = proof_only(@levels[..@commas.size] + [@with_text])
  @commas.push_back(draft.end())
  if @typed_comma_depth == 0 {
    if @open[@with_text].has_own_comma { draft.add(";") } else { draft.add(",") }
  }

  @open[@with_text].count_item()
  @with_text += 1
}

// Call this whenever visible text is written, after any comma that it needs.
pub fn Lists.note_text(edit self, text: Str) {
  claim @depth() == @started() == old @depth() and not @needs_comma()

  for level in @with_text..@open.size {
    invariant every at, list in @open {
      list.items
        == if @with_text <= at < level {
          min((old @open)[at].items + 1, 3)
        } else {
          (old @open)[at].items
        }
    }

    @open[level].count_item()
  }

  @with_text = @open.size
  @typed_comma_depth = if text.bytes.last() == ',' { @open.size } else { 0 }
}

// Whether a comma that's typed now could change how a list is joined.
pub fn Lists.seeks_own_comma(self) -> Bool { @open.last() is some(list) and not list.has_own_comma }

// Whether the latest text ends with such a comma, and its item hasn't ended since.
pub fn Lists.is_after_typed_comma(self) -> Bool {
  0 < @typed_comma_depth == @with_text and not @open[@with_text - 1].has_own_comma
}

// Call this when a break and more text follow that comma. Returns the position of the comma before
// its item, if that's still held.
pub fn Lists.note_own_comma(edit self) -> Size? {
  require @is_after_typed_comma()

  edit list = @open[@with_text - 1]
  list.has_own_comma = true
  if list.items < 2 { return none }
  try @commas.last()
}

pub fn Lists.oldest_comma(self) -> Size? {
  claim result == @held_commas().first()

  try @commas.first()
}

// Leaves the held commas before a position as they are, and returns how many there were.
pub fn Lists.give_up_before(edit self, position: Int) -> Size {
  claim result <= old @commas.size and @held_commas() == (old self).held_commas()[result..]
  claim every comma in @held_commas() { comma >= position }

  held = @commas.size
  while @oldest_comma() is some(comma) and comma < position {
    @commas.pop_front()
    @levels = proof_only(@levels[1..])
  }

  held - @commas.size
}
