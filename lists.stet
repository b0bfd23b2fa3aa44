// Puts commas and conjunctions between list items.
//
// An item counts only once it has visible text. At that moment a comma is written before it, and
// held. The comma stands if another item follows, and turns into the conjunction if the list ends.

import ./draft { Draft }

pub table Conjunction | plain: Str | serial: Str {
  all_of              | " and"     | ", and"
  one_of              | " or"      | ", or"
}

type OpenList { conjunction: Conjunction, items: Size = 0 }

pub type Lists {
  serial_comma: Bool,
  open: List<OpenList> = [],  // The outermost is first.

  // How many of those are in an item that has text. Text in an inner item is in the outer ones too,
  // so they're always the first ones.
  with_text: Size = 0,

  // The positions of the held commas, oldest first. A list with two items or more has one, unless
  // it was given up, and then so were all older ones. So the last is the innermost such list's.
  commas: Deque<Size> = Deque(),
}

pub fn Lists.new(serial_comma: Bool) -> Lists { Lists { serial_comma } }

pub fn Lists.depth(self) -> Size { @open.size }

pub fn Lists.begin(edit self, conjunction: Conjunction) { @open.push(OpenList { conjunction }) }

pub fn Lists.next_item(edit self) {
  require @depth() > 0

  @with_text = min(@with_text, @open.size - 1)
}

pub fn Lists.end(edit self, edit draft: Draft) {
  require @depth() > 0

  list = @open.remove(@open.size - 1)
  @with_text = min(@with_text, @open.size)
  if list.items < 2 { return }
  comma = @commas.pop_back() else return
  is_serial = @serial_comma and list.items > 2
  draft.replace_byte(
    comma,
    if is_serial { list.conjunction.serial } else { list.conjunction.plain },
  )
}

// Whether visible text would now begin an item that isn't the first of its list.
pub fn Lists.needs_comma(self) -> Bool { @with_text < @open.size and @open[@with_text].items > 0 }

pub fn Lists.write_comma(edit self, edit draft: Draft) {
  require @needs_comma()

  if @open[@with_text].items >= 2 { @commas.pop_back() }  // The one before it stands.
  @commas.push_back(draft.end())
  draft.add(",")
}

// Call this whenever visible text is written, after any comma that it needs.
pub fn Lists.note_text(edit self) {
  for level in @with_text..@open.size { @open[level].items += 1 }
  @with_text = @open.size
}

pub fn Lists.oldest_comma(self) -> Size? { try @commas.first() }

// Leaves the held commas before a position as they are, and returns how many there were.
pub fn Lists.give_up_before(edit self, position: Int) -> Size {
  held = @commas.size
  while @oldest_comma() is some(comma) and comma < position { @commas.pop_front() }
  held - @commas.size
}
