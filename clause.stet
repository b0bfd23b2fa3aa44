// One open clause, which counts the items of its first list.

import ./counts { Counts }
import ./limits { out_of_room }
import ./wording { Wording }

// How far the text has got through the list that gives the count.
type Place = before_list | in_empty_item | in_counted_item | after_list

pub type Clause {
  is_in_list: Bool,           // Whether there's a list around it.
  is_left_out: Bool = false,  // Whether a clause around it is known to leave it out.
  stretch: Counts = :one_or_many,
  pub readonly open_lists: Size = 0,  // Those that began in this stretch, outside any inner clause.
  place: Place = :before_list,
  has_text_if_zero: Bool = false,
  has_text_if_many: Bool = false,
  wording: Wording = Wording.new(),
}

pub fn Clause.new(is_in_list: Bool) -> Clause { Clause { is_in_list } }

// Returns a clause that begins at this point in this one.
pub fn Clause.inner(self) -> Clause {
  Clause { is_in_list: @is_in_list or @open_lists > 0, is_left_out: @is_skipping() }
}

pub fn Clause.held(self) -> Size { @wording.held }

pub spec fn Clause.is_settled(self) -> Bool { @wording.possible is :zero | :one | :many }

// Whether text that came now would be known to be left out.
pub fn Clause.is_skipping(self) -> Bool { @is_left_out or not @stretch.overlaps(@wording.possible) }

// Whether this clause would pass such text straight on.
pub fn Clause.is_passing(self) -> Bool { @held() == 0 and @stretch.covers(@wording.possible) }

// Whether an item or end code would now belong to a list around the clause.
pub fn Clause.is_in_outer_item(self) -> Bool { @is_in_list and @open_lists == 0 }

// Whether it's sure to keep some visible text. With a count of one it always does: that item's.
pub fn Clause.has_text(self) -> Bool {
  (@has_text_if_zero or not @wording.possible.covers(:zero))
    and (@has_text_if_many or not @wording.possible.covers(:many))
}

// Adds text or codes to the current stretch.
pub fn Clause.add(edit self, text: Str) {
  if not @is_left_out { @wording.add(@stretch, text) }
}

// Call this when the current stretch gets visible text that no inner clause can leave out.
pub fn Clause.note_text(edit self) {
  if @stretch.covers(:zero) { @has_text_if_zero = true }
  if @stretch.covers(:many) { @has_text_if_many = true }
  if @place is :in_empty_item {
    @place = :in_counted_item
    @wording.learn(:item)
  }
}

pub fn Clause.switch_to(edit self, stretch: Counts) {
  require @open_lists == 0

  @stretch = stretch
}

pub fn Clause.begin_list(edit self) {
  @open_lists = Size.of(@open_lists + 1) else out_of_room()
  if @place is :before_list and @stretch is :one_or_many { @place = :in_empty_item }
}

pub fn Clause.next_item(edit self) {
  if @open_lists == 1 and @place is :in_counted_item { @place = :in_empty_item }
}

pub fn Clause.end_list(edit self) {
  require @open_lists > 0

  @open_lists -= 1
  if @open_lists == 0 and @place is :in_empty_item | :in_counted_item {
    @place = :after_list
    @wording.learn(:list_end)
  }
}

// Counts it as many, unless its count is already known.
pub fn Clause.give_up(edit self) { @wording.learn(:give_up) }

pub fn Clause.leave_out(edit self) {
  @is_left_out = true
  @wording = Wording.new()
}

pub fn Clause.release(edit self, edit out: Text) { @wording.release(edit out) }
