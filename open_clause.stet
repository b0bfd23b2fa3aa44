// One open clause, which counts the items of its first list.

import ./counts { CountRange }
import ./limits { out_of_room }
import ./wording { Wording }

// How far the text has got through the list that gives the count.
type Place = before_list | in_empty_item | in_counted_item | after_list

pub type OpenClause {
  is_in_list: Bool,           // Whether there's a list around it.
  is_left_out: Bool = false,  // Whether a clause around it is known to leave it out.

  // The counts that the current stretch is for, and how many lists that began in it are open,
  // outside any inner clause.
  worded_for: CountRange = :one_or_many,
  pub readonly open_lists: Size = 0,

  place: Place = :before_list,
  has_text_if_zero: Bool = false,
  has_text_if_many: Bool = false,
  wording: Wording = Wording.new(),
}

pub fn OpenClause.new(is_in_list: Bool) -> OpenClause { OpenClause { is_in_list } }

// Returns a clause that begins at this point in this one.
pub fn OpenClause.inner(self) -> OpenClause {
  OpenClause { is_in_list: @is_in_list or @open_lists > 0, is_left_out: @is_skipping() }
}

pub fn OpenClause.held(self) -> Size { @wording.held }

pub spec fn OpenClause.is_settled(self) -> Bool { @wording.possible is :zero | :one | :many }

// Whether text that came now would be known to be left out.
pub fn OpenClause.is_skipping(self) -> Bool {
  @is_left_out or not @worded_for.overlaps(@wording.possible)
}

// Whether this clause would pass such text straight on.
pub fn OpenClause.is_passing(self) -> Bool {
  @held() == 0 and @worded_for.covers(@wording.possible)
}

// Whether an item or end code would now belong to a list around the clause.
pub fn OpenClause.is_in_outer_item(self) -> Bool { @is_in_list and @open_lists == 0 }

// Whether it's sure to keep some visible text. With a count of one it always does: that item's.
pub fn OpenClause.has_text(self) -> Bool {
  (@has_text_if_zero or not @wording.possible.covers(:zero))
    and (@has_text_if_many or not @wording.possible.covers(:many))
}

// Adds text or codes to the current stretch.
pub fn OpenClause.add(edit self, text: Str) {
  if not @is_left_out { @wording.add(@worded_for, text) }
}

// Call this when the current stretch gets visible text that no inner clause can leave out.
pub fn OpenClause.note_text(edit self) {
  if @worded_for.covers(:zero) { @has_text_if_zero = true }
  if @worded_for.covers(:many) { @has_text_if_many = true }
  if @place is :in_empty_item {
    @place = :in_counted_item
    @wording.learn(:item)
  }
}

pub fn OpenClause.switch_to(edit self, worded_for: CountRange) {
  require @open_lists == 0

  @worded_for = worded_for
}

pub fn OpenClause.begin_list(edit self) {
  @open_lists = Size.of(@open_lists + 1) else out_of_room()
  if @place is :before_list and @worded_for is :one_or_many { @place = :in_empty_item }
}

pub fn OpenClause.next_item(edit self) {
  if @open_lists == 1 and @place is :in_counted_item { @place = :in_empty_item }
}

pub fn OpenClause.end_list(edit self) {
  require @open_lists > 0

  @open_lists -= 1
  if @open_lists == 0 and @place is :in_empty_item | :in_counted_item {
    @place = :after_list
    @wording.learn(:list_end)
  }
}

// Counts it as many, unless its count is already known.
pub fn OpenClause.give_up(edit self) { @wording.learn(:give_up) }

pub fn OpenClause.leave_out(edit self) {
  @is_left_out = true
  @wording = Wording.new()
}

pub fn OpenClause.release(edit self, edit out: Text) { @wording.release(edit out) }
