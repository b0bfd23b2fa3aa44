// The breaks that have been requested since the last visible text or article. Nothing is printed
// for them until it's known what comes next.

part proofs/breaks

import ./codes
import ./gaps { Gap, is_closing }
import ./proofs/requests { next_gap, one_more_request }
import ./rules { Asked, asked, gap_before_mark, lasting_break }
import ./trailing { Wish }

pub type Breaks {
  pub readonly strongest: Gap = :nothing,
  pub readonly has_list_end: Bool = false,  // Whether a list or a clause has ended among them.

  // The requests that still count before a closing mark. A list's end takes back the line breaks of
  // its trailing empty items. It takes back any space too, since its last item couldn't know that
  // it was the last.
  has_space: Bool = false,
  line: Wish = Wish.unmade(),
  newline: Wish = Wish.unmade(),
  paragraph: Wish = Wish.unmade(),
}

pub fn Breaks.new() -> Breaks { Breaks {} }

pub fn Breaks.request(edit self, gap: Gap, empty_depth: Size) {
  @strongest = @strongest.merge(gap)
  match gap {
    :nothing => {}
    :space => @has_space = true
    :line => @line.make(empty_depth)
    :newline => @add_newline(empty_depth)
    :paragraph => @paragraph.make(empty_depth)
  }
}

// Two newlines are a paragraph break for as long as both of them last.
fn Breaks.add_newline(edit self, empty_depth: Size) {
  if @newline.depth is some(other) { @paragraph.make(max(other, empty_depth)) }
  @newline.make(empty_depth)
}

pub fn Breaks.end_list(edit self, list_depth: Size) {
  @has_list_end = true
  @has_space = false
  @line.end_list(list_depth)
  @newline.end_list(list_depth)
  @paragraph.end_list(list_depth)
}

// Takes in the breaks from before an article that's dropped. Any list that has ended since began
// after that article, so all that it takes back of them is a space.
pub fn Breaks.prepend(edit self, earlier: Breaks) {
  @strongest = @strongest.merge(earlier.strongest)
  @has_space = @has_space or (earlier.has_space and not @has_list_end)
  @has_list_end = @has_list_end or earlier.has_list_end
  @line.merge(earlier.line)
  @paragraph.merge(earlier.paragraph)
  if earlier.newline.depth is some(depth) { @add_newline(depth) }
}

// What they come to if this text is next in the prose.
pub inline fn Breaks.gap_before(self, next: Str) -> Gap {
  if @has_list_end and is_closing(next) { @lasting_gap() } else { @strongest }
}

// What they come to at a passage's end, which only drops a space that's been taken back.
pub fn Breaks.last_gap(self) -> Gap {
  if @strongest is :space and not @has_space { :nothing } else { @strongest }
}

pub fn Breaks.lasting_gap(self) -> Gap {
  if @paragraph.is_made() { return :paragraph }
  if @newline.is_made() { return :newline }
  if @line.is_made() { return :line }
  if @has_space { :space } else { :nothing }
}
