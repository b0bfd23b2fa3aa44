// Keeps track of which requests came from a list's trailing empty items.
//
// An empty item turns out to be trailing if its list ends before any more text. So each request is
// kept with its `Lists.empty_depth`, and the end of the list at that depth takes it back.

part proofs/trailing

import ./codes
import ./gaps { Gap }
import ./proofs/requests { next_gap, one_more_request }
import ./rules { Asked, asked, gap_before_mark, lasting_break }

// One kind of request. If it's been made more than once, the least depth is the one that counts.
pub type Wish { pub readonly depth: Size? = none }

pub fn Wish.unmade() -> Wish { Wish {} }

pub fn Wish.is_made(self) -> Bool { @depth is not none }

pub fn Wish.make(edit self, empty_depth: Size) {
  @depth = min(@depth else empty_depth, empty_depth)
}

pub fn Wish.end_list(edit self, list_depth: Size) {
  if @depth is some(depth) and depth >= list_depth { @depth = none }
}

// The breaks since the last text that a list's end hasn't taken back. It takes back any space.
pub type LastingBreaks {
  pub readonly has_list_end: Bool = false,
  has_space: Bool = false,
  line: Wish = Wish {},
  newline: Wish = Wish {},
  paragraph: Wish = Wish {},
}

pub fn LastingBreaks.new() -> LastingBreaks { LastingBreaks {} }

pub fn LastingBreaks.request(edit self, gap: Gap, empty_depth: Size) {
  match gap {
    :nothing | :loose => {}
    :space => @has_space = true
    :line => @line.make(empty_depth)
    :newline => {
      // Two newlines are a paragraph break for as long as both of them last.
      if @newline.depth is some(first) { @paragraph.make(max(first, empty_depth)) }
      @newline.make(empty_depth)
    }
    :paragraph => @paragraph.make(empty_depth)
  }
}

pub fn LastingBreaks.end_list(edit self, list_depth: Size) {
  @has_list_end = true
  @has_space = false
  @line.end_list(list_depth)
  @newline.end_list(list_depth)
  @paragraph.end_list(list_depth)
}

pub fn LastingBreaks.strongest(self) -> Gap {
  if @paragraph.is_made() { return :paragraph }
  if @newline.is_made() { return :newline }
  if @line.is_made() { return :line }
  if @has_space { :space } else { :nothing }
}
