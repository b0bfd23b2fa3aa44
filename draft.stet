// The holding buffer, where prose stays until later words can no longer change it.

import ./limits { max_written, out_of_room }
import ./prose { Edge, Mark, Prose, Style }

// A position counts bytes from the start of the stream, so it stays valid when earlier text leaves.
pub type Draft {
  text: Text = "",
  marks: List<Mark> = [],        // Here each `at` is a position.
  pub readonly start: Size = 0,  // The position of `text`.

  // All the prose that has been released, and the same with what's still held.
  pub readonly released: ProofOnly<List<u8>> = proof_only([]),
  pub readonly written: ProofOnly<List<u8>> = proof_only([]),
}
  claim @released.size == @start <= max_written and @written == @released + @text.bytes
  claim every mark in @marks { @text.is_boundary(mark.at - @start) }
  claim every high in 0..@marks.size, low in 0..high { @marks[low].at <= @marks[high].at }

// Whether a position is at the start or the end of a character that's held.
pub spec fn Draft.can_cut_at(self, position: Int) -> Bool {
  @start <= position and @written.is_boundary(position)
}

pub spec fn Draft.holds_ascii_at(self, position: Int) -> Bool {
  @start <= position < @written.size and @written[position] < 128
}

pub fn Draft.new() -> Draft { Draft {} }

pub fn Draft.size(self) -> Size { @text.size }

pub fn Draft.end(self) -> Size {
  claim result == @written.size

  @start + @text.size
}

pub fn Draft.between(self, from: Size, to: Size) -> Str {
  proved require from <= to and @can_cut_at(from) and @can_cut_at(to)
  claim result == @written[from..to]

  @text[from - @start..to - @start]
}

pub fn Draft.byte_at(self, position: Size) -> u8 {
  proved require @start <= position < @written.size
  claim result == @written[position]

  @text[position - @start]
}

pub fn Draft.add(edit self, text: Str) {
  claim @written == old @written + text.bytes

  @text.add(text)
  @written = proof_only(@released + @text.bytes)
}

pub fn Draft.add_char(edit self, char: Char) {
  claim @written == old @written + "{char}".bytes

  @text.push_char(char)
  @written = proof_only(@released + @text.bytes)
}

pub fn Draft.mark(edit self, edge: Edge, style: Style) {
  @marks.push(Mark { at: @end(), edge, style })
}

// Replaces the ASCII character at a position.
pub fn Draft.replace(edit self, position: Size, text: Str) {
  proved require @holds_ascii_at(position) and text.size > 0
  claim @written == (old @written)[..position] + text.bytes + (old @written)[position + 1..]

  at = position - @start
  @text.replace_range(at, at + 1, text)
  @written = proof_only(@released + @text.bytes)
  move_marks(edit @marks, position, text.size - 1)
}

// Puts text before the ASCII character at a position, and after any style marks that are there.
pub fn Draft.insert(edit self, position: Size, text: Str) {
  proved require @holds_ascii_at(position)
  claim @written == (old @written)[..position] + text.bytes + (old @written)[position..]

  at = position - @start
  @text.replace_range(at, at, text)
  @written = proof_only(@released + @text.bytes)
  move_marks(edit @marks, position, text.size)
}

inline fn move_marks(edit marks: List<Mark>, after: Size, distance: Size) {
  for index in reverse 0..marks.size {
    if marks[index].at <= after { break }
    marks[index].at += distance
  }
}

// Moves the prose before a position to the end of `out`.
pub fn Draft.release(edit self, position: Size, edit out: Prose) {
  proved require @can_cut_at(position)
  claim @start == position
  claim grow_alike(old @released, @released, old out.text, out.text)
  claim if (old out).has_sound_marks() { out.has_sound_marks() }

  count = @marks.partition_point(mark => mark.at <= position)
  for mark in @marks[..count] {
    out.marks.push(Mark { ..mark, at: out.text.size + mark.at - @start })
  }

  @marks.remove_range(0, count)
  size = position - @start
  out.text.add(@text[..size])
  @released = proof_only(@released + @text.bytes[..size])
  @text.replace_range(0, size, "")
  if position > max_written { out_of_room() }
  @start = position
}

// Whether two texts have each had the same bytes added, and no other change.
pub spec fn grow_alike(a: [u8], new_a: [u8], b: [u8], new_b: [u8]) -> Bool {
  a.is_prefix_of(new_a) and new_b == b + new_a[a.size..]
}
