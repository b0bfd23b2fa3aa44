// The holding buffer, where prose stays until later words can no longer change it.

import ./prose { Edge, Mark, Prose, Style }

// A position counts bytes from the start of the stream, so it stays valid when earlier text leaves.
pub type Draft {
  text: Text = "",
  marks: List<Mark> = [],  // Here each `at` is a position.
  start: Size = 0,         // The position of `text`.
}

pub fn Draft.new() -> Draft { Draft {} }

pub fn Draft.size(self) -> Size { @text.size }

pub fn Draft.end(self) -> Size { @start + @text.size }

pub fn Draft.between(self, from: Size, to: Size) -> Str { @text[from - @start..to - @start] }

pub fn Draft.add(edit self, text: Str) { @text.add(text) }

pub fn Draft.add_char(edit self, char: Char) { @text.push_char(char) }

pub fn Draft.mark(edit self, edge: Edge, style: Style) {
  @marks.push(Mark { at: @end(), edge, style })
}

// Replaces an ASCII character that was written as a placeholder, and moves the marks after it.
pub fn Draft.replace_byte(edit self, position: Size, text: Str) {
  at = position - @start
  @text.replace_range(at, at + 1, text)
  for index in reverse 0..@marks.size {
    if @marks[index].at <= position { break }
    @marks[index].at += text.size - 1
  }
}

// Moves the prose before a position to the end of `out`.
pub fn Draft.release(edit self, position: Size, edit out: Prose) {
  count = @marks.partition_point(mark => mark.at <= position)
  for mark in @marks[..count] {
    out.marks.push(Mark { ..mark, at: out.text.size + mark.at - @start })
  }

  @marks.remove_range(0, count)
  size = position - @start
  out.text.add(@text[..size])
  @text.replace_range(0, size, "")
  @start = position
}
