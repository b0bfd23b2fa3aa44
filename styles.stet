// Turns style requests into marks. A style begins only when visible text arrives, and ends right
// after the last that did, so no span is empty, or begins or ends with a break.

import ./draft { Draft }
import ./limits { out_of_room }
import ./prose { Style }

const style_count = 4

expect style_count == Style.all.size

type Height = Int where 0 <= it <= style_count

// Styles in the order that they were turned on, none of them twice.
type Stack { slots: [Style; style_count] = [Style.italic; style_count], size: Height = 0 }

fn Stack.items(self) -> [Style] { @slots[..@size] }

fn Stack.remove(edit self, level: Size) {
  require level < @size
  claim @size == old @size - 1
  claim every at in 0..@size {
    @slots[at] == (old @slots)[if at < level { at } else { at + 1 }]
  }

  for above in level + 1..@size { @slots[above - 1] = @slots[above] }

  @size -= 1
}

// How the styles stood at a place whose text, if it gets any, is written later.
type Reserved { wanted: Stack, begun: Height }

pub type Styles {
  // Rules don't know about each other, so a style that's turned on twice takes two ends.
  depths: [Size; style_count] = [0; style_count],
  wanted: Stack = Stack {},
  begun: Height = 0,  // How many of the first styles in `wanted` have their begin mark.
  reserved: Reserved? = none,
}
  // Each style in `wanted` is on, and is there just once.
  claim every level in 0..@wanted.size { @depths[Int(@wanted.slots[level])] > 0 }
  claim every high in 0..@wanted.size, low in 0..high { @wanted.slots[low] != @wanted.slots[high] }

pub fn Styles.new() -> Styles { Styles {} }

pub fn Styles.turn_on(edit self, style: Style) {
  @depths[Int(style)] = Size.of(@depths[Int(style)] + 1) else out_of_room()
  if @depths[Int(style)] > 1 { return }
  proof pigeonhole_in_range(
    @wanted.slots[..@wanted.size] + [style],
    each => Int(each),
    0,
    style_count,
  )
  @wanted.slots[@wanted.size] = style
  @wanted.size += 1
}

// To keep the marks nested, styles that began inside this one end too, and begin again later.
pub fn Styles.turn_off(edit self, style: Style, edit draft: Draft) {
  level = @wanted.items().find(style) else return
  if @depths[Int(style)] == 1 {
    @end_from(level, edit draft)
    @wanted.remove(level)
  }

  @depths[Int(style)] -= 1
}

// Call this just before visible text is written.
pub fn Styles.begin(edit self, edit draft: Draft) {
  for level in @begun..@wanted.size { draft.mark(:begin, @wanted.slots[level]) }
  @begun = @wanted.size
}

// An article is written late or not at all, so its place is reserved. Styles then go on as if it
// had been written, but their marks wait for the two calls below.
pub fn Styles.reserve(edit self) {
  @reserved = Reserved { wanted: @wanted, begun: @begun }
  @begun = @wanted.size
}

// Call this just before text is written in the reserved place.
pub fn Styles.begin_reserved(edit self, edit draft: Draft) {
  edit place = @reserved else return
  for level in place.begun..place.wanted.size { draft.mark(:begin, place.wanted.slots[level]) }
  place.begun = place.wanted.size
}

// Call this after that text, or when it turns out that there's none.
pub fn Styles.end_reserved(edit self, edit draft: Draft) {
  place = @reserved.take() else return
  for level in reverse @begun..place.begun { draft.mark(:end, place.wanted.slots[level]) }
  @begun = min(@begun, place.begun)
}

pub fn Styles.finish(edit self, edit draft: Draft) {
  @end_from(0, edit draft)
  self = Styles {}
}

fn Styles.end_from(edit self, lowest: Size, edit draft: Draft) {
  if @reserved is none {
    for level in reverse lowest..@begun { draft.mark(:end, @wanted.slots[level]) }
  }

  @begun = min(@begun, lowest)
}
