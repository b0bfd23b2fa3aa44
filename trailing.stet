// Keeps track of which requests came from a list's trailing empty items.
//
// An empty item turns out to be trailing if its list ends before any more text. So each request is
// kept with its `Lists.empty_depth`, and the end of the list at that depth takes it back.

// One kind of request. If it's been made more than once, the least depth is the one that counts.
pub type Wish { pub readonly depth: Size? = none }

pub fn Wish.unmade() -> Wish { Wish {} }

pub fn Wish.is_made(self) -> Bool { @depth is not none }

pub fn Wish.make(edit self, empty_depth: Size) {
  @depth = min(@depth else empty_depth, empty_depth)
}

pub fn Wish.merge(edit self, other: Wish) {
  if other.depth is some(depth) { @make(depth) }
}

pub fn Wish.end_list(edit self, list_depth: Size) {
  if @depth is some(depth) and depth >= list_depth { @depth = none }
}

// Whether it would still be made if only the first `open` lists stayed open.
pub spec fn Wish.lasts(self, open: Int) -> Bool { @depth is some(depth) and depth <= open }

pub spec fn Wish.is_within(self, depth: Int) -> Bool { not @is_made() or @lasts(depth) }
