// Puts commas and conjunctions between list items.
//
// An item counts only once it has visible text. At that moment a joint is written before it, and
// held. The joint stands if another item follows, and gets the conjunction if the list ends.

import ./draft { Draft }

pub table Conjunction | plain: Str | serial: Str | with_semicolon: Str {
  all_of              | " and"     | ", and"     | "; and"
  one_of              | " or"      | ", or"      | "; or"
}

// The place between two items. It has a comma, or a semicolon once an item of its list has a comma
// of its own. It has no punctuation if the item before it ends with a typed comma.
pub data Joint { position: Size, is_punctuated: Bool }

pub fn Joint.size(self) -> Size {
  if @is_punctuated { 1 } else { 0 }
}

// A list's last joint, and the text that it turns into.
pub data LastJoint { joint: Joint, text: Str }

type OpenList { conjunction: Conjunction, items: Size = 0, has_own_comma: Bool = false }

// Items are only counted up to three, since all longer lists are joined alike.
fn OpenList.count_item(edit self) { @items = min(@items + 1, 3) }

fn OpenList.last_separator(self, joint: Joint, serial_comma: Bool) -> Str {
  if @items <= 2 or not joint.is_punctuated { return @conjunction.plain }
  if @has_own_comma { return @conjunction.with_semicolon }
  if serial_comma { @conjunction.serial } else { @conjunction.plain }
}

pub type Lists {
  serial_comma: Bool,
  open: List<OpenList> = [],  // The outermost is first.

  // How many of those are in an item that has text. Text in an inner item is in the outer ones too,
  // so they're always the first ones.
  with_text: Size = 0,

  // If the latest text ends with a comma, how many lists were open around it, and otherwise 0.
  typed_comma_depth: Size = 0,

  // The held joints, oldest first. A list with two items or more has one, unless it was given up,
  // and then so were all older ones. So the last is the innermost such list's.
  joints: Deque<Joint> = Deque(),

  // For each of those, its list's index in `open`.
  pub readonly levels: ProofOnly<List<Size>> = proof_only([]),
}
  claim @with_text <= @open.size
  claim every level, list in @open {
    level == @with_text or (list.items > 0) == (level < @with_text)
  }
  // Each held joint is in a different open list.
  claim @levels.size == @joints.size
  claim every level in @levels { level < @open.size and @open[level].items >= 2 }
  claim every high in 0..@levels.size, low in 0..high { @levels[low] < @levels[high] }
  claim every high in 0..@joints.size, low in 0..high {
    @joints.items()[low].position < @joints.items()[high].position
  }

pub spec fn Lists.held_joints(self) -> [Joint] { @joints.items() }

pub spec fn Lists.has_joints_in(self, draft: Draft) -> Bool {
  every joint in @held_joints() {
    draft.holds_ascii_at(joint.position)
      and joint.is_punctuated == (draft.written[joint.position] is ',' | ';')
  }
}

// How many of the open lists have text in some item.
pub spec fn Lists.started(self) -> Int {
  @with_text + if @needs_joint() { 1 } else { 0 }
}

pub fn Lists.new(serial_comma: Bool) -> Lists { Lists { serial_comma } }

pub fn Lists.depth(self) -> Size { @open.size }

// If the innermost list is in an item that has no text so far, returns its depth, and otherwise 0.
pub fn Lists.empty_depth(self) -> Size {
  if @with_text < @open.size { @open.size } else { 0 }
}

pub fn Lists.begin(edit self, conjunction: Conjunction) {
  claim @started() == old @started() and @needs_joint() == old @needs_joint()

  @open.push(OpenList { conjunction })
}

pub fn Lists.next_item(edit self) {
  require @depth() > 0
  claim @started() == old @started()
  claim @needs_joint() == (old @needs_joint() or @depth() == @started())

  @with_text = min(@with_text, @open.size - 1)
}

// Ends the innermost list. If its last joint is still held, returns it for the caller to rewrite.
pub fn Lists.end(edit self) -> LastJoint? {
  require @depth() > 0
  claim @is_ended_from(old self)

  list = @open.remove(@open.size - 1)
  @with_text = min(@with_text, @open.size)
  if list.items < 2 { return none }
  joint = try @joints.pop_back()
  @levels = proof_only(@levels[..@joints.size])
  LastJoint { joint, text: list.last_separator(joint, @serial_comma) }
}

pub spec fn Lists.is_ended_from(self, before: Lists) -> Bool {
  @depth() == before.depth() - 1
    and @started() == min(before.started(), @depth())
    and @needs_joint() == (before.needs_joint() and before.started() < before.depth())
}

// Whether visible text would now begin an item that isn't the first of its list.
pub fn Lists.needs_joint(self) -> Bool { @with_text < @open.size and @open[@with_text].items > 0 }

// Whether the latest text was in a list and ends with a comma, so that a joint would be left empty.
pub fn Lists.follows_typed_comma(self) -> Bool { @typed_comma_depth > 0 }

// What would now be written before visible text.
pub spec fn Lists.next_separator(self) -> [u8] {
  if not @needs_joint() or @follows_typed_comma() { return "" }
  if @open[@with_text].has_own_comma { ";" } else { "," }
}

pub inline fn Lists.write_joint(edit self, edit draft: Draft) {
  require @needs_joint()
  proved require @has_joints_in(draft)

  is_punctuated = not @follows_typed_comma()
  if @open[@with_text].items >= 2 { @joints.pop_back() }  // The one before it stands.
  @levels = proof_only(@levels[..@joints.size] + [@with_text])
  @joints.push_back(Joint { position: draft.end(), is_punctuated })
  if is_punctuated {
    if @open[@with_text].has_own_comma { draft.add(";") } else { draft.add(",") }
  }

  @open[@with_text].count_item()
  @with_text += 1
}

// Call this whenever visible text is written, after any joint that it needs.
pub fn Lists.note_text(edit self, text: Str) {
  claim @depth() == @started() == old @depth() and not @needs_joint()

  for level in @with_text..@open.size {
    invariant every at, list in @open {
      list.items
        == if @with_text <= at < level {
          min((old @open)[at].items + 1, 3)
        } else {
          (old @open)[at].items
        }
    }

    @open[level].count_item()
  }

  @with_text = @open.size
  @typed_comma_depth = if text.bytes.last() == ',' { @open.size } else { 0 }
}

// Whether a comma that's typed now could change how a list is joined.
pub fn Lists.seeks_own_comma(self) -> Bool { @open.last() is some(list) and not list.has_own_comma }

// Whether the latest text ends with such a comma, and its item hasn't ended since. It's the item's
// own if a break and more text come next.
pub fn Lists.has_possible_own_comma(self) -> Bool {
  0 < @typed_comma_depth == @with_text and not @open[@with_text - 1].has_own_comma
}

// Call this when such a comma turns out to be its item's own. If the joint before the item is still
// held, and has a comma, returns its position, for the caller to make it a semicolon.
pub fn Lists.note_own_comma(edit self) -> Size? {
  require @has_possible_own_comma()

  edit list = @open[@with_text - 1]
  list.has_own_comma = true
  if list.items < 2 { return none }
  joint = try @joints.last()
  if joint.is_punctuated { joint.position } else { none }
}

pub fn Lists.oldest_joint(self) -> Joint? {
  claim result == @held_joints().first()

  try @joints.first()
}

// Leaves the held joints before a position as they are, and returns how many there were.
pub fn Lists.give_up_before(edit self, position: Int) -> Size {
  claim result <= old @joints.size and @held_joints() == (old self).held_joints()[result..]
  claim every joint in @held_joints() { joint.position >= position }

  held = @joints.size
  while @oldest_joint() is some(joint) and joint.position < position {
    @joints.pop_front()
    @levels = proof_only(@levels[1..])
  }

  held - @joints.size
}
