// Writes what comes between two pieces of text, and settles a list's joints.

part of writer

// Writes the joint and the gap that come before some visible text, and returns them.
inline fn Writer.write_separator(edit self, requested: Gap, next: Str) -> ProofOnly<Piece> {
  proved require @lists.has_joints_in(@draft) and (@has_text or not @lists.needs_joint())
  claim @lists.has_joints_in(@draft)
  claim result.separator == (old @lists).next_separator()
  claim result.gap == (old self).printed_gap(requested)
  claim @lists.depth() == @lists.started() == old @lists.depth() and not @lists.needs_joint()
  claim @has_text
  claim @lists.depth() == 0 or @lists.follows_typed_comma() == (next.bytes.last() == ',')
  claim @draft.written == old @draft.written + result.separator + result.gap
  claim every at, joint in @lists.held_joints() {
    level = @lists.levels[at]
    if old @lists.needs_joint() and at == @lists.levels.size - 1 {
      joint.position == old @draft.written.size and level == old @lists.started() - 1
    } else {
      (old @lists).held_joints().get(at) == joint
        and (old @lists).levels.get(at) == level
        and level < old @lists.started() - if old @lists.needs_joint() { 1 } else { 0 }
    }
  }

  var wanted = requested
  if @lists.needs_joint() {
    @lists.write_joint(edit @draft)
    wanted = wanted.merge(:space)
  }

  @lists.note_text(next)
  gap = if @has_text { wanted.text } else { "" }
  @draft.add(gap)
  @has_text = true
  proof_only(Piece { separator: (old @lists).next_separator(), gap, shown: "" })
}

// This makes sure that a held article always comes after every held joint.
fn Writer.settle_before_joint(edit self) {
  proved require @is_sound() and not (@is_after_article() and @lists.needs_joint())
  claim @is_sound()
    and @has_only_settled(old self, if @lists.needs_joint() { :phrase } else { :nothing })
  claim if @lists.needs_joint() { @held_article is none }

  proof phrase_is_the_rest(@ledger)
  if not @lists.needs_joint() { return }
  @settle_article(@draft.end())
  @enforce_limit()
}

fn Writer.end_item(edit self) {
  require @lists.depth() > 0

  // An article from before the list goes on waiting, as in "an old and rusty key".
  if @waiting_article?.list_depth == @lists.depth() { @drop_waiting_article() }
  @lists.next_item()
}

fn Writer.end_list(edit self) {
  require @lists.depth() > 0
  proved require @is_sound() and not @is_after_article()
  claim @is_sound() and @has_only_settled(old self, :nothing)
  claim @lists.is_ended_from(old @lists)

  @enforce_limit()
  spec levels = @lists.levels
  LastJoint { joint, text } = @lists.end() else return
  at = joint.position
  if joint.is_punctuated { @draft.replace(at, text) } else { @draft.insert(at, text) }
  @ledger = proof_only(@ledger.with_separator(at, joint.size(), levels[levels.size - 1], text))
  if edit @held_article is some(article) { article.position += text.size - joint.size() }
}

// Whether the requests give a break before this text, or before its article if it has one.
fn Writer.has_break_before(self, run: Str) -> Bool {
  (@waiting_article?.breaks.strongest else @breaks.gap_before(run)) is not :nothing
}

// Only the joint before this item can still change, since a list's earlier ones aren't held.
fn Writer.begin_semicolons(edit self) {
  require @lists.has_possible_own_comma()
  proved require @is_sound() and not @is_after_article()
  claim @is_sound() and @has_only_settled(old self, :nothing) and @input() == old @input()
  claim @nesting() == old @nesting()

  @enforce_limit()
  comma = @lists.note_own_comma() else return
  @draft.replace(comma, ";")
  @ledger = proof_only(@ledger.with_separator(comma, 1, @lists.levels[@lists.levels.size - 1], ";"))
}
