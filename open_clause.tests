fn OpenClause.read_list(edit self, items: Int) {
  @begin_list()
  for _ in 0..items {
    @next_item()
    @note_text()
    @note_text()
    @next_item()
  }

  @end_list()
}

test "a clause's count is that of the first list in a stretch for any" {
  (items, expected) =
    each((0, CountRange.zero), (1, CountRange.one), (2, CountRange.many), (3, CountRange.many))
  var clause = OpenClause.new(false)
  clause.switch_to(each(CountRange.zero, CountRange.one, CountRange.many))
  clause.read_list(1)
  clause.switch_to(:one_or_many)
  clause.read_list(items)
  clause.read_list(2)
  expect clause.wording.possible == expected
}

test "an inner list is part of one item" {
  var clause = OpenClause.new(false)
  clause.begin_list()
  clause.read_list(3)
  clause.end_list()
  expect clause.wording.possible == :one
}

test "a clause has text once no count could leave it empty" {
  var clause = OpenClause.new(false)
  clause.note_text()
  expect not clause.has_text()
  clause.switch_to(:zero)
  clause.note_text()
  expect clause.has_text()
}
