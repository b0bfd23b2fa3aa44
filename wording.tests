fn there_is() -> Wording {
  var wording = Wording.new()
  wording.add(:one_or_many, "There ")
  wording.add(:one, "is")
  wording.add(:zero, "Nothing")
  wording.add(:many, "are")
  wording.add(:one_or_many, ":")
  wording
}

fn Wording.released_by(edit self, event: CountEvent) -> Text {
  var out = ""
  @learn(event)
  @release(edit out)
  out
}

test "an empty list keeps just the wording for none" {
  var wording = there_is()
  expect wording.released_by(:list_end) == "Nothing" and wording.held == 0
}

test "a first item releases what fits any, and drops the wording for none" {
  var wording = there_is()
  expect wording.released_by(:item) == "There " and wording.held == "isare:".size
  (event, rest) = each((CountEvent.list_end, "is:"), (CountEvent.item, "are:"))
  expect wording.released_by(event) == rest and wording.held == 0
}

test "a clause that gives up counts as many, whatever comes later" {
  var wording = there_is()
  expect wording.released_by(:give_up) == "There are:"
  wording.learn(each(CountEvent.all))
  expect wording.possible == :many
}
