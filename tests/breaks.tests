import smoother { Smoother }
import ./helpers { finish, say, smooth }

test "neighboring breaks collapse into the strongest" {
  expect smooth("one \t  two") == "one two"
  expect smooth("one [line] [line] two") == "one\ntwo"
  expect smooth("one[para][line] [para]two") == "one\n\ntwo"
  expect smooth("one[line][para]two[para][line]three") == "one\n\ntwo\n\nthree"
}

test "typed newlines are requests, and two of them ask for a paragraph" {
  expect smooth("one\n[line]two") == "one\ntwo"
  expect smooth("one\r\ntwo\r\n\r\nthree") == "one\ntwo\n\nthree"
  expect smooth("one\n\n\n \n[para]\ntwo") == "one\n\ntwo"
}

test "words come out at once, and a break waits for the next one" {
  var filter = Smoother.new()
  expect say(edit filter, "It is da") == "It is da"
  expect say(edit filter, "rk.[line]") == "rk."
  expect say(edit filter, "[para]") == ""
  expect say(edit filter, "Run!") == "\n\nRun!"
  expect finish(edit filter) == ""
}
