import smoother { Code, Smoother, expand_tags }
import ./helpers { finish, say, smooth }

test "tags and codes stand for control bytes" {
  expect expand_tags("one[line][sic][para]") == "one\u{3}[sic]\u{4}"
  expect "{Code.line}" == "\u{3}"
}

test "neighboring breaks collapse into the strongest" {
  expect smooth("one \t  two") == "one two"
  expect smooth("one [line] [line] two") == "one\ntwo"
  expect smooth("one[para][line] [para]two") == "one\n\ntwo"
  expect smooth("one[line][para]two[para][line]three") == "one\n\ntwo\n\nthree"
}

test "typed newlines are requests, and two of them ask for a paragraph" {
  expect smooth("one\n[line]two") == "one\ntwo"
  expect smooth("one\r\ntwo\r\n\r\nthree") == "one\ntwo\n\nthree"
  expect smooth("one\n\n\n \n[para]\ntwo") == "one\n\ntwo"
}

test "a passage drops its leading break and keeps its trailing one" {
  expect smooth("[para] \none[line][line]") == "one\n"
  expect smooth("Dark.[para]> ") == "Dark.\n\n> "
  expect smooth(each("", " ", "[para]")) == ""
}

test "other characters pass through" {
  text = "\u{0}\u{7}\u{1b} naïve\u{a0}\u{a0}🗝\u{7f}"
  expect smooth(text) == text
}

test "words come out at once, and a break waits for the next one" {
  var filter = Smoother.new()
  expect say(edit filter, "It is da") == "It is da"
  expect say(edit filter, "rk.[line]") == "rk."
  expect say(edit filter, "[para]") == ""
  expect say(edit filter, "Run!") == "\n\nRun!"
  expect finish(edit filter) == ""
}
