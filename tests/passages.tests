import smoother { Smoother }
import ./helpers { finish, say, smooth }

test "a passage drops its leading break and keeps its trailing one" {
  expect smooth("[para] \none[line][line]") == "one\n"
  expect smooth("Dark.[para]> ") == "Dark.\n\n> "
  expect smooth(each("", " ", "[para]")) == ""
}

test "a passage's end closes all that's open, and leaves nothing for the next" {
  var filter = Smoother.new()
  expect say(edit filter, "[i][cap][list]x[item][clause]y[a]") == "<italic>X"
  expect finish(edit filter) == " and y</italic>"
  expect finish(edit filter) == ""
  expect say(edit filter, "z[item]w[end]") + finish(edit filter) == "z w" and filter.guesses == 0
}
