// A list's trailing empty items are those that no item with text follows.

import smoother { Smoother }
import ./helpers { finish, say, smooth }

test "a capital that a trailing empty item asks for lapses" {
  expect smooth("You see [list]tea[item][cap][a][end] here.") == "You see tea here."
  expect smooth("[list][cap][end]nobody waits.") == "nobody waits."
  expect smooth("[list]x[item][list][cap][end][item]y[end]") == "x and y"
  expect smooth("[a][list][item][cap][end]owl") == "an owl"
}

test "a capital that's asked for outside the trailing empty items still applies" {
  expect smooth("[list][cap][a][item][a]owl[end] waits.") == "An owl waits."
  expect smooth("[cap][list][item][cap][end]nobody waits.") == "Nobody waits."
  expect smooth("[cap][list][a][end]nobody waits.") == "Nobody waits."
  expect smooth("[list]tea.[cap][item][cap][end] then") == "tea. Then"
  expect smooth("[list][cap][list][cap][end]tea[end]") == "Tea"
  expect smooth("[list][cap][item]…[item][end] then") == "… Then"
}

test "the breaks of trailing empty items are dropped before a closing mark" {
  expect smooth("You have:[list][item][line]tea[item][line][item][line][end].") == "You have:\ntea."
  expect smooth("Nothing [list]\n[a]\n[item][para][end].") == "Nothing."
  expect smooth("[list]tea[item][line][end][a][list][end].") == "tea."
}

test "an inner list's trailing break is dropped before a mark that begins the next outer item" {
  expect smooth("[list][list]x[item][line][end][item]…y[end]") == "x and …y"
}

test "a break that's dropped doesn't make a comma an item's own" {
  expect smooth("[list](w,[list][line][end])[item]x[item]y[end]") == "(w,), x, and y"
}

test "the breaks of trailing empty items apply unless a closing mark is next" {
  expect smooth("[list]tea[item][line][end]Exits") == "tea\nExits"
  expect smooth("[list]tea\n[item]\n[end]Exits") == "tea\n\nExits"
  expect smooth("[list]tea[item][line][end][a].45") == "tea\na .45"
  expect smooth("[list]tea[item][line][end]") == "tea\n"
  expect smooth("[list][list]x[item][line][end][item]y[end]") == "x and\ny"
}

test "the strongest break from outside the trailing empty items applies before a closing mark" {
  expect smooth("Wait.[para][list][item][line][end]…nothing.") == "Wait.\n\n…nothing."
  expect smooth("[list]tea\n[item]\n[end]\n!") == "tea\n\n!"
  expect smooth("[list]tea\n[item]\n[end]!") == "tea\n!"
  expect smooth("[list]tea[item][line][end] ...") == "tea ..."
  expect smooth("x[list][line][item][list][para][end]…[end]") == "x\n…"
}

test "the styles of trailing empty items still apply" {
  expect smooth("[list]tea[item][line][b][end].") == "tea<bold>.</bold>"
}

test "nothing is held for trailing empty items" {
  var filter = Smoother.new()
  expect say(edit filter, "[list]tea[item][line][cap][end]") == "tea" and filter.held() == 0
  expect say(edit filter, ".") == "." and finish(edit filter) == ""
}
