// Commas that an author types at the end of an item. Those inside one are in semicolons.tests.

import smoother { Options, Smoother }
import ./helpers { say, smooth }

test "a comma that ends an item is the only mark after it" {
  options = Options { serial_comma: each(true, false) }
  expect smooth("[list]Alice, your aunt,[item]Bob, the cook[item][a]owl[end] wave.", options)
    == "Alice, your aunt, Bob, the cook; and an owl wave."
  expect smooth("[list][i]tea,[/i] [item]jam,[item]ham[end]", options)
    == "<italic>tea,</italic> jam, and ham"
  expect smooth("[choice]v, w[item][i]x,[/i][item][line][b][a]owl[end]", options)
    == "v, w; <italic>x,</italic> or\n<bold>an owl</bold>"
  expect smooth("[list][list]x,[end][item][item]y[end]", options) == "x, and y"
}

test "a comma that's typed before an item's clause isn't doubled" {
  (items, expected) =
    each(("", "a box, a bag, and an urn."), ("tea", "a box, holding tea; a bag; and an urn."))
  box = "[a]box, [clause]holding [list]{items}[end][/clause]"
  expect smooth("[list]{box}[item][a]bag[item][a]urn[end].") == expected
}

test "a typed comma is never removed" {
  expect smooth("You rest, [clause]holding [list][end][/clause].") == "You rest,."
  expect smooth("[list]x[item]y,[item][end] z") == "x and y, z"
}

test "a comma that ends an item comes out at once, and only the next item is held" {
  var filter = Smoother.new()
  expect say(edit filter, "[list]tea,") == "tea,"
  expect say(edit filter, "[item]jam,[item]") == "" and filter.held() == 5
  expect say(edit filter, "h") == " jam,"
  expect say(edit filter, "am[end]") == " and ham" and filter.held() == 0
}

test "a guess adds no mark after a comma that ends an item" {
  var filter = Smoother.new(Options { hold_limit: 5 })
  expect say(edit filter, "[list]x,[item]cake[end] ") == "x, and cake" and filter.guesses == 0
  expect say(edit filter, "[list]x, y,[item]scone[end]") == " x, y, scone" and filter.guesses == 1
}
