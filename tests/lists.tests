import smoother { Options, Smoother }
import ./helpers { finish, say, smooth }

test "items are joined by commas and a conjunction" {
  expect smooth("[list][item]tea[end].") == "tea."
  expect smooth("[list][item]tea[item]jam[end].") == "tea and jam."
  expect smooth("[list]tea[item]jam[item]ham[item]pie[end].") == "tea, jam, ham, and pie."
  expect smooth("[choice][item]up[item]down[end]?") == "up or down?"
  expect smooth("[choice][item]up[item]down[item]out[end]?") == "up, down, or out?"
  expect smooth("[list]x[item]y[item]z[end]", Options { serial_comma: false }) == "x, y and z"
}

test "an empty item leaves no comma" {
  empty = each("[item]", "[item] ", "[item][b][/b]", "[item][list][item][item][end]")
  expect smooth("[list]{empty}[item]tea{empty}{empty}[item]jam{empty}[end].") == "tea and jam."
  expect smooth("[list]{empty}[item]tea{empty}[end].") == "tea."
  expect smooth("Nothing [list]{empty}{empty}[end].") == "Nothing."
}

test "a separator stays with the item before it, outside that item's style" {
  expect smooth("[list]x[line][item]y[item][line]z[line][end]") == "x,\ny, and\nz\n"
  expect smooth("[list][b]x[/b][item][b]y[/b][end]") == "<bold>x</bold> and <bold>y</bold>"
  expect smooth("[b][list]x[item]y[end][/b]") == "<bold>x and y</bold>"
}

test "lists nest" {
  typed =
    "[list]map[item]box ([choice]red[item]tan[item]blue[end])[item][list]nut[item]bolt[end][end]"
  expect smooth(typed) == "map, box (red, tan, or blue), and nut and bolt"
}

test "a stray item is a space, a stray end is ignored, and open lists end with the passage" {
  expect smooth("x[item]y[end].") == "x y."
  expect smooth("[list]x[item][choice]y[item]z") == "x and y or z"
  expect smooth("[list]x[item]y[para]> ") == "x and y\n\n> "
}

test "only a list's latest item is held" {
  var filter = Smoother.new()
  expect say(edit filter, "[list][item]tea") == "tea"
  expect say(edit filter, "[item]jam[item]") == "" and filter.held() == 5
  expect say(edit filter, "h") == ", jam"
  expect say(edit filter, "am[end]") == ", and ham" and filter.held() == 0
}

test "an item that overflows the holding buffer gets a comma, which counts as a guess" {
  var filter = Smoother.new(Options { hold_limit: 5 })
  expect say(edit filter, "[list]tea[item]jam[end]") == "tea and jam" and filter.guesses == 0
  expect finish(edit filter) == ""
  expect say(edit filter, "[list]tea[item]cake") == "tea, cake" and filter.guesses == 1
  expect say(edit filter, "[item]jam[end]") == ", and jam" and filter.guesses == 1
}

test "an inner list is still settled after an outer one overflows" {
  typed = "[list]map[item]box of [list]x[item]y[end][end]"
  expect smooth(typed, Options { hold_limit: 10 }, guesses: 1) == "map, box of x and y"
}
