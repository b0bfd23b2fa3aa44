import smoother { Options, Smoother }
import ./helpers { finish, say, smooth }

test "items are joined by commas and a conjunction" {
  expect smooth("[list][item]tea[end].") == "tea."
  expect smooth("[list][item]tea[item]jam[end].") == "tea and jam."
  expect smooth("[list]tea[item]jam[item]ham[item]pie[end].") == "tea, jam, ham, and pie."
  expect smooth("[choice][item]up[item]down[end]?") == "up or down?"
  expect smooth("[choice][item]up[item]down[item]out[end]?") == "up, down, or out?"
  expect smooth("[list]x[item]y[item]z[end]", Options { serial_comma: false }) == "x, y and z"
}

test "an empty item leaves no comma" {
  empty = each("[item]", "[item] ", "[item][b][/b]", "[item][list][item][item][end]")
  expect smooth("[list]{empty}[item]tea{empty}{empty}[item]jam{empty}[end].") == "tea and jam."
  expect smooth("[list]{empty}[item]tea{empty}[end].") == "tea."
  expect smooth("Nothing [list]{empty}{empty}[end].") == "Nothing."
}

test "a space at the end of a list parts words, but doesn't come before punctuation" {
  expect smooth("[list][item] tea [item] jam [end]are here") == "tea and jam are here"
  expect smooth("([list]tea [item]jam [end])") == "(tea and jam)"
  expect smooth("[list]tea[end] ...") == "tea ..."
}

test "that goes for a closing quote or brace, and for a clause's end" {
  expect smooth("‘Take [list]tea [item]jam [end]’") == "‘Take tea and jam’"
  expect smooth("\{A box [clause]of [list][end][/clause]}") == "\{A box}"
  expect smooth("Say [clause][list][end][/clause]\"hello\"") == "Say \"hello\""
}

test "each closing mark drops that space, a lone article and a trailing item's break" {
  mark = each(".", ",", ";", ":", "!", "?", ")", "]", "}", "”", "’", "…")
  expect smooth("[list]tea [end]{mark}") == "tea{mark}"
  expect smooth("[list]tea [end] {mark}") == "tea {mark}"
  expect smooth("[list]tea[line][end]{mark}") == "tea\n{mark}"
  expect smooth("tea [a][clause][/clause]{mark}") == "tea{mark}"
  expect smooth("[list]tea[item][line][end]{mark}") == "tea{mark}"
}

test "no other mark drops them" {
  for mark in "\"#$%&'(*+-/<=>@[\\^_`\{|~7x“‘—«¿é".chars {
    expect smooth("[list]tea [end]{mark}") == "tea {mark}"
    expect smooth("tea [a][clause][/clause]{mark}").starts_with("tea a")
    expect smooth("[list]tea[item][line][end]{mark}") == "tea\n{mark}"
  }
}

test "a separator stays with the item before it, outside that item's style" {
  expect smooth("[list]x[line][item]y[item][line]z[line][end]") == "x,\ny, and\nz\n"
  expect smooth("[list][b]x[/b][item][b]y[/b][end]") == "<bold>x</bold> and <bold>y</bold>"
  expect smooth("[b][list]x[item]y[end][/b]") == "<bold>x and y</bold>"
}

test "lists nest" {
  typed =
    "[list]map[item]box ([choice]red[item]tan[item]blue[end])[item][list]nut[item]bolt[end][end]"
  expect smooth(typed) == "map, box (red, tan, or blue), and nut and bolt"
}

test "a stray item is a space, a stray end is ignored, and open lists end with the passage" {
  expect smooth("x[item]y[end].") == "x y."
  expect smooth("[list]x[item][choice]y[item]z") == "x and y or z"
  expect smooth("[list]x[item]y[para]> ") == "x and y\n\n> "
}

test "only the latest item is held" {
  var filter = Smoother.new()
  expect say(edit filter, "[list][item]tea") == "tea"
  expect say(edit filter, "[item]jam[item]") == "" and filter.held() == 5
  expect say(edit filter, "h") == ", jam"
  expect say(edit filter, "am[end]") == ", and ham" and filter.held() == 0
}

test "an item that overflows the holding buffer gets a comma, which counts as a guess" {
  var filter = Smoother.new(Options { hold_limit: 5 })
  expect say(edit filter, "[list]tea[item]jam[end]") == "tea and jam" and filter.guesses == 0
  expect finish(edit filter) == ""
  expect say(edit filter, "[list]tea[item]cake") == "tea, cake" and filter.guesses == 1
  expect say(edit filter, "[item]jam[end]") == ", and jam" and filter.guesses == 1
}

test "an inner list is still settled after an outer one overflows" {
  typed = "[list]map[item]box of [list]x[item]y[end][end]"
  expect smooth(typed, Options { hold_limit: 10 }, guesses: 1) == "map, box of x and y"
}

test "a comma that's typed before an item's clause isn't doubled" {
  (items, expected) =
    each(("", "a box, a bag, and an urn."), ("tea", "a box, holding tea; a bag; and an urn."))
  box = "[a]box, [clause]holding [list]{items}[end][/clause]"
  expect smooth("[list]{box}[item][a]bag[item][a]urn[end].") == expected
}

test "a comma that ends an item is the only mark after it" {
  options = Options { serial_comma: each(true, false) }
  expect smooth("[list]Alice, your aunt,[item]Bob, the cook[item][a]owl[end] wave.", options)
    == "Alice, your aunt, Bob, the cook; and an owl wave."
  expect smooth("[list][i]tea,[/i] [item]jam,[item]ham[end]", options)
    == "<italic>tea,</italic> jam, and ham"
  expect smooth("[choice]v, w[item][i]x,[/i][item][line][b][a]owl[end]", options)
    == "v, w; <italic>x,</italic> or\n<bold>an owl</bold>"
  expect smooth("[list][list]x,[end][item][item]y[end]", options) == "x, and y"
}

test "a typed comma is never removed" {
  expect smooth("You rest, [clause]holding [list][end][/clause].") == "You rest,."
  expect smooth("[list]x[item]y,[item][end] z") == "x and y, z"
}

test "a comma that ends an item comes out at once, and only the next item is held" {
  var filter = Smoother.new()
  expect say(edit filter, "[list]tea,") == "tea,"
  expect say(edit filter, "[item]jam,[item]") == "" and filter.held() == 5
  expect say(edit filter, "h") == " jam,"
  expect say(edit filter, "am[end]") == " and ham" and filter.held() == 0
}

test "a guess adds no mark after such a comma either" {
  var filter = Smoother.new(Options { hold_limit: 5 })
  expect say(edit filter, "[list]x,[item]cake[end] ") == "x, and cake" and filter.guesses == 0
  expect say(edit filter, "[list]x, y,[item]scone[end]") == " x, y, scone" and filter.guesses == 1
}
