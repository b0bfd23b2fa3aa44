import smoother { Options, Smoother }
import ./helpers { say, smooth }

test "items with commas of their own are joined by semicolons" {
  options = Options { serial_comma: each(true, false) }
  expect smooth("You see [list]Alice, your aunt[item]Bob, the cook[item][a]owl[end].", options)
    == "You see Alice, your aunt; Bob, the cook; and an owl."
  expect smooth("[choice]up, quickly[item]down[item]out[end]?", options)
    == "up, quickly; down; or out?"
}

test "the separator before an item with a comma of its own is a semicolon too" {
  options = Options { serial_comma: each(true, false) }
  typed = "Sail to [choice][item]Oslo[item][item]Paris, France[item]Rome[item]Cork[end]?"
  expect smooth(typed, options) == "Sail to Oslo; Paris, France; Rome; or Cork?"
  expect smooth("[list]v[item][list]w[item]x[end], y[item]z[end]") == "v; w and x, y; and z"
  expect smooth("[list]u[item][list]v, w[item]x[end][item]z[end]") == "u, v, w and x, and z"
}

test "two items are joined by their conjunction alone, even if one has a comma" {
  expect smooth("[list]Paris, France[item][a][item]Oslo[end]") == "Paris, France and Oslo"
  expect smooth("[choice]Oslo[item]Paris, France[end]") == "Oslo or Paris, France"
}

test "a comma in a number, or outside the list, isn't an item's own" {
  expect smooth("Well, you have [list]1,000 coins[item]tea[item]jam[end], at last.")
    == "Well, you have 1,000 coins, tea, and jam, at last."
  expect smooth("Well, [list]x[item]y[item]z[end]") == "Well, x, y, and z"
}

test "a comma is an item's own if any break is next, and then any more of the item" {
  (typed, item) = each(
    ("w,[line]x", "w,\nx"),
    ("w,\n\nx", "w,\n\nx"),
    ("w,\tx", "w, x"),
    (", x", ", x"),
    ("w, ?", "w, ?"),
    ("1,000, or so", "1,000, or so"),
    ("w, [a]owl", "w, an owl"),
    ("w, [list]x[end]", "w, x"),
    ("w,[list] [item][end]x", "w, x"),
  )
  expect smooth("[list]{typed}[item]y[item]z[end]") == "{item}; y; and z"
}

test "a comma isn't an item's own without a break next, or if it's in an inner list" {
  (typed, item) = each(
    ("“w,” x", "“w,” x"),
    ("w,\u{a0}x", "w,\u{a0}x"),
    ("w,[a] owl", "w,an owl"),
    ("(w, [list][end])", "(w,)"),
    ("[list]w,[end] x", "w, x"),
    ("w,[clause][none] [/clause]x", "w,x"),
  )
  expect smooth("[list]{typed}[item]y[item]z[end]") == "{item}, y, and z"
}

test "a comma that ends its item isn't that item's own" {
  expect smooth("[list]{each("w,", "w, [a]")}[item]y[item]z[end]") == "w, y, and z"
}

test "a comma counts only for the innermost list around it, and an added one for none" {
  rest = "[item]figs[item]nuts[end][item][a]bag[item][a]urn[end]"
  expect smooth("[list][a]box of [list]red, ripe plums{rest}")
    == "a box of red, ripe plums; figs; and nuts, a bag, and an urn"
  expect smooth("[list][a]old, worn box of [list]plums{rest}")
    == "an old, worn box of plums, figs, and nuts; a bag; and an urn"
}

test "a comma in a clause counts only if it's kept" {
  box = "[list][a]box[clause], holding [list]"
  rest = "[end][/clause][item][a]bag[item][a]urn[end]"
  expect smooth("{box}tea{rest}") == "a box, holding tea; a bag; and an urn"
  expect smooth("{box}{rest}") == "a box, a bag, and an urn"
}

test "a style doesn't hide a comma, and the next list starts afresh" {
  expect smooth(
    "[list][i]Run,[/i] Rabbit[item]Emma[item]Kim[end]. [list]Tea[item]jam[item]ham[end]."
  ) == "<italic>Run,</italic> Rabbit; Emma; and Kim. Tea, jam, and ham."
}

test "a list that's joined by semicolons holds only its latest item" {
  var filter = Smoother.new()
  expect say(edit filter, "[list]tea, hot") == "tea, hot"
  expect say(edit filter, "[item]jam[item]") == "" and filter.held() == 5
  expect say(edit filter, "h") == "; jam"
  expect say(edit filter, "am[end]") == "; and ham" and filter.held() == 0
}

test "a late comma can't change the separators that are already settled" {
  var filter = Smoother.new()
  expect say(edit filter, "[list]Oslo[item]Rome[item]Paris") == "Oslo, Rome"
  expect say(edit filter, ", France[end]") == "; and Paris, France" and filter.guesses == 0
  expect smooth("[list]Oslo[item]Rome[item]Paris, France[item]Cork[end]")
    == "Oslo, Rome; Paris, France; and Cork"
}

test "a separator that's guessed goes by the commas that came within the limit" {
  (hold_limit, typed, expected) = each(
    (8, "Oslo[item]Paris, France[item]Ayr", "Oslo; Paris, France; and Ayr"),
    (7, "Oslo[item]Paris, France[item]Ayr", "Oslo, Paris, France; and Ayr"),
    (5, "Paris, France[item]Ayr[item]Oslo", "Paris, France; Ayr; Oslo"),
  )
  var filter = Smoother.new(Options { hold_limit })
  expect say(edit filter, "[list]{typed}[end]") == expected and filter.guesses == 1
  expect smooth("[list]{typed}[end]", Options { hold_limit }, guesses: 1) == expected
}
