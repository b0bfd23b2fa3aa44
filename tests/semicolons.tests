import smoother { Options }
import ./helpers { smooth }

test "items with commas of their own are joined by semicolons" {
  options = Options { serial_comma: each(true, false) }
  expect smooth("You see [list]Alice, your aunt[item]Bob, the cook[item][a]owl[end].", options)
    == "You see Alice, your aunt; Bob, the cook; and an owl."
  expect smooth("[choice]up, quickly[item]down[item]out[end]?", options)
    == "up, quickly; down; or out?"
}

test "two items are joined by their conjunction alone" {
  expect smooth("[list]Paris, France[item][a][item]Oslo[end]") == "Paris, France and Oslo"
  expect smooth("[choice]Oslo[item]Paris, France[end]") == "Oslo or Paris, France"
}

test "a comma in a number, or outside the list, isn't an item's own" {
  expect smooth("Well, you have [list]1,000 coins[item]tea[item]jam[end], at last.")
    == "Well, you have 1,000 coins, tea, and jam, at last."
  expect smooth("Well, [list]x[item]y[item]z[end]") == "Well, x, y, and z"
}

test "a comma is an item's own if any break is next, and then any more of the item" {
  (typed, item) = each(
    ("w,[line]x", "w,\nx"),
    ("w,\n\nx", "w,\n\nx"),
    ("w,\tx", "w, x"),
    (", x", ", x"),
    ("w, ?", "w, ?"),
    ("1,000, or so", "1,000, or so"),
    ("w, [a]owl", "w, an owl"),
    ("w, [list]x[end]", "w, x"),
    ("w,[list] [item][end]x", "w, x"),
  )
  expect smooth("[list]{typed}[item]y[item]z[end]") == "{item}; y; and z"
}

test "no other comma is" {
  (typed, item) = each(
    ("w,", "w,"),
    ("w, [a]", "w,"),
    ("“w,” x", "“w,” x"),
    ("w,\u{a0}x", "w,\u{a0}x"),
    ("w,[a] owl", "w,an owl"),
    ("(w, [list][end])", "(w,)"),
    ("[list]w,[end] x", "w, x"),
    ("w,[clause][none] [/clause]x", "w,x"),
  )
  expect smooth("[list]{typed}[item]y[item]z[end]") == "{item}, y, and z"
}

test "a comma counts only for the innermost list around it, and an added one for none" {
  rest = "[item]figs[item]nuts[end][item][a]bag[item][a]urn[end]"
  expect smooth("[list][a]box of [list]red, ripe plums{rest}")
    == "a box of red, ripe plums; figs; and nuts, a bag, and an urn"
  expect smooth("[list][a]old, worn box of [list]plums{rest}")
    == "an old, worn box of plums, figs, and nuts; a bag; and an urn"
}

test "a comma in a clause counts only if it's kept" {
  box = "[list][a]box[clause], holding [list]"
  rest = "[end][/clause][item][a]bag[item][a]urn[end]"
  expect smooth("{box}tea{rest}") == "a box, holding tea; a bag; and an urn"
  expect smooth("{box}{rest}") == "a box, a bag, and an urn"
}

test "a style doesn't hide a comma, and the next list starts afresh" {
  expect smooth(
    "[list][i]Run,[/i] Rabbit[item]Emma[item]Kim[end]. [list]Tea[item]jam[item]ham[end]."
  ) == "<italic>Run,</italic> Rabbit; Emma; and Kim. Tea, jam, and ham."
}
