import smoother { Options, Smoother }
import ./helpers { finish, say, smooth }

fn room(items: Str) -> Text {
  "[clause]There [one]is[many]are[any] [list]{items}[end] here.[none]The room is bare.[/clause]"
}

test "a clause's wording fits the number of items that have text" {
  expect smooth(room("[item][a][item]")) == "The room is bare."
  expect smooth(room("[item][a][item][a]owl")) == "There is an owl here."
  expect smooth(room("[item][a]owl[item][item][a]key")) == "There are an owl and a key here."
}

test "breaks collapse across a clause that keeps nothing" {
  typed = "Hall[para][clause]You see [list][item][a][end].[/clause][para]Exits"
  expect smooth(typed) == "Hall\n\nExits"
}

test "a capital goes to the first word that a clause keeps" {
  verbs = "[one]waits[many]wait[none]nobody waits[/clause]."
  expect smooth("[cap][clause][list][a]owl[item][a]troll[end] {verbs}")
    == "An owl and a troll wait."
  expect smooth("[cap][clause][list][end] {verbs}") == "Nobody waits."
}

test "articles and styles go by what a clause keeps" {
  typed = "You find [a][clause][none][i]honest[/i] thief[any][b]sack[/b] of [list][end][/clause]."
  expect smooth(typed) == "You find an <italic>honest</italic> thief."
}

test "clauses nest, and an item has text only if some is kept" {
  within = "[clause](in which [one]is[many]are[any] [list]"
  box = "[a]box {within}[a]apple[end])[/clause]"
  bag = "[a]bag {within}[end])[/clause]"
  expect smooth("You have [list]{box}[item]{bag}[end].")
    == "You have a box (in which is an apple) and a bag."
  expect smooth(room("[clause]crumbs of [list][end][item][a]owl")) == "There is an owl here."
  expect smooth(room("[clause][none]dust[any][list][end][item]ash"))
    == "There are dust and ash here."
}

test "only the first list in a stretch for any counts, outside any inner clause" {
  verbs = "[none] 0[one] 1[many] 2"
  expect smooth("[clause][list]x[end] [list]y[item]z[end]{verbs}") == "x y and z 1"
  expect smooth("[clause][one][list]x[item]y[any] [choice]z{verbs}") == "x and y z 1"
  expect smooth("[clause][clause][list]x[/clause]{verbs}") == "x 2"
}

test "a clause with no list counts as many, a passage's end ends one, and neither is a guess" {
  (typed, expected) = each(
    ("[clause]Bells [one]rings[many]ring[none]no[/clause].", "Bells ring."),
    (
      "[one]Go [clause][one]this way[many]these ways[any]: [choice]up[item]down",
      "Go these ways: up or down",
    ),
  )
  var filter = Smoother.new()
  expect say(edit filter, typed) + finish(edit filter) == expected and filter.guesses == 0
}

test "a clause that's never closed can swallow the prompt, but not the next passage" {
  (items, expected) = each(("", ""), ("tea", "You see tea.\n\n>"))
  var filter = Smoother.new()
  typed = "[clause]You see [list]{items}[end].[para]> "
  expect say(edit filter, typed) + finish(edit filter) == expected
  expect say(edit filter, "Go.") + finish(edit filter) == "Go." and filter.guesses == 0
}

test "a switch or a clause's end ends the lists begun in its stretch" {
  ending = each("[any]", "[many]", "[/clause]")
  expect smooth("[list][clause][list]v[item][choice]w[item]x{ending}![item]z")
    == "v and w or x! and z"
}

test "a list around a clause ends it, even from a stretch that's left out" {
  expect smooth("[list]x[clause][one]no[clause]no[item]y[clause][none]no[end]!") == "x and y!"
  expect smooth("[list]x[clause][one][list]no[item]no[end]no[many]y[end]") == "xy"
}

test "with no list open, an item or an end doesn't end a clause" {
  expect smooth("[clause]x[item]y[end][one]no[item]no[end]no[/clause].") == "x y."
}

test "a clause's text comes out as soon as it's known to be kept" {
  var filter = Smoother.new()
  expect say(edit filter, "[clause]There [one]is[many]are[any] [list]") == ""
  expect say(edit filter, "tea") == "There"
  expect say(edit filter, "[item]j") == " are tea"
  expect say(edit filter, "am[end] here.") == " and jam here." and filter.held() == 0
}

test "an empty stretch keeps nothing waiting" {
  var filter = Smoother.new()
  expect say(edit filter, "[clause][one][many][any][list]tea") == "tea" and filter.held() == 0
}

test "an item counts once its clause is sure to keep some text" {
  var filter = Smoother.new()
  expect say(edit filter, "[clause]See [list][clause]crumbs[none]") == ""
  expect say(edit filter, "dust") == "See"
  expect say(edit filter, "[any][list][end]") == " dust"
}

test "outside a clause, switches and a clause's end are ignored" {
  stray = each("[none]", "[one]", "[many]", "[any]", "[/clause]")
  expect smooth("{stray}[a]h{stray}our {stray}.\n{stray}\nx") == "an hour .\n\nx"
  expect smooth("[list]x{stray}[item]y{stray}[item]z[end]") == "x, y, and z"
}

test "a clause that can't wait counts as many throughout, which is one guess" {
  expect smooth(room("tea"), Options { hold_limit: 4 }, guesses: 1) == "There are tea here."
  expect smooth(room(""), Options { hold_limit: 4 }, guesses: 1) == "There are here."
}

test "waiting text and its codes are held up to the limit exactly" {
  typed = "[clause][one]is [many]are [any][list]"
  var filter = Smoother.new()
  expect say(edit filter, typed) == "" and filter.held() == 8
  expect smooth("{typed}tea", Options { hold_limit: 11 }) == "is tea"
  expect smooth("{typed}tea", Options { hold_limit: 10 }, guesses: 1) == "are tea"
}

test "empty items use up a clause's room to wait" {
  expect smooth(room("[item][a]".repeat(2041))) == "The room is bare."
  expect smooth(room("[item][a]".repeat(2042)), guesses: 1) == "There are here."
}

test "a long stretch has to wait before its clause's list, but not after it" {
  long = "x".repeat(4200)
  expect smooth("[clause]You see [list][end].[none]{long}[/clause]") == long
  expect smooth("[clause][none]{long}[any]You see [list][end].[/clause]", guesses: 1) == "You see."
}

test "text that's known to be left out isn't held" {
  long = "x".repeat(10_000)
  expect smooth("[clause][list]tea[end][none]{long}[/clause].") == "tea."
  expect smooth("[clause][list]tea[end][none][clause]{long}") == "tea"

  var filter = Smoother.new()
  expect say(edit filter, "[clause][one]1[none]nothing[any][list]t") == "" and filter.held() == 3
}

test "a clause that keeps nothing waiting is never guessed" {
  long = "x".repeat(10_000)
  expect smooth("[clause][list]{long}[end] [one]is[many]are") == "{long} is"
  expect smooth("[clause][list]y[clause]{long}[end] [one]is[many]are", guesses: 1) == "y{long} is"
}

test "a clause shares the limit with a held comma or article" {
  listed = "[list]x[item]y[clause]long[list][end][end]"
  expect smooth(listed, Options { hold_limit: 8 }) == "x and y"
  expect smooth(listed, Options { hold_limit: 7 }, guesses: 1) == "x and ylong"
  expect smooth("[a]h[clause]our[list][end][none]ut", Options { hold_limit: 7 }) == "a hut"
  expect smooth("[a]h[clause]our[list][end][none]ut", Options { hold_limit: 6 }, guesses: 1)
    == "an hour"
}

test "the outermost clause is guessed first, and an inner one only if it still can't wait" {
  typed = room("[clause]crumbs of [list][end][item]tea")
  expect smooth(typed, Options { hold_limit: 15 }, guesses: 1) == "There are tea here."
  expect smooth(typed, Options { hold_limit: 4 }, guesses: 3) == "There are crumbs of, tea here."
  expect smooth(
    "[clause][one]x[clause]far too long[/clause][many]y",
    Options { hold_limit: 8 },
    guesses: 1,
  ) == "y"
}
