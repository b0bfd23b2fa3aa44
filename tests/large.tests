import smoother { Options, Prose, Smoother, expand_tags }
import ./helpers { finish, say, smooth }

test "a fragment of several blocks comes out whole, wherever they end" {
  lead = "x".repeat(each(1..=40))
  typed = " [cap][list][a]🗝élan[item][i][a]門[/i][end]."
  expected = " An 🗝élan and <italic>a 門</italic>."
  var filter = Smoother.new()
  expect say(edit filter, lead + typed.repeat(1500)) == lead + expected.repeat(1500)
}

test "an item's own comma is found wherever a block ends" {
  item = "x".repeat(each(16_378..=16_386)) + ", y"
  expect smooth("[list]{item}[item]v[item]w[end]") == "{item}; v; and w"
}

test "the default limit holds exactly 4096 bytes" {
  item = "y".repeat(4094)
  expect smooth("[list]x[item]{item}[end]") == "x and {item}"
  expect smooth("[list]x[item]{item}y[end]", guesses: 1) == "x, {item}y"
}

test "a chosen limit holds exactly that many bytes, even across blocks" {
  options = Options { hold_limit: each(3, 100, 4097, 40_000) }
  item = "y".repeat(options.hold_limit - 2)
  expect smooth("[list]x[item]{item}[end]", options) == "x and {item}"
  expect smooth("[list]x[item]{item}y[end]", options, guesses: 1) == "x, {item}y"
}

test "the smallest and largest limits work" {
  typed = "[list][a]egg[item][a]owl[end]"
  expect smooth(typed, Options { hold_limit: 0 }, guesses: 3) == "a egg, a owl"
  expect smooth(typed, Options { hold_limit: Size.largest() }) == "an egg and an owl"
}

test "lists and styles nest to any depth" {
  depth = 100_000
  var filter = Smoother.new(), out = Prose {}
  filter.push(expand_tags("[list][b]").repeat(depth), edit out)
  expect out == Prose {}
  expect say(edit filter, "x[item]y") + finish(edit filter) == "<bold>x and y</bold>"
}

test "clauses nest to any depth, and one code ends them all" {
  depth = 100_000
  (level, expected) = each(("[clause]", ""), ("[clause][list]x", "x"), ("[clause][none]", ""))
  var filter = Smoother.new()
  prose = say(edit filter, "[list]" + level.repeat(depth) + each("", "[end]")) + finish(edit filter)
  expect prose == expected.repeat(depth) and filter.guesses == 0
}

test "a clause waits for exactly the limit, even across blocks" {
  options = Options { hold_limit: each(4096, 40_000) }
  lead = "é".repeat(options.hold_limit / 2 - 1)
  expect smooth("[clause]{lead}x[list][end]", options) == ""
  expect smooth("[clause]{lead}xx[list][end]", options, guesses: 1) == "{lead}xx"
}
