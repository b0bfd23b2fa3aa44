import smoother { Smoother }
import ./helpers { finish, say, smooth }

test "a sentence start capitalizes the next word, and only that" {
  expect smooth("[cap]the troll snores. [cap][cap]you wait.") == "The troll snores. You wait."
  expect smooth("one[cap][para]two") == "one\n\nTwo"
  expect smooth("[cap]McCoy") == "McCoy"
}

test "a capital looks past punctuation, but not past a number" {
  expect smooth("[cap]“…'tis late") == "“…'Tis late"
  expect smooth("[cap]( hush )") == "( Hush )"
  expect smooth("[cap]3 coins") == "3 coins"
  expect smooth("[cap]½ cup") == "½ cup"
}

test "capitals work in other alphabets, and where their size differs" {
  expect smooth("[cap]élan [cap]ωμέγα [cap]ǆep [cap]ɐx [cap]門a") == "Élan Ωμέγα ǅep Ɐx 門a"
}

test "a letter whose capital is several characters is left as it is" {
  expect smooth("[cap]\u{fb01}re spreads. [cap]fire spreads.")
    == "\u{fb01}re spreads. Fire spreads."
  expect smooth("[cap]ßa") == "ßa"
}

test "a capital holds nothing back, and doesn't outlast its passage" {
  var filter = Smoother.new()
  expect say(edit filter, "[cap]o[cap]") == "O"
  expect finish(edit filter) == ""
  expect say(edit filter, "quiet") == "quiet"
}
