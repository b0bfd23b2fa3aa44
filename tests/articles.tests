import smoother { Exceptions, Options, Smoother }
import ./helpers { finish, say, smooth }

test "an article follows the next word" {
  expect smooth("[a]apple, [a] pear, [a]hour, [a]unicorn") == "an apple, a pear, an hour, a unicorn"
  expect smooth("[a][a]egg") == "an egg"
}

test "an article looks past styles, punctuation, breaks and empty items" {
  expect smooth("[a][i]odd[/i] cat") == "an <italic>odd</italic> cat"
  expect smooth("[a]“honest” man, [a]$8 hat") == "an “honest” man, an $8 hat"
  expect smooth("[a] ... [line]elk") == "an ...\nelk"
  expect smooth("[a]\u{200b}elk") == "an \u{200b}elk"
  expect smooth("[a][list][item][item]old[item]rusty[end] key") == "an old and rusty key"
  expect smooth("[a]“[a]pear a day” sign") == "an “a pear a day” sign"
}

test "characters that can't be seen don't change an article" {
  expect smooth("[a]U\u{2060}-boat, [a]x\u{2060}-ray") == "a U\u{2060}-boat, an x\u{2060}-ray"
  expect smooth("[a]S\u{200e} bend") == "an S\u{200e} bend"
  expect smooth("[a]\u{3164} apple") == "an \u{3164} apple"  // Unicode calls this blank a letter.
}

test "a letter in single quotes is still a letter, and a fraction is a word" {
  expect smooth("[a]'x', [a]‘U’, [a]F's worth") == "an 'x', a ‘U’, an F's worth"
  expect smooth("[a]½ ounce") == "a ½ ounce"
}

test "an article has the capital and the styles of its own place" {
  expect smooth("[cap][a]owl. [cap][a]bat. [a][cap]elf") == "An owl. A bat. an Elf"
  expect smooth("[b][a][/b][i]owl[/i]") == "<bold>an</bold> <italic>owl</italic>"
  expect smooth("[b][a]owl[/b]s") == "<bold>an owl</bold>s"
}

test "a style that ends right after an article has the span that a typed one would give" {
  expect smooth("[u]take [a][/u] apple") == "<underline>take an</underline> apple"
  expect smooth("[b][list]x[item][a][/b]owl[end]") == "<bold>x and an</bold> owl"
  expect smooth("[u][a][/u] [u]owl[/u]") == "<underline>an</underline> <underline>owl</underline>"
  expect smooth("[list][b]x [a][/b][item]y[end]") == "<bold>x</bold> and y"
}

test "the author's exceptions win" {
  options = Options { exceptions: Exceptions.new(a: ["Oaxaca*", "hour"], an: ["herb"]) }
  expect smooth("[a]Oaxacan [a]hour [a]h[i]erb", options)
    == "a Oaxacan a hour an h<italic>erb</italic>"
}

test "spaces around an exception's word are ignored, but its star has to come last" {
  (entry, expected) = each((" herb ", "an herb, a herbal"), (" herb *", "an herb, an herbal"))
  options = Options { exceptions: Exceptions.new(an: [entry]) }
  expect smooth("[a]herb, [a]herbal", options) == expected
  expect Exceptions.new(an: ["herb* "]) fails :not_a_word("herb* ")
}

test "an exception wins whichever hyphen was typed" {
  options = Options { exceptions: Exceptions.new(a: [each("m-monster", "m\u{2011}monster")]) }
  expect smooth("[a]m\u{2011}monster!", options) == "a m\u{2011}monster!"
}

test "an exception still wins once its word has been given a capital" {
  options = Options { exceptions: Exceptions.new(a: ["ılık"]) }
  expect smooth("[a]ılık, [a][cap]ılık", options) == "a ılık, a Ilık"
}

test "an article's word doesn't run on into the next article" {
  options = Options { exceptions: Exceptions.new(an: ["herb"]) }
  expect smooth("[a]herb[a]day", options) == "an herba day"
}

test "an article with nothing after it is dropped, so its item is empty" {
  expect smooth("[list][item][a]axe[item][a][item][a]egg[item][a] [end].") == "an axe and an egg."
  expect smooth("[cap][list][item][a][item][a]egg[end]") == "An egg"
  expect smooth("x [a][list][end]") == smooth("x [list][end]")
  expect smooth("x\n[a]\n") == "x\n\n"
}

test "an article is dropped if a list or a clause leaves it before a closing mark" {
  expect smooth("You find [a][clause]sack of [list][end][/clause].") == "You find."
  expect smooth("You see [a][list][item][end]. Each wall is bare.") == "You see. Each wall is bare."
  expect smooth("[i]You find [b][a][/b][clause][/clause][/i] !") == "<italic>You find</italic> !"
  expect smooth("[list]w, [a][list][end]![item]x[item]y[end]") == "w,!, x, and y"
}

test "an article is dropped if a list or a clause leaves it at a line's end" {
  (items, sack) = each(("", ""), ("oats", "A sack of oats lies here.\n\n"))
  clause = "[clause]sack of [list]{items}[end] lies here.[/clause]"
  expect smooth("Hall[para][cap][a]{clause}[para]Exits: north") == "Hall\n\n{sack}Exits: north"
}

test "the requests around a dropped article read as if it weren't typed" {
  expect smooth("Hall\n[cap][a][list][end]\nexits") == "Hall\n\nExits"
  expect smooth("Hall [a][line][list][end]exits") == "Hall\nexits"
}

test "an article stays unless a list's or a clause's end leaves it alone" {
  expect smooth("You find [a][clause][list][end][/clause] owl.") == "You find an owl."
  expect smooth("Hall[line][a][list][end]owl") == "Hall\nan owl"
  expect smooth("{each("", "[list][end]")}[a]{each("", "[end]", "[list]")}.45 pistol")
    == "a .45 pistol"
  expect smooth("[a][list][item][line]owl[end]") == "an\nowl"
  expect smooth("[a][clause]sack of [list][end][none].45 pistol[/clause]") == "a .45 pistol"
}

test "an article with no name stays before a full stop, and looks past it for a word" {
  expect smooth("You take [a]. Each wall is bare.") == "You take an . Each wall is bare."
  expect smooth("You take [a].") == "You take a ."
}

test "a dropped article doesn't cut a word short" {
  expect smooth("[a]h[list][item][a][end]ouse") == "a house"

  options = Options { exceptions: Exceptions.new(an: ["herbalist"]) }
  expect smooth("[a]herb[list][item][a][end]alist", options) == "an herbalist"
}

test "a break ends an article's word, even if a closing quote then drops the break" {
  var filter = Smoother.new()
  expect say(edit filter, "‘Press [a][list]L ") == "‘Press an L"
  expect say(edit filter, "[end]’") == "’"
  expect smooth("[a][list]L [end]’amour, [a]L’amour") == "an L’amour, a L’amour"
}

test "an article doesn't take its word from the next item" {
  expect smooth("[list][a]???[item]egg[end]") == "a ??? and egg"
}

test "an article is held just until its word ends" {
  var filter = Smoother.new()
  expect say(edit filter, "Wait [a]ho") == "Wait "
  expect say(edit filter, "ur") == ""
  expect say(edit filter, " ") == "an hour"
  expect say(edit filter, "in [a]house.") == " in a house."
}

test "a guess is counted even if finish makes it" {
  var filter = Smoother.new(Options { hold_limit: 7 })
  expect say(edit filter, "[list]x[item][a]owl") == "x" and filter.guesses == 0
  expect finish(edit filter) == ", an owl" and filter.guesses == 1
}

test "a word that overflows the holding buffer is judged by its start" {
  var filter = Smoother.new(Options { hold_limit: 5 })
  expect say(edit filter, "[a]owl ") == "an owl" and filter.guesses == 0
  expect say(edit filter, "[a]hourgl") == " an hourgl" and filter.guesses == 1
  expect say(edit filter, "ass [a]......owl") == "ass a ......owl" and filter.guesses == 2
  expect finish(edit filter) == ""
}
