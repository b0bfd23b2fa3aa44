fn misjudged(list: Str, article: Article) -> List<Str> {
  english = English.new(Exceptions.empty())
  list.words().filter(word => english.usual_article(word) != article)
}

test "ordinary words go by their first sound" {
  expect misjudged("apple Egg idol oak urn umbrella hourglass heiress HONEST onerous", :an) == []
  expect misjudged("unimportant uninvited unidentified unusual usher utter yttrium", :an) == []
  expect misjudged("lamp house honey yak xylophone unicorn uniform useful European", :a) == []
  expect misjudged("ewer one-eyed once-great unanimous ukulele utensil unidirectional", :a) == []
}

test "letters and initials go by their names" {
  expect misjudged("x-ray F s M16 FBI MRI HTML RPG", :an) == []
  expect misjudged("U-boat u B52 UFO USB BBC SWORD FLASK NASA Mr m'lord", :a) == []
  expect misjudged("LLAMA MNEMONIC RHINO", :a) == []
}

test "each built-in exception is needed by some word" {
  expect misjudged("eulogy ewe once one oneness ones oneself onesie onetime ouija", :a) == []
  expect misjudged("ubiquitous ufologist Ugandan uke Ukrainian ukulele Ulysses unary", :a) == []
  expect misjudged("unidimensional unimodal uranium urea urinal urologist Uruguayan usage", :a)
    == []
  expect misjudged("using usual Utahn uterus utility utopia uvula UI UK URL US USS USSR UV", :a)
    == []
  expect misjudged("honorable honourable hors nth Xbox Xmas yclept Yggdrasil Ypres Yvonne", :an)
    == []
  expect misjudged("Eulerian unignorable unilluminated unironed unissued", :an) == []
}

test "each letter goes by its name, in either case" {
  suffix = each("", "'", "’", "'s", "’s", "-beam", "0", "9")
  for letter in "abcdefghijklmnopqrstuvwxyz".chars {
    expected = if "bcdgjkpqtuvwyz".contains("{letter}") { Article.a } else { Article.an }
    expect misjudged("{letter}{suffix} {"{letter}".upper_ascii()}{suffix}", expected) == []
  }
}

test "shouted words aren't taken for initials" {
  expect misjudged("FJORD FROG MCGUFFIN SCAR SHIP SKULL SLAB SMITH SNAKE SPEAR SQUID STAR", :a)
    == []
  expect misjudged("FDA LCD MP NHS RSVP SDK SRO XML", :an) == []
}

test "numbers go by how they're read" {
  expect misjudged("8 80 8th 800 11 18-year-old 1800s 11000 18000000", :an) == []
  expect misjudged("0 1 7 12 110 180 110000", :a) == []
}

test "accented letters go by their base" {
  expect misjudged(
    "élan Île überlord æther Æther œuvre Œuvre øre Øre ılık e\u{301}clair honoré",
    :an,
  ) == []
  expect misjudged("château çedilla né þorn 門", :a) == []
}

test "the author's shortest exception beats the longest built-in one" {
  english = English.new(Exceptions.new(a: ["h*", "8"], an: ["u*"]))
  expect english.article_for("honest") == :a and english.article_for("8") == :a
  expect english.article_for("unicorn") == :an and english.article_for("egg") == :an
}
