test "an exception matches its word in any case, and before a hyphen or an apostrophe" {
  list = Exceptions.new(an: ["Herb"])
  expect list.find(each("herb", "HERB", "herb-garden", "herb's", "herb’s")) == :an
  expect list.find(each("", "her", "herbal", "herbé", "sherb")) is none
}

test "the longest match wins, and a whole word beats a prefix" {
  list = Exceptions.new(a: ["herbert*", "herb"], an: ["herb*"])
  expect list.find("herbal") == :an and list.find("Herberts") == :a and list.find("herb") == :a
}

test "an exception matches however its word was typed" {
  list = Exceptions.new(a: ["Éowyn"], an: ["m’baku"])
  expect list.find(each("éowyn", "E\u{301}OWYN", "Éo\u{ad}wyn")) == :a
  expect list.find("M'Baku") == :an and list.find("Eowyn") is none
}

test "an exception that could never match is refused" {
  entry = each("", "*", "two words", "a*b", "'tis", "x**")
  expect Exceptions.new(a: [entry]) fails :not_a_word(_)
}

test "an exception may be repeated, but not contradicted" {
  expect Exceptions.new(a: ["ewe", "EWE"]).find("ewe") == :a
  expect Exceptions.new(a: ["ewe"], an: ["EWE"]) fails :conflict("EWE")
  expect Exceptions.new(a: ["x", "ewe*"], an: ["y", "Ewe*"]) fails :conflict("Ewe*")
  expect Exceptions.new(a: ["x", "x y"], an: ["z"]) fails :not_a_word("x y")
}

test "thousands of exceptions in many alphabets are all found" {
  listed = List
    .filled_by(3000, n => "{Char.of(u32(0x100 + n * 17)) else 'x'}{n}")
    .filter(word => words.is_word(word))
  list = Exceptions.new(an: listed.map(word => word[..]))
  expect listed.size > 2000
  for word in listed {
    expect list.find(word) == :an and list.find(word + "x") is none
  }
}

test "a refused exception's message names its entry" {
  expect "{InvalidException.conflict("ewe")}" == `the exception "ewe" is listed for both a and an`
  expect "{InvalidException.not_a_word("x y")}".starts_with(`the exception "x y" isn't one word`)
}

// With so few symbols, generated words often share their beginnings.
table Symbol | text: Str {
  x          | "x"
  y          | "y"
  hyphen     | "-"
}

type Spelling = List<Symbol> where it.size <= 4

fn spelled(symbols: [Symbol]) -> Text { "x" + symbols.map(symbol => symbol.text).join("") }

test "the table of exceptions agrees with a search of their list" (
  entries: List<(Spelling, Bool, Article)>,
  sought: Spelling,
) {
  var listed = Map<Text, Article>()
  for (symbols, is_prefix, article) in entries {
    listed[spelled(symbols) + if is_prefix { "*" } else { "" }] = article
  }

  word = spelled(sought)
  var expected: Article? = none
  for size in 1..=word.size {
    expected = listed.get("{word[..size]}*") else expected
    if size == word.size or word[size] == '-' { expected = listed.get(word[..size]) else expected }
  }

  var a = List<Str>(), an = List<Str>()
  for entry, article in listed {
    if article is :a { a.push(entry) } else { an.push(entry) }
  }

  expect Exceptions.new(a, an).find(word) == expected
}
