// Authors' saved texts hold these bytes, so they're written out here as README.md gives them.

import random
import smoother { Code, Smoother, expand_tags }
import ./helpers { passage, shown, smooth }

const documented: List<(Code, Text, Text)> = [
  (:article, "\u{1}", "[a]"),
  (:sentence, "\u{2}", "[cap]"),
  (:line, "\u{3}", "[line]"),
  (:paragraph, "\u{4}", "[para]"),
  (:italic, "\u{10}", "[i]"),
  (:end_italic, "\u{11}", "[/i]"),
  (:bold, "\u{12}", "[b]"),
  (:end_bold, "\u{13}", "[/b]"),
  (:underline, "\u{14}", "[u]"),
  (:end_underline, "\u{15}", "[/u]"),
  (:fixed, "\u{16}", "[f]"),
  (:end_fixed, "\u{17}", "[/f]"),
  (:list, "\u{1c}", "[list]"),
  (:choice, "\u{1d}", "[choice]"),
  (:item, "\u{1e}", "[item]"),
  (:end_list, "\u{1f}", "[end]"),
  (:clause, "\u{5}", "[clause]"),
  (:end_clause, "\u{6}", "[/clause]"),
  (:if_none, "\u{e}", "[none]"),
  (:if_one, "\u{f}", "[one]"),
  (:if_many, "\u{18}", "[many]"),
  (:if_any, "\u{19}", "[any]"),
]

test "tags and codes stand for control bytes" {
  expect expand_tags("one[line][sic][para]") == "one\u{3}[sic]\u{4}"
  expect "{Code.line}" == "\u{3}"
}

test "each code has its documented byte and tag" {
  expect documented.map(row => row.0) == Code.all
  for (code, byte, tag) in documented { expect "{code}" == byte and expand_tags(tag) == byte }
}

test "raw bytes work without the names or the tags" {
  var filter = Smoother.new()
  styled = "\u{10}i\u{11}\u{12}b\u{13}\u{14}u\u{15}\u{16}f\u{17}."
  expect shown(passage(edit filter, styled).prose)
    == "<italic>i</italic><bold>b</bold><underline>u</underline><fixed>f</fixed>."

  listed = "\u{2}\u{1}owl\u{3}\u{1c}w\u{1e}x\u{1f}\u{4}\u{1d}y\u{1e}z\u{1f}"
  expect passage(edit filter, listed).prose.text == "An owl\nw and x\n\ny or z"
}

test "every other ASCII byte is a break or passes through" {
  var filter = Smoother.new()
  for byte in 0..128 {
    char = "{Char(u8(byte))}"
    if documented.any(row => row.1 == char) { continue }
    expected = if char is "\t" | "\r" { " " } else { char }
    expect passage(edit filter, "x{char}y").prose.text == "x{expected}y"
  }
}

test "unknown control bytes, no-break spaces and other characters pass through" {
  text = "\u{0}\u{7}\u{1b} naïve\u{a0}\u{a0}🗝\u{7f}"
  expect smooth(text) == text
}

test "[bracket] is a plain bracket that begins no tag" {
  expect smooth("Press [bracket]i] for inventory, or [bracket]a] to attack.")
    == "Press [i] for inventory, or [a] to attack."
  expect smooth("[bracket]bracket]") == "[bracket]"
  expect smooth("[[cap]saved.]") == "[Saved.]"
}

test "brackets that aren't exactly a tag come out as typed" {
  expect smooth("[[bracket]a]") == "[[a]"
  expect smooth("[A] [Bracket] [/a] [ a]") == "[A] [Bracket] [/a] [ a]"
}

// Names and brackets are drawn apart, so the text has whole tags, broken ones and nested ones.
test "any text can be typed, with [bracket] for each of its brackets, between any tags" (
  seed: u64,
) {
  scraps = ["[", "[", "]", "]", "bracket", "[bracket]", " "]
    + documented.map(row => row.2)
    + documented.map(row => copy row.2[1..])
  var rng = random.new(seed), typed = "", expected = ""
  for _ in 0..rng.below(8) {
    text = List.filled_by(rng.below(8), _ => scraps[rng.below(scraps.size)]).join("")
    (_, byte, tag) = documented[rng.below(documented.size)]
    typed += text.replace("[", "[bracket]") + tag
    expected += text + byte
  }

  expect expand_tags(typed) == expected
}
