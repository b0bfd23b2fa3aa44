// The proofs share these classes of characters with the code, so only tests can check them.

test "a letter or a numeral of any alphabet begins a word" {
  char = each("a", "z", "A", "Z", "0", "9", "é", "ω", "門", "𐐨", "٣", "Ⅷ", "½")
  expect start("“{char}") == 3 and is_word(char) and is_word("é{char}")
}

test "accents, hyphens, apostrophes and invisible characters carry a word on, but can't begin one" {
  char = each("-", "'", "’", "\u{301}", "\u{93e}", "\u{ad}", "\u{200d}")
  expect start("{char}x") == char.size and is_word("x{char}y") and is_word("é{char}y")
}

test "spaces, symbols and other punctuation end a word" {
  char = each(" ", "/", ":", "@", "[", "_", "`", "\{", "\u{0}", "\u{7f}", "\u{a0}", "—", "”", "🗝")
  expect start("{char}x") == char.size and end("x{char}y") == 1 and end("é{char}y") == 2
}

test "every character has the same key in either case" {
  for point in 0..=0x10ffff {
    char = Char.of(u32(point)) else continue
    for other in [unicode.title_char(char), unicode.upper_char(char), unicode.lower_char(char)] {
      if other != char { expect key("{other}") == key("{char}") }
    }
  }
}
