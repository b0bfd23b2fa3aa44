// The control bytes that authors put in their text.

// In a string, "{Code.line}" gives the byte. The tag is a way to type it, for `expand_tags`.
pub table Code  | byte: Ascii | tag: Str {
  article       | 0x01        | "[a]"
  sentence      | 0x02        | "[cap]"
  line          | 0x03        | "[line]"
  paragraph     | 0x04        | "[para]"
  italic        | 0x10        | "[i]"
  end_italic    | 0x11        | "[/i]"
  bold          | 0x12        | "[b]"
  end_bold      | 0x13        | "[/b]"
  underline     | 0x14        | "[u]"
  end_underline | 0x15        | "[/u]"
  fixed         | 0x16        | "[f]"
  end_fixed     | 0x17        | "[/f]"
  list          | 0x1c        | "[list]"
  choice        | 0x1d        | "[choice]"
  item          | 0x1e        | "[item]"
  end_list      | 0x1f        | "[end]"
  clause        | 0x05        | "[clause]"
  end_clause    | 0x06        | "[/clause]"
  if_none       | 0x0e        | "[none]"
  if_one        | 0x0f        | "[one]"
  if_many       | 0x18        | "[many]"
  if_any        | 0x19        | "[any]"
}

pub Code is Shown {
  fn text(self) -> Text { Text.of([@byte]) }
}

// What a byte of input means.
pub type Meaning = text | space | newline | code(Code)

pub const meanings: [Meaning; 256] = meaning_table()

fn meaning_table() -> [Meaning; 256] {
  var by_byte = [Meaning.text; 256]
  for byte in " \t\r".bytes { by_byte[byte] = :space }
  by_byte['\n'] = :newline
  for code in Code.all { by_byte[code.byte] = :code(code) }
  by_byte
}

expect Code.all.all(code => meanings[code.byte] == :code(code))

pub proof fn only_low_bytes_are_requests() {
  claim every byte: u8 { byte <= ' ' or meanings[byte] is :text }
}
