// Lemmas on finding a word in text that arrives in parts.

import ../words { char_at, first_start, first_stop, first_word_end, starts_at, stops_at }

proof fn chars_join(a: [u8], b: [u8], at: Int) {
  require b.is_boundary(0)
  claim char_at(a + b, at) == if at < a.size { char_at(a, at) } else { char_at(b, at - a.size) }
}

proof fn starts_join(a: [u8], b: [u8]) {
  require b.is_boundary(0)
  claim first_start(a + b)
    == if first_start(a) < a.size { first_start(a) } else { a.size + first_start(b) }

  chars_join(a, b, first_start(a))
  chars_join(a, b, first_start(a + b))
  chars_join(a, b, a.size + first_start(b))
}

proof fn stops_join(a: [u8], b: [u8]) {
  require b.is_boundary(0)
  claim first_stop(a + b)
    == if first_stop(a) < a.size { first_stop(a) } else { a.size + first_stop(b) }

  chars_join(a, b, first_stop(a))
  chars_join(a, b, first_stop(a + b))
  chars_join(a, b, a.size + first_stop(b))
}

pub proof fn words_join(a: [u8], b: [u8]) {
  require b.is_boundary(0) and first_word_end(a) == a.size
  claim if first_start(a) < a.size {
    first_start(a + b) == first_start(a) and first_word_end(a + b) == a.size + first_stop(b)
  } else {
    first_start(a + b) == a.size + first_start(b)
      and first_word_end(a + b) == a.size + first_word_end(b)
  }

  starts_join(a, b)
  if first_start(a) < a.size { stops_join(a[first_start(a)..], b) }
}

pub proof fn cutting_after_word(text: [u8]) {
  claim first_start(text[..first_word_end(text)]) == first_start(text)

  end = first_word_end(text)
  starts_join(text[..end], text[end..])
}

pub proof fn blanks_have_no_word(text: [u8]) {
  require every byte in text { byte <= ' ' }
  claim first_start(text) == first_word_end(text) == text.size
}
