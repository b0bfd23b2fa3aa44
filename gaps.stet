// The state table for breaks. Nothing is printed between two pieces of visible text until the
// second one arrives, and a Gap sums up all that was requested in the meantime.

import ./rules { begins_with_closing_mark }

pub table Gap | strength: Int | text: Str {
  nothing     | 0             | ""
  space       | 1             | " "
  line        | 2             | "\n"
  newline     | 2             | "\n"  // One typed newline, which a second turns into a paragraph break.
  paragraph   | 3             | "\n\n"
}

// Returns the state that follows this one when `request` arrives.
pub fn Gap.merge(self, request: Gap) -> Gap {
  claim if self is :newline and request is :newline {
    result is :paragraph
  } else {
    result.strength == max(@strength, request.strength) and (result == self or result == request)
  }

  if self is :newline and request is :newline { return :paragraph }
  if Int(request) > Int(self) { request } else { self }
}

pub fn Gap.ends_line(self) -> Bool { self is :line | :newline | :paragraph }

pub fn is_closing(text: Str) -> Bool {
  claim result == begins_with_closing_mark(text)

  var rest = text
  rest.next_char() is some('.' | ',' | ';' | ':' | '!' | '?' | ')' | ']' | '}' | '”' | '’' | '…')
}

// The order in which a story's rules ask for their breaks makes no difference.
pub proof fn order_is_ignored(a: Gap, b: Gap, c: Gap) {
  claim a.merge(b) == b.merge(a)
  claim a.merge(b).merge(c) == a.merge(b.merge(c))
}
