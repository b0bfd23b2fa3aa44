// Gives a sentence's first word its capital.

import unicode
import ./draft { Draft }
import ./rules { is_capitalized }
import ./trailing { Wish }
import ./words

// Adds text to the draft, with a capital on its first word. That uses up the request for one.
pub fn write_capitalized(text: Str, edit capital: Wish, edit draft: Draft) {
  claim (old draft.written).is_prefix_of(draft.written)
  claim draft.written[old draft.written.size..] == text
    or is_capitalized(text, draft.written[old draft.written.size..])

  start = words.start(text)
  draft.add(text[..start])
  var rest = text[start..]
  first = rest.next_char() else {
    capital.make(0)  // It goes on waiting, but the item that asked for it is no longer trailing.
    return
  }

  draft.add_char(unicode.title_char(first))
  draft.add(rest)

  // This names the one character that `is_capitalized` allows to change.
  prove rules.has_capital_at(
    text,
    draft.written[old draft.written.size..],
    start,
    unicode.title_char(first),
  )
  capital = Wish.unmade()
}
