// What finished prose has to look like, in the terms that the claims use. None of this is built.
//
// The input is cut into scraps, and the output into as many pieces. Each rule says how a piece has
// to follow from its scrap.

import unicode
import ./codes { Code, meanings }

// Stands for a call of `finish` in the input. No text has this byte.
pub const passage_end: u8 = 255

pub type Kind = text | article | end

// A run of the author's text, an article or a passage's end, and the requests that come before it.
pub spec data Scrap { requests: List<u8>, kind: Kind, typed: List<u8> }

pub spec fn Scrap.bytes(self) -> [u8] { @requests + @typed }

pub spec data Piece { separator: List<u8>, gap: List<u8>, shown: List<u8> }

pub spec fn Piece.bytes(self) -> [u8] { @separator + @gap + @shown }

pub spec fn is_visible(byte: u8) -> Bool { meanings[byte] is :text }

pub spec fn are_requests(bytes: [u8]) -> Bool {
  every byte in bytes { not is_visible(byte) }
}

// Visible text, which may have single spaces inside it.
pub spec fn is_run(bytes: [u8]) -> Bool {
  opaque

  bytes.size > 0 and is_visible(bytes[0]) and every at, byte in bytes {
    is_visible(byte) or (byte == ' ' and at + 1 < bytes.size and is_visible(bytes[at + 1]))
  }
}

// The author's text comes out as it was typed, apart from a capital. All that's added to it is
// articles, separators and breaks.
pub spec fn keeps_words(scrap: Scrap, piece: Piece) -> Bool {
  are_requests(scrap.requests)
    and (piece.separator == "" or is_separator(piece.separator))
    and is_gap(piece.gap)
    and match scrap.kind {
      :text => is_run(scrap.typed)
        and (piece.shown == scrap.typed or is_capitalized(scrap.typed, piece.shown))
      :article => scrap.typed == [Code.article.byte] and (is_a(piece.shown) or is_an(piece.shown))
      :end => scrap.typed == [passage_end] and piece.shown == ""
    }
}

pub spec fn is_separator(text: [u8]) -> Bool {
  text == "," or text == " and" or text == ", and" or text == " or" or text == ", or"
}

pub spec fn is_gap(text: [u8]) -> Bool {
  text == "" or text == " " or text == "\n" or text == "\n\n"
}

pub spec fn is_a(text: [u8]) -> Bool { text == "a" or text == "A" }

pub spec fn is_an(text: [u8]) -> Bool { text == "an" or text == "An" }

// Whether the only change is that one character has become its capital.
pub spec fn is_capitalized(typed: [u8], shown: [u8]) -> Bool {
  opaque

  any at in 0..typed.size, capital: Char { has_capital_at(typed, shown, at, capital) }
}

pub spec fn has_capital_at(typed: [u8], shown: [u8], at: Int, capital: Char) -> Bool {
  0 <= at < typed.size
    and utf8_whole(typed, at)
    and Int(capital) == unicode.title_char_spec(utf8_point(typed, at))
    and shown == typed[..at] + "{capital}".bytes + typed[at + utf8_width(typed[at])..]
}
