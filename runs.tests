fn plain_end(text: Str, stops_at_comma: Bool) -> Size {
  for at in 1..text.size {
    if text[at] < ' ' { return at }
    if text[at] == ' ' and (at + 1 == text.size or text[at + 1] <= ' ') { return at }
    if stops_at_comma and text[at - 1] == ',' and text[at] == ' ' { return at }
  }

  text.size
}

test "a run's end is found in every lane, and in the tail" {
  middle = each("", " ", "  ", " \n", "\u{1f}", "\u{0}", " é", "!", ",", ", ", ",  ", " , , ")
  stops_at_comma = each(false, true)
  for before in 1..70 {
    for after in 0..40 {
      text = "x".repeat(before) + middle + "y".repeat(after)
      expect end(text, 0, stops_at_comma) == plain_end(text, stops_at_comma)
    }
  }
}
