import smoother { Mark, Prose, Smoother, expand_tags }
import ./helpers { say, smooth }

test "marks hug the visible text" {
  expect smooth("a[i] very odd [/i]day") == "a <italic>very odd</italic> day"
  expect smooth("one[b][para]Hall[line][/b]two") == "one\n\n<bold>Hall</bold>\ntwo"
  expect smooth("[cap][u]n[/u]orth[f]![/f]") == "<underline>N</underline>orth<fixed>!</fixed>"
}

test "an empty style leaves no mark, and doesn't part two breaks" {
  expect smooth("one[para][i] [/i][para]two[b]") == "one\n\ntwo"
}

test "a style inside itself lasts until the outer end" {
  expect smooth("[i]the [i]Argo[/i] sails[/i] on") == "<italic>the Argo sails</italic> on"
}

test "marks nest, even if the requests overlap" {
  expect smooth("[b][i]x[/i] y[/b]") == "<bold><italic>x</italic> y</bold>"
  expect smooth("[b]x[i]y[/b]z[/i]") == "<bold>x<italic>y</italic></bold><italic>z</italic>"
}

test "a stray end is ignored, and an open style ends with the passage" {
  expect smooth("[/i]x [i]y[para]") == "x <italic>y</italic>\n\n"
}

test "a mark counts bytes from the start of the caller's prose" {
  var filter = Smoother.new(), out = Prose {}
  filter.push(expand_tags("café [b]op"), edit out)
  expect out.marks == [Mark { at: 6, edge: :begin, style: :bold }]

  out.clear()
  filter.push(expand_tags("en[/b]"), edit out)
  expect out == Prose { text: "en", marks: [Mark { at: 2, edge: :end, style: :bold }] }
}

test "a style's end comes out even while the text after it is held" {
  var filter = Smoother.new()
  expect say(edit filter, "[list][b]x[/b][item]y") == "<bold>x</bold>"
}

test "hand-made marks aren't sound if they're out of order, inside a character or past the end" {
  (begin, end, is_sound) =
    each((0, 3, true), (2, 2, true), (3, 2, false), (1, 2, false), (0, 4, false))
  marks: List<Mark> = [
    Mark { at: begin, edge: :begin, style: :bold },
    Mark { at: end, edge: :end, style: :bold },
  ]
  expect Prose { text: "éx", marks }.has_sound_marks() == is_sound
}
