# smoother
A Stet package that turns a story engine's scattered fragments into finished prose. Authors put control bytes in their text, and the smoother settles articles, capitals, list commas and breaks as later words arrive. It gives back plain text, with marks that show where styles begin and end.

## Using it
Add it to your project with `stet add PATH/TO/THIS/FOLDER circle/smoother`.

```stet
import circle/smoother { Code, Exceptions, Options, Prose, Smoother }

fn main() {
  var story = Smoother.new(Options { exceptions: Exceptions.new(an: ["herb*"]) })
  var out = Prose {}

  story.push("{Code.sentence}you see {Code.list}", edit out)
  for name in ["apple", "", "unicorn", "herb"] {
    story.push("{Code.item}{Code.article}{name}", edit out)
  }

  story.push("{Code.end_list}.", edit out)
  story.finish(edit out)
  Console.print(out.text)  // You see an apple, a unicorn, and an herb.
}
```

- `push` adds whatever is settled to `out`. To stream, show `out` and call `out.clear()` after each push.
- `finish` ends a passage, closing its lists and styles. Call it before you wait for the player.
- `out.marks` has a `Mark { at, edge, style }` for each `:begin` and `:end`, where `at` counts bytes of `out.text`. Marks nest like brackets, and `out.render(mark => …)` writes them into the text.

demo/main.stet streams a small scene. Build it with `stet build demo/main.stet -o tmp/demo`, and run `tmp/demo`.

## The control bytes
In a string, `{Code.article}` gives the byte. Authors can also type the tags, which `expand_tags(text)` turns into bytes.

| Code | Byte | Tag | Meaning |
|-|-|-|-|
| `article` | 01 | `[a]` | "a" or "an" to suit the next visible word, and a space |
| `sentence` | 02 | `[cap]` | Capitalize the next word or article |
| `line`, `paragraph` | 03, 04 | `[line]`, `[para]` | Ask for a new line, or a blank line |
| `italic`, `end_italic` | 10, 11 | `[i]`, `[/i]` | Begin and end a style |
| `bold`, `end_bold` | 12, 13 | `[b]`, `[/b]` | |
| `underline`, `end_underline` | 14, 15 | `[u]`, `[/u]` | |
| `fixed`, `end_fixed` | 16, 17 | `[f]`, `[/f]` | |
| `list`, `choice` | 1C, 1D | `[list]`, `[choice]` | Begin a list that's joined by "and", or by "or". Lists can nest |
| `item`, `end_list` | 1E, 1F | `[item]`, `[end]` | Begin the next item, or end the list |

Spaces and newlines are break requests too. Neighboring requests collapse into the strongest: a space, then a line, then a paragraph. Two typed newlines ask for a paragraph. To indent, or to draw a map, use no-break spaces (U+00A0).

## Options
| Option | Default | |
|-|-|-|
| `exceptions` | none | `Exceptions.new(a: […], an: […])`. `"herb"` matches that word in any case, and `"herb*"` every word that begins so. They beat the built-in rules, which know words like hour, unicorn, x-ray, FBI and 18, but go by spelling and can be wrong. |
| `serial_comma` | true | "x, y, and z", or else "x, y and z" |
| `hold_limit` | 4096 | The most bytes of prose that are held back |

An article is held until its word ends, and a list's latest item (unless it's the first) until the next has text or the list ends. If that would pass the limit, the smoother guesses, and adds one to `story.guesses`. The article then goes by as much of its word as fits, and the item gets a plain comma, even if it turns out to be the last.

## What's proved and what's tested
Proved, for calls that return:
- Merging two break requests gives the stronger, or a paragraph for two typed newlines, in whatever order they come. No merged break has more than one blank line. That the smoother merges all of a gap's requests, and prints the result once, is only tested.
- After `push`, the holding buffer has at most `hold_limit` bytes of text, and after `finish` it has none.
- If an author's exception is found for a word, that's the article that is chosen. Finding the word and its exception, and printing the choice, are only tested.

The rest is only tested, by examples and by comparing random jumbles of text and codes with a plain model: that words keep their order, that empty items leave no comma, capitals, style marks, and that it doesn't matter where fragments are cut. Indexes and sums that the compiler doesn't prove safe are checked at run time.

## Speed
bench/main.stet times 32 MB of each kind of text. On one server core, plain description runs at about 6 GB/s, text that's dense with codes at 250 MB/s, and a mix in 24-byte scraps at 350 MB/s. The slowest that it tries, endlessly nested lists a byte at a time, runs at 15 MB/s.
