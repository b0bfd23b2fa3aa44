# smoother
This Stet package turns a story engine's scattered fragments into finished prose.

Interactive fiction is printed in scraps, by rules that don't know what comes next. That leads to "a apple", stray commas and doubled blank lines. With this package, a rule prints a code that means "an article goes here" or "a list item begins", and the smoother settles the wording once the later words arrive. It gives back plain text as soon as it can, with marks that show where styles begin and end.

## Getting started
Add the package to your project with `stet add PATH/TO/THIS/FOLDER circle/smoother`. Then save this program as src/main.stet, and run `stet run src/main.stet`.

```stet
import circle/smoother { Exceptions, Options, Prose, Smoother, expand_tags }

fn main() {
  var story = Smoother.new(Options { exceptions: Exceptions.new(an: ["herb*"]) })
  var out = Prose {}

  story.push(expand_tags("[cap]you see [list]"), edit out)
  for name in ["apple", "", "unicorn", "herb"] {
    story.push(expand_tags("[item][a]") + name, edit out)
  }

  story.push(expand_tags("[end]."), edit out)
  story.finish(edit out)
  Console.print(out.text)
}
```

It prints this:

```text
You see an apple, a unicorn, and an herb.
```

- `expand_tags` turns tags such as `[a]` into the control bytes that the smoother reads.
- `push` takes the next fragment, and adds whatever prose is settled to `out`. To stream a story, show `out` and call `out.clear()` after each push.
- `finish` ends a passage. It closes anything that's still open, and adds the rest of the prose to `out`. Call it only where the player types a line, or the story ends. At a "press any key" pause, just show what has come out, so that breaks still collapse across the pause.

For a longer example, demo/main.stet streams a small scene. Build it with `stet build demo/main.stet -o tmp/demo`, and run `tmp/demo`.

## Writing for the smoother
The examples on this page are written with tags, and ⏎ stands for a newline.

### Articles and capitals
`[a]` prints "a" or "an", to suit the next word that a reader sees. `[cap]` gives the next word or article a capital.

| Typed | Prose |
|-|-|
| `[cap][a]owl waits [a]hour.` | An owl waits an hour. |
| `[a]unicorn and [a]“honest” man` | a unicorn and an “honest” man |

The built-in rules know words like hour, unicorn, x-ray, FBI and 18. You can overrule them with the option `exceptions`.

### Breaks
`[line]` asks for a new line, and `[para]` asks for a blank line. Typed spaces and newlines are requests too, and two newlines ask for a blank line. Neighboring requests collapse into the strongest, and those before a passage's first text are dropped. To indent, or to draw a map, use no-break spaces (U+00A0).

| Typed | Prose |
|-|-|
| `Hall[para] [line][para]It is dark.` | Hall⏎⏎It is dark. |

### Lists
`[list]` begins a list that's joined by "and", and `[choice]` begins one that's joined by "or". `[item]` begins each item, and `[end]` ends the list. Lists can nest. An item with no visible text is empty, and gets no comma, even if it has an `[a]`. So an engine can send the same codes for a thing that turns out to be hidden.

| Typed | Prose |
|-|-|
| `[list][item]tea[item][a][item]jam[item]ham[end]` | tea, jam, and ham |
| `[choice][item]up[item]down[end]?` | up or down? |
| `[list]Alice, your aunt[item]Bob, the cook[item][a]owl[end]` | Alice, your aunt; Bob, the cook; and an owl |

### Clauses
A clause is text whose wording depends on how many items its list has, so that the engine needn't count them. It runs from `[clause]` to `[/clause]`. Inside it, the switches `[none]`, `[one]`, `[many]` and `[any]` each begin a stretch of text for that count, which runs to the next switch. The stretches that fit the count are kept, and the others are left out. A clause starts in `[any]`, which means one or more.

```text
[clause]There [one]is[many]are[any] [list]ITEMS[end] here.[none]The room is bare.[/clause]
```

| ITEMS | Prose |
|-|-|
| `[item][a][item]` | The room is bare. |
| `[item][a]owl` | There is an owl here. |
| `[item][a]owl[item][a]key` | There are an owl and a key here. |

### Styles
`[i]`, `[b]`, `[u]` and `[f]` begin italic, bold, underlined and fixed-width text, and `[/i]` and the like end it. Styles aren't written into `out.text`. Instead, `out.marks` has a `Mark { at, edge, style }` for each `:begin` and `:end`, where `at` counts bytes of the text. Marks nest like brackets, and `out.render(mark => …)` writes them into the text in a form that you choose. If you edit the marks yourself, keep `out.has_sound_marks()` true, or `render` panics.

### All the codes
Each tag stands for one control byte. An engine can also print the byte itself, which `{Code.article}` and the like give in a string.

| Code | Byte | Tag | Meaning |
|-|-|-|-|
| `article` | 01 | `[a]` | "a" or "an" to suit the next visible word, and a space |
| `sentence` | 02 | `[cap]` | Capitalize the next word or article |
| `line`, `paragraph` | 03, 04 | `[line]`, `[para]` | Ask for a new line, or a blank line |
| `italic`, `end_italic` | 10, 11 | `[i]`, `[/i]` | Begin and end a style |
| `bold`, `end_bold` | 12, 13 | `[b]`, `[/b]` | |
| `underline`, `end_underline` | 14, 15 | `[u]`, `[/u]` | |
| `fixed`, `end_fixed` | 16, 17 | `[f]`, `[/f]` | |
| `list`, `choice` | 1C, 1D | `[list]`, `[choice]` | Begin a list that's joined by "and", or by "or". Lists can nest |
| `item`, `end_list` | 1E, 1F | `[item]`, `[end]` | Begin the next item, or end the list |
| `clause`, `end_clause` | 05, 06 | `[clause]`, `[/clause]` | Begin and end a clause |
| `if_none` | 0E | `[none]` | Switch to the clause's wording for no items |
| `if_one` | 0F | `[one]` | For exactly one |
| `if_many` | 18 | `[many]` | For two or more |
| `if_any` | 19 | `[any]` | For one or more |

One more tag, `[bracket]`, has no byte. It stands for a plain "[" that never begins a tag, so `Press [bracket]i] for inventory` gives "Press [i] for inventory". Expand a text only once, or that bracket would be read again.

## Options
| Option | Default | Meaning |
|-|-|-|
| `exceptions` | none | These are your own choices of article, made with `Exceptions.new(a: […], an: […])`. `"herb"` matches that word in any case, and `"herb*"` matches every word that begins so. |
| `serial_comma` | true | A list reads "x, y, and z" if this is true, and "x, y and z" if it's false. |
| `hold_limit` | 4096 | This is the most bytes that the smoother holds back while it waits for later words. Past it, the smoother guesses. |

## Fine points
### Closing marks
The closing marks are `. , ; : ! ? ) ] } ” ’ …`. A space just before a list's or a clause's end is dropped if one of them is next, or the passage's end. That holds even when nothing in the clause is kept.

| Typed | Prose |
|-|-|
| `‘Take [list]tea [item]jam [end]’` | ‘Take tea and jam’ |

### When a list or a clause prints nothing
An article is dropped if a list or a clause ends between it and the next visible text, and that text is a closing mark or is on a new line. The prose then reads as if the article weren't typed. Before any other text the article stays, since it may be that word's. If it belongs only to the clause, put it inside.

| Typed | Prose |
|-|-|
| `You find [a][clause]sack of [list][end][/clause].` | You find. |
| `You find [a][clause]sack of [list][end][/clause] owl.` | You find an owl. |

A list's trailing empty items are those that no item with text follows, such as hidden things at its end. A capital that they ask for lapses, and their breaks are dropped if a closing mark comes next. Their styles still apply, and so does whatever was asked for elsewhere.

| Typed | Prose |
|-|-|
| `You see [list]tea[item][cap][a][end] here.` | You see tea here. |
| `You have [list]tea[item][line][end].` | You have tea. |

### Commas that you type
A list of three or more items is joined by semicolons once an item has a comma of its own. There's one before the "and" or the "or", even with `serial_comma` off. An item's own comma is one that you typed in it, with a space or another break next in the prose, and then more text in the same item. It counts only for the innermost list around it, and not at all if a clause leaves it out.

Where an item's text ends in a comma that you typed, that's the only mark after it, though any "and" or "or" is still added.

| Typed | Prose |
|-|-|
| `[choice]Oslo[item]Paris, France[item]Rome[end]` | Oslo; Paris, France; or Rome |
| `[list]Paris, France[item]Oslo[end]` | Paris, France and Oslo |
| `[list]1,000 coins[item]tea[item]jam[end]` | 1,000 coins, tea, and jam |
| `[list]Alice, your aunt,[item]Bob, the cook[item][a]owl[end]` | Alice, your aunt, Bob, the cook; and an owl |

### More on clauses
- Switches may repeat, in any order.
- The count is how many items have text in the first `[list]` or `[choice]` that begins in an `[any]` stretch, outside any inner clause. With no such list, the clause counts as many.
- A stretch that's kept reads as if typed plainly. One that's left out reads as if never typed, and so do its codes.
- Clauses nest, and an item has text only if some is kept.
- A switch, or the clause's end, ends any list begun in that stretch. An `[item]` or `[end]` of a list around the clause ends the clause first, and so does a passage's end.
- Outside a clause, switches and `[/clause]` are ignored.

### Holding back and guessing
The smoother holds back three kinds of text, and `story.held()` gives how many bytes they come to. If that would pass `hold_limit`, it guesses, and adds one to `story.guesses`.

| What's held | Until | The guess |
|-|-|-|
| An article and its word | The word ends. | The article goes by as much of the word as fits. |
| A list's latest item, unless it's the first | The next item has text, or the list ends. | The item gets a comma before it, even if it turns out to be the last. |
| Text in a clause | It's known whether that text, and all before it, is kept. | The clause counts as many throughout. |

A guessed comma is a semicolon if the list is known by then to have an item with a comma of its own. It's left out if the item before it ends in a comma.

A clause waits in the room that a held article or item leaves. Its text is counted as it was typed, with a byte for each space and code, but text that's known to be left out isn't held. The six codes for clauses take no room, except for a byte for each list that one ends, and up to two for an inner clause's end.

## Limits
**Articles and capitals**
- The built-in rules go by spelling, and miss words such as SOS, LED and uzi, which need exceptions. An exception's star has to be its last character, so `"herb* "` is refused.
- An article with no name after it stays, unless a list or a clause drops it. So `You take [a].` gives "You take a ." If more words follow the full stop, the article goes by the first of them.
- A break ends an article's word, even if a ’ then drops that break. So `[a][list]L [end]’amour` gives "an L’amour", with the article for "L".
- `[cap]` leaves a letter whose capital is several characters, such as ﬁ or ß, as it is.

**Punctuation**
- A straight quote may open or close, so it isn't a closing mark. A word that begins with a closing mark, such as ".45" or "’tis", is taken for one.
- A comma inside a closing quote, as in `“Run,” he said`, isn't an item's own.
- Semicolons begin just before the first item with a comma of its own, since a whole list is never held. If that's the third item or later, the earlier commas stay, as in "Oslo, Rome; and Paris, France". Put such an item first or second to get semicolons throughout.
- A comma that you type is never removed, so `You rest, [clause]holding [list][end][/clause].` gives "You rest,." Put such a comma inside the clause.

**Clauses**
- A clause that's never closed can swallow the prompt. `[clause]You see [list][end].[para]> ` prints nothing at all.
- A stretch before the clause's list has to wait, and a long one can force a guess. Put it after the list, where it needn't wait.
- Empty items use up a clause's room to wait. With 2,042 of `[item][a]`, the example under Clauses gives "There are here." and counts a guess. A long item that's held beside the clause can use up that room too.

**The engine**
- At a "press any key" pause, an article's unfinished word, or an open list's latest item, hasn't come out yet.
- Invisible characters, byte order marks and terminal escapes count as text, so the engine should strip them.
- Nesting has no limit, and takes memory outside `hold_limit`. A very large `hold_limit` makes deep nesting slow.
- A smoother panics with "more text than it can count" after 2^55 bytes of prose (36 petabytes), or 4 GB of exceptions. `stet add` reports that panic, and one more that only checks the built-in exceptions during the build.

## What's proved and what's tested
A rule that's proved has been checked by Stet's prover for every input, with any options, wherever the fragments are cut. A rule that's only tested has been tried on examples, and often on random jumbles of text and codes, which are compared with a slow, plain model.

These four rules are proved for all text, with or without clauses.
- **No text makes `push` or `finish` hang or panic,** unless memory runs out or the smoother has more text than it can count. The proof doesn't check that this takes 2^55 bytes.
- **No more than `hold_limit` bytes are held after `push`, and none after `finish`.**
- **The prose never has a doubled blank line or space,** or a space next to a newline.
- **Style marks are in order and between characters,** as `render` requires.

The next six are proved for a passage with no clause. In a passage that has one, they're proved of whatever text the clauses let through. From the fragment with the first `[clause]` to the passage's end, it's only tested that this is the right text, even outside the clause.

| What's proved | What's only tested |
|-|-|
| **Your words all come out, once each and in order.** The only change to them is a capital. All that's added is articles, breaks, and the punctuation and conjunctions between items. | The tests check which letter gets a capital, and when a capital lapses. |
| **Neighboring breaks give one, the strongest.** The only breaks that are dropped are those before a passage's first text, a space at a list's end before a closing mark or the passage's end, and those of trailing empty items before a closing mark. | The tests check that a clause's end acts like a list's. |
| **An empty item leaves no comma.** Two items with text have one separator between them, and none is added anywhere else. After a comma that you typed, it's "and", "or" or nothing. An article alone doesn't count as text. | The tests check whether a separator reads ",", ";", "and" or "or". That includes `serial_comma`, the rules for semicolons, and whether a conjunction follows your comma. |
| **A list's end never leaves an article alone** before a closing mark or at a line's end. Any other article is printed if text follows it in its item, with no other article between. That text may be just a full stop. | The tests check that a clause's end does the same. |
| **"A" or "an" is chosen by the whole of the next word, and your exceptions win.** The exception that matches best gives the article, and the built-in rules do if none matches. Any break that you ask for ends the word. | The tests check that the built-in rules are good English. They also check the choice if the word doesn't fit in `hold_limit`, or if another article, the next item or the passage's end comes before any word. |
| **Nothing is lost, and nothing is held without a reason.** All that hasn't come out is being held, apart from breaks and articles that no text has followed yet. Unless it's waiting in a clause, held text begins at an article whose word hasn't ended, or just before an open list's latest item. | The tests check that a comma is never guessed too soon, and the count in `guesses`. |

One step of a clause is proved too. Given its stretches and its count, it keeps just those that fit, once each and in order, and holds none that the count has ruled out.

Everything else is only tested, including these:
- A clause finds its stretches, counts its items, nests, passes text on promptly, and is guessed at the right moment.
- The prose is the same wherever the fragments are cut.
- Style marks nest, and cover the right words.
- Each code has the byte in the table above, and `expand_tags` gives it.
- The right characters make up a word, and different ways of typing a word match the same exception. Only ASCII upper and lower case are proved to match alike.

To read the proofs, start with the claims in smoother.stet. They tie the input and the output to a record (ledger.stet) that can only hold prose that keeps the rules in rules.stet. proved.stet then shows that those rules prevent the faults that a reader would notice, such as a stray comma. The claims on exceptions are in exceptions.stet, those on a clause's stretches are in wording.stet, and the lemmas are in proofs/.

## Speed
bench/main.stet times 32 MB of each kind of text. Build it with `stet build bench/main.stet -o tmp/bench`, and run `tmp/bench`. These are the best of four runs on one core of a shared Xeon server.

| Text | Speed |
|-|-|
| Plain description | 5 GB/s |
| An inventory that's dense with codes | 160 MB/s |
| A mix of those, in 24-byte fragments | 240 MB/s |
| Nothing but clauses | 40 MB/s |
| Endlessly nested lists, a byte at a time, which is the slowest | 10 MB/s |

Ending a list or a clause moves the text that it held, which is why deep nesting is slow with a very large `hold_limit`. Lists of styled items that are nested 80,000 deep take 8 ms with the default limit, and 7 s with the largest. Clauses at that depth take 18 ms and 0.3 s.
