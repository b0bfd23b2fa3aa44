# smoother
A Stet package that turns a story engine's scattered fragments into finished prose. Authors put control bytes in their text, and the smoother settles articles, capitals, list commas, breaks and wording that depends on a list's length as later words arrive. It gives back plain text, with marks that show where styles begin and end.

## Using it
Add it to your project with `stet add PATH/TO/THIS/FOLDER circle/smoother`.

```stet
import circle/smoother { Code, Exceptions, Options, Prose, Smoother }

fn main() {
  var story = Smoother.new(Options { exceptions: Exceptions.new(an: ["herb*"]) })
  var out = Prose {}

  story.push("{Code.sentence}you see {Code.list}", edit out)
  for name in ["apple", "", "unicorn", "herb"] {
    story.push("{Code.item}{Code.article}{name}", edit out)
  }

  story.push("{Code.end_list}.", edit out)
  story.finish(edit out)
  Console.print(out.text)  // You see an apple, a unicorn, and an herb.
}
```

- `push` adds whatever is settled to `out`. To stream, show `out` and call `out.clear()` after each push.
- `finish` ends a passage, closing its clauses, lists and styles. End a passage only where the player types a line, or the story ends. At a "press any key" pause, just show what has come out, and breaks still collapse across it.
- Invisible characters, byte order marks and terminal escapes count as text, so the engine should strip them.
- `out.marks` has a `Mark { at, edge, style }` for each `:begin` and `:end`, where `at` counts bytes of `out.text`. Marks nest like brackets, and `out.render(mark => …)` writes them into the text. If you edit the marks yourself, keep `out.has_sound_marks()` true, or `render` panics.

demo/main.stet streams a small scene. Build it with `stet build demo/main.stet -o tmp/demo`, and run `tmp/demo`.

## The control bytes
In a string, `{Code.article}` gives the byte. Authors can also type the tags, which `expand_tags(text)` turns into bytes.

| Code | Byte | Tag | Meaning |
|-|-|-|-|
| `article` | 01 | `[a]` | "a" or "an" to suit the next visible word, and a space |
| `sentence` | 02 | `[cap]` | Capitalize the next word or article |
| `line`, `paragraph` | 03, 04 | `[line]`, `[para]` | Ask for a new line, or a blank line |
| `italic`, `end_italic` | 10, 11 | `[i]`, `[/i]` | Begin and end a style |
| `bold`, `end_bold` | 12, 13 | `[b]`, `[/b]` | |
| `underline`, `end_underline` | 14, 15 | `[u]`, `[/u]` | |
| `fixed`, `end_fixed` | 16, 17 | `[f]`, `[/f]` | |
| `list`, `choice` | 1C, 1D | `[list]`, `[choice]` | Begin a list that's joined by "and", or by "or". Lists can nest |
| `item`, `end_list` | 1E, 1F | `[item]`, `[end]` | Begin the next item, or end the list |
| `clause`, `end_clause` | 05, 06 | `[clause]`, `[/clause]` | Begin and end a clause |
| `if_none` | 0E | `[none]` | Switch to the clause's wording for no items |
| `if_one` | 0F | `[one]` | For exactly one |
| `if_many` | 18 | `[many]` | For two or more |
| `if_any` | 19 | `[any]` | For one or more |

One more tag, `[bracket]`, has no byte. It stands for a plain "[" that never begins a tag, so `Press [bracket]i] for inventory` gives "Press [i] for inventory". Expand a text only once, or that bracket would be read again.

Spaces and newlines are break requests too. Neighboring requests collapse into the strongest: a space, then a line, then a paragraph. Two typed newlines ask for a paragraph. To indent, or to draw a map, use no-break spaces (U+00A0).

## Closing marks
The closing marks are `. , ; : ! ? ) ] } ” ’ …`. A space just before a list's or a clause's end is dropped if one of them is next, or the passage's end. So `‘Take [list]tea [item]jam [end]’` gives "‘Take tea and jam’".

This has two limits. A straight quote may open or close, so it isn't a closing mark, and keeps the space. And a word that begins with a closing mark, such as ".45" or "’tis", is taken for one, here and in the rules below.

## When a list or a clause prints nothing
An article is dropped if a list or a clause ends between it and the next visible text, and that text is a closing mark or is on a new line. The prose then reads as if the article weren't typed.

| Typed | Prose |
|-|-|
| `You find [a][clause]sack of [list][end][/clause].` | You find. |
| `You find [a][clause]sack of [list][end][/clause] owl.` | You find an owl. |

Before any other text on the same line the article stays, since it may be that word's. If it belongs only to the clause, put it inside.

A list's trailing empty items are those that no item with text follows, such as hidden things at its end. A capital that they ask for lapses, and their breaks are dropped if a closing mark comes next. Their styles still apply, and so does whatever was asked for elsewhere.

| Typed | Prose |
|-|-|
| `You see [list]tea[item][cap][a][end] here.` | You see tea here. |
| `You have [list]tea[item][line][end].` | You have tea. |

A comma that you type is never removed, so `You rest, [clause]holding [list][end][/clause].` gives "You rest,." Put such a comma inside the clause: `You rest[clause], holding [list][end][/clause].`

## Semicolons
A list of three or more items is joined by semicolons once an item has a comma of its own. There's one before the "and" or the "or", even with `serial_comma` off.

| Typed | Prose |
|-|-|
| `[list]Alice, your aunt[item]Bob, the cook[item][a]owl[end]` | Alice, your aunt; Bob, the cook; and an owl |
| `[choice]Oslo[item]Paris, France[item]Rome[end]` | Oslo; Paris, France; or Rome |
| `[list]Paris, France[item]Oslo[end]` | Paris, France and Oslo |
| `[list]1,000 coins[item]tea[item]jam[end]` | 1,000 coins, tea, and jam |

An item's own comma is one that you typed in it, with a space or another break next in the prose, and then more text in the same item. It counts only for the innermost list around it, and not at all if a clause leaves it out.

Only a list's latest item is held, so the semicolons begin just before the first item that has such a comma. If that's the third or later, the earlier separators stay commas, as in "Oslo, Rome; and Paris, France". Put such an item first or second to get semicolons throughout.

Where an item's text ends in a comma that you typed, that's the only mark after it, though any "and" or "or" is still added. So `[list]Alice, your aunt,[item]Bob, the cook[item][a]owl[end]` gives "Alice, your aunt, Bob, the cook; and an owl".

## Clauses
A clause's wording follows the length of its list, so the engine needn't count.

```text
[clause]There [one]is[many]are[any] [list]ITEMS[end] here.[none]The room is bare.[/clause]
```

| ITEMS | Prose |
|-|-|
| `[item][a][item]` | The room is bare. |
| `[item][a]owl` | There is an owl here. |
| `[item][a]owl[item][a]key` | There are an owl and a key here. |

- Each switch begins a stretch, which runs to the clause's next switch or its end. A clause starts in `[any]`, and switches may repeat, in any order.
- The count is how many items have text in the first `[list]` or `[choice]` that begins in an `[any]` stretch, outside any inner clause. With no such list, the clause counts as many.
- A stretch that fits the count reads as if typed plainly. Any other is left out as if never typed, with its codes.
- Clauses nest, and an item has text only if some is kept.
- A switch, or the clause's end, ends any list begun in that stretch. An `[item]` or `[end]` of a list around the clause ends the clause first, and so does a passage's end. Outside a clause, switches and `[/clause]` are ignored.
- A space just before a clause's end is dropped if a closing mark or the passage's end is next, as at a list's end, even when nothing in the clause is kept.

## Options
| Option | Default | |
|-|-|-|
| `exceptions` | none | `Exceptions.new(a: […], an: […])`. `"herb"` matches that word in any case, and `"herb*"` every word that begins so. They beat the built-in rules, which know words like hour, unicorn, x-ray, FBI and 18, but go by spelling and can be wrong. |
| `serial_comma` | true | "x, y, and z", or else "x, y and z" |
| `hold_limit` | 4096 | The most bytes that are held back, for articles, lists and clauses together. `story.held()` gives how many are held now. |

An article is held until its word ends, and a list's latest item (unless it's the first) until the next has text or the list ends. If that would pass the limit, the smoother guesses, and adds one to `story.guesses`. The article then goes by as much of its word as fits, and the item gets a plain comma, even if it turns out to be the last. That's a semicolon if the list is known by then to have an item with a comma of its own, and nothing if the item before it ends in a comma.

Text in a clause waits until it's known whether it, and all before it, is kept. Text that's known to be left out isn't held. Waiting text counts toward the same limit as it was typed, with a byte for each space and code. The six codes for clauses take no room, except for a byte for each list that one ends, and up to two for an inner clause's end. If a clause can't wait in the room that a held article or item leaves, it counts as many throughout, and that's one guess. So put a long stretch after the list, where it needn't wait.

Nesting has no limit, and takes memory outside the hold limit.

## What's proved and what's tested
The rules below are proved of the text that `push` and `finish` give out, for any options and any way of cutting the fragments. Each says where its proof stops.

They share one gap, which is clauses. Text passes through the clauses first, and the rules are proved of whatever those let through. Until a passage has a `[clause]`, that's proved to be everything. From the start of the fragment that has one to the passage's end, it's only tested that the right text gets through, even text outside the clause.

- **Your words all come out, once each and in order.** The only change to them is a capital, and all that's added is articles, list separators and breaks. Which letter gets a capital, and when one lapses, are only tested.
- **Neighboring breaks give one, the strongest.** The prose never has a doubled blank line or space, or a space at either end of a line. Breaks before a passage's first text are dropped. So is a space at a list's end, if a closing mark or the passage's end is next. Before a closing mark, the breaks of trailing empty items are dropped too, and the strongest of the rest is kept.
- **An empty item leaves no comma.** There's one separator between two items that have text, and none anywhere else. After a comma that you typed, it's a conjunction alone or nothing, and never a comma or a semicolon. An article alone doesn't count as text. Whether a separator reads ",", ";", "and" or "or" is only tested, and that includes `serial_comma`, the rules for semicolons, and whether a conjunction follows your comma.
- **A list's end never leaves an article alone** before a closing mark or at a line's end. Any other article is printed if text follows it in its item, with no other article between. That a clause's end does the same is only tested.
- **"A" or "an" is chosen by the whole of the next word, and your exceptions win.** If any entries match that word, the best match gives the article. Otherwise the built-in rules do. Any break that you ask for ends the word, even one that's dropped before ’. The choice is only tested if the word doesn't fit within `hold_limit`, or if another article, the next item or the passage's end comes before any word.
- **No more than `hold_limit` bytes are held after `push`, and none after `finish`.** That counts what waits in clauses.
- **Nothing is lost, and nothing is held without a reason.** Whatever hasn't come out is being held, apart from breaks and articles that no text has followed yet. Unless it's waiting in a clause, held text begins at an article whose word hasn't ended, or at the place of the separator before an open list's latest item. That a separator is never guessed too soon, and the count in `guesses`, are only tested.
- **No text makes `push` or `finish` hang or panic,** with or without clauses, unless memory runs out or the smoother stops with "more text than it can count". That stop is set at 2^55 bytes (36 petabytes), a figure that the proof doesn't check.
- **Marks are in order and between characters,** as `render` requires.

One part of a clause is proved: given its stretches and its count, it keeps just those that fit, once each and in order, and holds none that the count has ruled out. The rest is only tested: finding the stretches, counting the items, nesting, passing text on promptly, and when a clause is guessed.

The proofs take these from the code, so they're only tested: the byte for each code, which characters make up a word, which ways of typing a word match the same exception (beyond ASCII upper and lower case), and whether the built-in choice of article is good English.

Also only tested: `expand_tags`, that marks nest and cover the right words, and that the prose is the same wherever fragments are cut. Besides examples, the tests compare random jumbles of text and codes with a plain model.

`stet add` reports two calls of `panic`. One is for the stop above, or for 4 GB of exceptions, and the other checks the built-in exceptions during the build.

To read the proofs, start with the claims in smoother.stet. They tie the input and the output to a ledger (ledger.stet), which only takes prose that keeps the rules in rules.stet. proved.stet shows that those rule out stray or doubled commas, doubled or lost breaks, and a closing mark that empty items push onto a new line. It also shows that some text follows each article in its item. Unless a list ends in between, that may be just a full stop or the next paragraph. exceptions.stet has the claims on matching, and wording.stet has those on a clause's stretches. The lemmas are in proofs/.

## Speed
bench/main.stet times 32 MB of each kind of text. On one server core, plain description runs at about 6 GB/s, text that's dense with codes at 250 MB/s, and a mix in 24-byte scraps at 350 MB/s. The slowest that it tries, endlessly nested lists a byte at a time, runs at 15 MB/s. Text that's all clauses runs at about a quarter of the speed of other text that's dense with codes.

Ending a list moves the text that's held after its comma, so a very large `hold_limit` makes deep nesting slow. Lists nested 80,000 deep take 7 ms with the default, and 7 s with no limit to speak of. Ending a clause copies what it held, so the same goes for clauses, which take 0.3 s at that depth with no limit.
