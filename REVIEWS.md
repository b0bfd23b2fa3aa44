# Reviews

## 2027-01-08, at 3d267bc
Tried through a caller that isn't committed:
- About 70 passages by hand, on the edges of each rule and where two meet, and some 150 words for their article.
- 60,000 nests of lists, clauses, articles and typed commas, built from a known answer by README.md's rules. All came out right.
- 300,000 jumbles at hold limits of 0 to 29, each pushed whole, a character at a time and cut at random. The prose, marks and guesses never differed, marks nested, the limit held, and a passage with no guess read as it does at the default limit.
- 14 shapes of long or deeply nested text, a million repeats each, and 100,000 exceptions. Each took under a second.

### Bugs
All are with the default options, and none counts a guess. `⏎` stands for a newline.

1. **A stretch that's left out leaves a lone article, if the article is just before the clause.**
   - Input: `Hall[para][cap][a][clause]sack of [list][end] lies here.[/clause][para]Exits: north`
   - Right: "Hall⏎⏎Exits: north". Rule 10 in NOTES.md says that a stretch that's left out leaves no lone article. The clause ticket's case 5 puts `[a]` before a clause in this way, and with `oats` in the list it rightly gives "A sack of oats lies here."
   - Got: "Hall⏎⏎An⏎⏎Exits: north".
   - Likewise `You find [a][clause]sack of [list][end][/clause].` gives "You find a ." It should give "You find.", as it does with the `[a]` inside the clause. NOTES.md's lesser rule that an article before bare punctuation is "a" disagrees with rule 10 here.
2. **A list mixes commas and semicolons if its first item with a comma of its own is the third or later.** This is known, and waits on the open question in NOTES.md.
   - Input: `You see [list][a]owl[item]Alice[item]Bob, the cook[end].`
   - Right: "You see an owl; Alice; and Bob, the cook.", by rule 1 of the semicolon ticket.
   - Got: "You see an owl, Alice; and Bob, the cook." That reads as two things, one of them an owl named Alice.
3. **`[cap]` does nothing to a word that begins with a ligature,** as text pasted from a PDF may. This one is small.
   - Input: `[cap]ﬁre spreads. [cap]ﬂames rise.`, with U+FB01 and U+FB02.
   - Right: "Fire spreads. Flames rise.", since README.md says that `[cap]` capitalizes the next word.
   - Got: "ﬁre spreads. ﬂames rise."

### Gaps for the owner to decide
These follow what README.md or NOTES.md says, but could hurt an author.
- **An item that ends in a comma gets two marks.** `[list]Alice, your aunt,[item]Bob, the cook,[item][a]owl[end] wave.` gives "Alice, your aunt,; Bob, the cook,; and an owl wave."
- **A comma inside a closing quote isn't an item's own.** `[list]“Run,” he said[item]b[item]c[end]` gives "“Run,” he said, b, and c".
- **Of the closing quotes, only ” drops the space at a list's end.** `‘Take [list]tea [item]jam [end]’` gives "‘Take tea and jam ’", and `"` and `'s` keep the space too.
- **An article looks for its word past a full stop or a symbol.** `You see [a][list][item][end]. Each wall is bare.` gives "You see an . Each wall is bare.", and `[a]? icon` gives "an ? icon". No exception can name a symbol.
- **The built-in rules miss some words:** "a SOS", "a SUV", "a LED", "a HIV", "an UN", "an uzi" and "a unanimated". An exception can't tell "LED" from "led".
- **A space after an exception's star is refused.** `"herb* "` fails, though `"herb "` and `" herb *"` are taken.
- **A clause that's never closed can swallow the rest of the passage, prompt and all.** `[clause]You see [list][end].[para]> ` prints nothing.
- **A long `[none]` stretch before its list is lost.** `[clause][none]`, 4,200 bytes of text and `[any]You see [list][end].[/clause]` give "You see.", with one guess.

### What's called proved
`stet prove` passed on a scratch copy with all three of these slips, so README.md said more than the claims do:
- Dropping the rest of a fragment after a clause's end.
- Counting a list of one item as many.
- Panicking after 1 GB of prose, and not 2^55 bytes.

Also, `no_lone_article` is met by any text after the article, even a full stop or the next paragraph, so it allows bug 1.
