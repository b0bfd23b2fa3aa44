# Reviews

## 2027-01-08, at 3d267bc
Tried through a caller that isn't committed:
- About 70 passages by hand, on the edges of each rule and where two meet, and some 150 words for their article.
- 60,000 nests of lists, clauses, articles and typed commas, built from a known answer by README.md's rules. All came out right.
- 300,000 jumbles at hold limits of 0 to 29, each pushed whole, a character at a time and cut at random. The prose, marks and guesses never differed, marks nested, the limit held, and a passage with no guess read as it does at the default limit.
- 14 shapes of long or deeply nested text, a million repeats each, and 100,000 exceptions. Each took under a second.

### Bugs
All are with the default options, and none counts a guess. `⏎` stands for a newline.

1. **A stretch that's left out leaves a lone article, if the article is just before the clause.**
   - Input: `Hall[para][cap][a][clause]sack of [list][end] lies here.[/clause][para]Exits: north`
   - Right: "Hall⏎⏎Exits: north". Rule 10 in NOTES.md says that a stretch that's left out leaves no lone article. The clause ticket's case 5 puts `[a]` before a clause in this way, and with `oats` in the list it rightly gives "A sack of oats lies here."
   - Got: "Hall⏎⏎An⏎⏎Exits: north".
   - Likewise `You find [a][clause]sack of [list][end][/clause].` gives "You find a ." It should give "You find.", as it does with the `[a]` inside the clause. NOTES.md's lesser rule that an article before bare punctuation is "a" disagrees with rule 10 here.
2. **A list mixes commas and semicolons if its first item with a comma of its own is the third or later.** This is known, and waits on the open question in NOTES.md.
   - Input: `You see [list][a]owl[item]Alice[item]Bob, the cook[end].`
   - Right: "You see an owl; Alice; and Bob, the cook.", by rule 1 of the semicolon ticket.
   - Got: "You see an owl, Alice; and Bob, the cook." That reads as two things, one of them an owl named Alice.
3. **`[cap]` does nothing to a word that begins with a ligature,** as text pasted from a PDF may. This one is small.
   - Input: `[cap]ﬁre spreads. [cap]ﬂames rise.`, with U+FB01 and U+FB02.
   - Right: "Fire spreads. Flames rise.", since README.md says that `[cap]` capitalizes the next word.
   - Got: "ﬁre spreads. ﬂames rise."

### Gaps for the owner to decide
These follow what README.md or NOTES.md says, but could hurt an author.
- **An item that ends in a comma gets two marks.** `[list]Alice, your aunt,[item]Bob, the cook,[item][a]owl[end] wave.` gives "Alice, your aunt,; Bob, the cook,; and an owl wave."
- **A comma inside a closing quote isn't an item's own.** `[list]“Run,” he said[item]b[item]c[end]` gives "“Run,” he said, b, and c".
- **Of the closing quotes, only ” drops the space at a list's end.** `‘Take [list]tea [item]jam [end]’` gives "‘Take tea and jam ’", and `"` and `'s` keep the space too.
- **An article looks for its word past a full stop or a symbol.** `You see [a][list][item][end]. Each wall is bare.` gives "You see an . Each wall is bare.", and `[a]? icon` gives "an ? icon". No exception can name a symbol.
- **The built-in rules miss some words:** "a SOS", "a SUV", "a LED", "a HIV", "an UN", "an uzi" and "a unanimated". An exception can't tell "LED" from "led".
- **A space after an exception's star is refused.** `"herb* "` fails, though `"herb "` and `" herb *"` are taken.
- **A clause that's never closed can swallow the rest of the passage, prompt and all.** `[clause]You see [list][end].[para]> ` prints nothing.
- **A long `[none]` stretch before its list is lost.** `[clause][none]`, 4,200 bytes of text and `[any]You see [list][end].[/clause]` give "You see.", with one guess.

### What's called proved
`stet prove` passed on a scratch copy with all three of these slips, so README.md said more than the claims do:
- Dropping the rest of a fragment after a clause's end.
- Counting a list of one item as many.
- Panicking after 1 GB of prose, and not 2^55 bytes.

Also, `no_lone_article` is met by any text after the article, even a full stop or the next paragraph, so it allows bug 1.

## 2027-01-08, second review, at e199547
This looked where the first didn't, through a caller that isn't committed and that took the package by `stet add`:
- 213,000 jumbles with runs of up to 16 KB, characters of up to four bytes, and hold limits from 5 to 2^56. Each was pushed whole, a character at a time, and in pieces to a smoother that had finished another passage and was saved and restored midway. The prose, marks and guesses never differed.
- The 163,000 of those with no guess, against a separate model of clauses and styles. The right stretches were kept, and letters, digits and brackets had just the styles that they were typed in.
- `[cap]` on 3,451 letters beyond ASCII, and an exception for each, as a word and a prefix, composed and decomposed. Every exception won. The first review's bug 3 covers 48 letters, ß among them, whose capital is more than one character.
- About 100 passages by hand, mostly on what's left around an empty item or a left-out stretch, and on ordinary text that looks like tags.
- 8 shapes of long held text at three limits, where the time grew in step with the size, and a story of 510 MB, in at most 14 MB of memory.
- README.md's example, the demo, the benchmark, a development build and a caller's own test.

The first review's three bugs are still open, since no code has changed.

### Bugs
1. **A stretch that's left out leaves a doubled comma, if a typed comma is just before the clause.** This is with the default options, and counts no guess.
   - Input: `[list][a]box, [clause]holding [list][end][/clause][item][a]bag[item][a]urn[end].`
   - Right: "a box, a bag, and an urn." Rule 10 in NOTES.md says that a stretch that's left out leaves no stray comma, and this answer still has the typed one, as rule 11 asks. With `tea` in the inner list, it rightly gives "a box, holding tea; a bag; and an urn."
   - Got: "a box,, a bag, and an urn."
   - It's akin to the first review's bug 1, and to its gap about an item that ends in a comma, though here no item was typed that way. An author can avoid it by putting the comma inside the clause.

### Gaps for the owner to decide
- **Outside a list, rules 10 and 11 disagree about that comma.** `You rest, [clause]holding [list][end][/clause].` gives "You rest,.", and `The box, [clause]holding [list][end][/clause], is red.` gives "The box,, is red." Either a typed comma goes, or a stray one stays.
- **An empty item's capital and breaks land on other text.** `You see [list]tea[item][cap][a][end] here.` gives "You see tea Here." With an item to a line, `You have:[list][item][line]tea[item][line][end].` puts the full stop on a line by itself. An engine that sends the same codes for hidden things, as the demo does, would meet both.
- **Empty items use up a clause's room to wait.** README.md's clause with 2,042 of `[item][a]` for ITEMS gives "There are here." and one guess, where 2,041 give "The room is bare." That takes an engine that offers every thing in a large world to the list.
- **A short clause is guessed if it comes just as a long item fills the buffer.** `[list]tea[item]`, 4,085 letters and ` [clause](there [one]is[many]are[any] [list][a]owl[end])[/clause][end]` give "(there are an owl)". With 4,070 or 4,100 letters it's "is". The clause is given up to keep a comma that's then given up too.
- **No tag can be typed as plain text.** Through `expand_tags`, `Press [i] for inventory, or [a] to attack.` gives "Press for inventory, or a to attack.", with all but "Press" in italics. Key prompts and menus are often written so, and README.md gives no escape.
- **A word that begins with a closing mark loses its space after a clause or a list.** `Draw your [clause][none]old [any][list][end][/clause].45 now` gives "Draw your old.45 now".
- **A pause can come before the last words are shown.** After `You open the door and see [a]owl`, only "You open the door and see " has come out. README.md says not to call `finish` at a "press any key" pause, and nothing else lets held text go.
- **The built-in rules misread a letter in single quotes before a hyphen:** "a 'L'-shaped room" and "an 'U'-turn", though "an “L”-shaped room" and "an 'L' shape" are right. They also give "a H₂O" beside "an H2O".
