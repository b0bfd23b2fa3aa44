# Notes

## Open questions
- SPEC.md doesn't say which control bytes the writers' circle uses, or which styles it has. This package invents both. If the circle already has texts, codes.stet is the one place in the code that gives the bytes.
- SPEC.md doesn't say what happens when the holding buffer fills. A story shouldn't stop or lose words over a comma, so the smoother guesses, counts the guess and carries on.
- Should breaks collapse across `finish`? A passage drops its first break, on the view that the player's input comes between. So `one`, `finish`, `[para]two` prints "onetwo", which would hurt at a "press any key" pause. It could print whatever the last passage's break left owing.
- Is an item empty if a reader can't see its text? A no-break space, a zero-width character, a byte order mark or an unknown control byte counts as text, so an item of just that gets a comma ("x, , and y"), and one between two breaks keeps both. They could pass through without counting, though a blank row of a map would then collapse.
- Will stories hold terminal escapes? They aren't recognized, so an article before `ESC[1mapple` goes by "1mapple". They could be skipped.
- Should an article wait for a second article that is, or ends, its word? In `[a]“[a]owl` the first goes by "a" and not "an", which only matters if the exceptions tell those two apart. In `[a]h[a]day` it goes by "h" and not "ha". Waiting would mean holding a chain of articles.
- Should "bounded" cover how deep lists nest? Each open list takes about 16 bytes until it or its passage ends, and the hold limit doesn't count them. A limit on depth would have to guess or fail past it.

## Rules that must always hold
1. My words all come out, once each, in the order that I wrote them.
2. Break requests that are next to each other give one break, the strongest. I never see a doubled blank line.
3. An empty list item leaves no stray comma.
4. "A" or "an" follows the next word that a reader sees, and my exceptions always win.
5. Prose is only held back for an article's word or a list's latest item, and never more than the holding buffer's limit.
6. It makes no difference where the engine cuts my text into fragments.
7. Every style that begins also ends, and covers just the words that I put in it.
8. No text can stop my story.

## Other rules
- Fragments are UTF-8 text, so they're cut between characters.
- A passage drops the breaks before its first text, and keeps the one after its last, so that a prompt such as "> " keeps its space.
- A tab or a carriage return asks for a space. Every other character that isn't a code passes through, and counts as visible text, even a no-break space or an unknown control byte.
- A word begins at a letter or a numeral, and goes on through hyphens and apostrophes. Articles and capitals look past anything before that, and a number uses up a capital.
- No space is added before an article, a sentence start or a list.
- An article is dropped if another article, or the end of its item or passage, comes before any visible text. If only punctuation follows it, up to the next item or the passage's end, it's "a".
- A printed article ends the word before it, and a dropped one doesn't. If only punctuation comes between two articles, the first takes "a" as its word.
- In choosing an article, invisible characters such as a soft hyphen are skipped, and all hyphens (-, U+2010, U+2011) are alike, as are ' and ’.
- A whole-word exception also matches before a hyphen or an apostrophe. The longest match wins, and a whole word beats a prefix of the same length. An entry that isn't one word, or is listed for both articles, is refused. Spaces around an entry's word are ignored, and so is the dot that tells Turkish i from ı.
- An item is empty if it has no visible text. The breaks, styles and sentence starts that it asks for still apply.
- Text between a list's start and its first item code is an item.
- A comma or a conjunction stays on the line of the item before it.
- A space just before a list's end is dropped if the passage's end comes next, or one of these closing marks: `. , ; : ! ? ) ] ” …`
- Outside a list, an item code asks for a space. An end with no list or style to end is ignored.
- A style that's turned on twice takes two ends. A style's span is never empty, and never begins or ends with a break. If two overlap, the inner one ends with the outer, and begins again at the next text.
