# Notes

## Open questions
- SPEC.md doesn't say which control bytes the writers' circle uses, or which styles it has. This package invents both. If the circle already has texts, codes.stet is the one place in the code that gives the bytes.
- SPEC.md doesn't say what happens when the holding buffer fills. A story shouldn't stop or lose words over a comma, so the smoother guesses, counts the guess and carries on.

## Rules that must always hold
1. My words all come out, once each, in the order that I wrote them.
2. Break requests that are next to each other give one break, the strongest. I never see a doubled blank line.
3. An empty list item leaves no stray comma.
4. "A" or "an" follows the next word that a reader sees, and my exceptions always win.
5. Prose is only held back while later text could change it, and never more than the holding buffer's limit.
6. It makes no difference where the engine cuts my text into fragments.
7. Every style that begins also ends, and covers just the words that I put in it.
8. No text can stop my story.

## Other rules
- Fragments are UTF-8 text, so they're cut between characters.
- A passage drops the breaks before its first text, and keeps the one after its last, so that a prompt such as "> " keeps its space.
- A tab or a carriage return asks for a space. Every other character that isn't a code passes through, and counts as visible text, even a no-break space or an unknown control byte.
- A word begins at a letter or a numeral, and goes on through hyphens and apostrophes. Articles and capitals look past anything before that, and a number uses up a capital.
- No space is added before an article, a sentence start or a list.
- An article is dropped if another article, or the end of its item or passage, comes before any visible text. If only punctuation follows it, up to the next item or the passage's end, it's "a".
- If only punctuation comes between two articles, the first takes "a" as its word, even if the second becomes "an".
- A whole-word exception also matches before a hyphen or an apostrophe. The longest match wins, and a whole word beats a prefix of the same length. An entry that isn't one word, or is listed for both articles, is refused.
- An item is empty if it has no visible text. The breaks, styles and sentence starts that it asks for still apply.
- Text between a list's start and its first item code is an item.
- A comma or a conjunction stays on the line of the item before it.
- A space just before a list's end is dropped if the passage's end comes next, or one of these closing marks: `. , ; : ! ? ) ] ” …`
- Outside a list, an item code asks for a space. An end with no list or style to end is ignored.
- A style that's turned on twice takes two ends. A style's span is never empty, and never begins or ends with a break. If two overlap, the inner one ends with the outer, and begins again at the next text.
- The hold limit doesn't count open lists, which take a few bytes each until they end.
