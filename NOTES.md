# Notes

## Rules that must always hold
1. My words all come out, once each, in the order that I wrote them, apart from those in a stretch that a clause leaves out.
2. Break requests that are next to each other give one break, the strongest, except that those from a list's trailing empty items are dropped before a closing mark. I never see a doubled blank line, even where a stretch is left out.
3. The smoother adds no stray comma: none for an empty item or a stretch that's left out, and no comma or semicolon straight after a comma of mine. The commas that I type all come out as commas.
4. "A" or "an" follows the next word that a reader sees, and my exceptions always win. This has one limit: a break ends that word even if a ’ then drops the break, since prose mustn't wait.
5. Prose comes out promptly. It's only held back for an article's word, a list's latest item or a clause's count, and never more in all than the holding buffer's limit. No text waits to see whether a closing mark is next.
6. It makes no difference where the engine cuts my text into fragments.
7. Every style that begins also ends, and covers just the words that I put in it.
8. No text can stop my story.
9. Unless a guess is counted, a clause prints just the wording that fits the number of items that its list has with text.
10. A list or a clause that prints nothing, or that ends in a stretch that's left out, never leaves my article alone before a closing mark or at a line's end.
11. A list in which no item has a comma of its own is never joined by semicolons.

## Other rules
- Fragments are UTF-8 text, so they're cut between characters.
- A passage keeps the break after its last text, so that a prompt such as "> " keeps its space.
- A tab or a carriage return asks for a space. Every other character that isn't a code passes through, and counts as visible text, even a no-break space or an unknown control byte.
- A word begins at a letter or a numeral, and goes on through hyphens and apostrophes. Articles and capitals look past anything before that, and a number uses up a capital.
- No space is added before an article, a sentence start or a list.
- An article is dropped if another article, or the end of its item or passage, comes before any visible text. One that stays is "a" if only punctuation follows it, up to the next item or the passage's end.
- A printed article ends the word before it, and a dropped one doesn't. If only punctuation comes between two articles, the first takes "a" as its word.
- In choosing an article, invisible characters such as a soft hyphen are skipped, and all hyphens (-, U+2010, U+2011) are alike, as are ' and ’.
- A whole-word exception also matches before a hyphen or an apostrophe. The longest match wins, and a whole word beats a prefix of the same length. An entry that isn't one word, or is listed for both articles, is refused. Spaces around an entry's word are ignored, and so is the dot that tells Turkish i from ı.
- The breaks, styles and capitals that an empty item asks for still apply, unless it's trailing.
- Each list has its own trailing empty items, even an inner one whose outer list goes on, and all the items of a list with no text are trailing.
- A joining comma isn't the closing mark that drops a trailing item's break, since the break comes after it. An article that's printed before the mark keeps the break too.
- Text between a list's start and its first item code is an item.
- A comma, a semicolon or a conjunction stays on the line of the item before it.
- An item also ends in my comma if an inner list's last item does. The mark that isn't added after it takes no room in the holding buffer.
- In finding an item's own comma, a no-break space isn't a break, and text in an inner list is more text in the outer item.
- Outside a list, an item code asks for a space. An end with no list or style to end is ignored, and drops no article.
- A style that's turned on twice takes two ends. A style's span is never empty, and never begins or ends with a break. If two overlap, the inner one ends with the outer, and begins again at the next text.
- A clause's end drops the space or the article before it whatever ended the clause. So `[clause]> ` at a passage's end prints ">".
- An item or end code of a list around a clause ends the clause even from a stretch that's left out. With no list open at all, neither code ends a clause.
- Of nested clauses, the outermost that's keeping anything waiting is guessed first, and the next only if there's still no room.
- An item that holds an unsettled clause counts as soon as that clause has text both for none and for many, since some is then sure to be kept.
