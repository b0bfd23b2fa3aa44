# Notes

## Open questions
- SPEC.md doesn't say which control bytes the writers' circle uses, or which styles it has. This package invents both. If the circle already has texts, codes.stet is the one place that gives the bytes.
- SPEC.md doesn't say what happens when the holding buffer fills. A story shouldn't stop or lose words over a comma, so the smoother guesses, counts the guess and carries on.

## Rules that must always hold
1. My words all come out, once each, in the order that I wrote them.
2. Break requests that are next to each other give one break, the strongest. I never see a doubled blank line.
3. An empty list item leaves no stray comma.
4. "A" or "an" follows the next word that a reader sees, and my exceptions always win.
5. Prose comes out promptly, and no more is held back than the holding buffer's limit.
6. It makes no difference where the engine cuts my text into fragments.
7. Every style that begins also ends, and covers just the words that I put in it.
