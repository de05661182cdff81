# Notes

## Open questions about the spec
- **May a fragment score at a ring that its parent has already scored at?** Here it may. The spec promises a score for every fragment that crosses a ring, so each new fragment starts with no prizes, and its parent's stay on the scorecard.
- **Which piece is "leading"?** Here it's the first one in the string that's still flying. A body's pieces take its place in the string, the one nearest the planet first, since that one pulls ahead. The lead doesn't change hands when one piece overtakes another.
- **What happens to a body of mass 1 in a strong tide?** It has no whole-number parts, so it never splits, and its strength is shown as "solid" and not as a number.

## Rules that must always hold
1. No ice appears or vanishes. The pieces' whole-number masses add up to their parent's, and each is at least 1.
2. A body splits when the tide across it is more than the strength on the screen, and never otherwise.
3. Every fragment that goes through a ring gets its prize, and none gets the same ring's prize twice.
4. My jets move only the leading piece, and I can't fire more than I have.
5. The forecast doesn't lie. If I leave the keys alone, what it shows is what happens.
6. Every tour ends, and its scorecard adds up to my score.
7. Every medal can be won, and none is won by doing nothing.
