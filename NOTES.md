# Notes

## Open questions about the spec
- **May a fragment score at a ring that its parent has already scored at?** Here it may. The spec promises a score for every fragment that crosses a ring, so each new fragment starts with no prizes, and its parent's stay on the scorecard. If it may not, First Skim needs new targets, since its gold flight would score 690 and not 1380.
- **Which piece is "leading"?** Here it's the first one in the string that's still flying. A body's pieces take its place in the string, the one nearest the planet first, since that one usually pulls ahead. The lead doesn't change hands when one piece overtakes another, so a follower can reach a ring first. The jets could go to whichever piece is in front, but that needs a meaning for "in front" once the pieces are on different orbits.
- **What happens to a body of mass 1 in a strong tide?** It has no whole-number parts, so it never splits, and its strength is shown as "solid" and not as a number.
- **Must the final picture have the whole of every trail?** Here it zooms out to fit them, but to no less than 0.7 of the usual scale, so a trail that strays farther runs off the edge. With no limit, one stray would shrink all the rest.

## Rules that must always hold
1. No ice appears or vanishes. The pieces' whole-number masses add up to their parent's, and each is at least 1.
2. A body splits when the tide across it is more than the strength on the screen, and never otherwise.
3. Every fragment that goes through a ring gets its prize, and none gets the same ring's prize twice.
4. My jets move only the leading piece, and I can't fire more than I have.
5. The forecast doesn't lie. If I leave the keys alone, what it shows is what happens.
6. Every tour ends, and its scorecard adds up to my score.
7. Every medal can be won, and none is won by doing nothing.

## Other rules
- Planets stand still, and bodies don't pull on each other or collide.
- A body's strength is 75 + 360 / mass, rounded down. The tide on the screen is rounded up.
- A body splits into three nearly equal pieces, or two if its mass is 2. They keep its velocity.
- The "Behind" line groups the followers by mass, and shows the worst tide in each group over their strength.
- A ring can be crossed in either direction, and pays the same whatever the fragment's mass.
- A split sets each piece down a hair from where its parent was, and that hop never scores. So rule 3 needs every ring to be clear of where a body can split.
- A ring's label is drawn over any followers that pass behind it. Only the leader can cover it.
- Only a body or a ring's label can cover the forecast's `*` or `×`. Where those two share a cell, the `×` is shown.
- In the results, a piece's trail begins where it split off.
- A body crashes if its center is inside a planet at the end of a tick, so it can survive the very lightest graze. It keeps its prizes. One that leaves the screen flies on, and may come back.
- A puff changes the leader's velocity by the same amount whatever its mass. The puffs that are left pass to the next leader.
- A tour ends when its days run out, or when everything has crashed.
- Time slows while the leader's tide is 45 or more, except in fast forward. The pace never changes where anything goes.
- A body that split without having scored isn't on the scorecard.
- Best scores count only finished tours, and last until the program quits. Nothing is saved.
