# Notes

## Rules that must always hold
1. No ice appears or vanishes. The pieces' whole-number masses add up to their parent's, and each is at least 1.
2. A body splits when the tide across it is more than the strength on the screen, and never otherwise.
3. Every fragment that goes through a ring gets its prize, and none gets the same ring's prize twice.
4. My jets move only the leading piece, and a plan never has more puffs than the tour allows.
5. The forecast doesn't lie. If I leave the keys alone, what it shows is what happens.
6. Every tour ends, and its scorecard adds up to my score.
7. Every medal can be won, and none is won by doing nothing.
8. The same plan always gives the same flight, whatever the pace, and however I went back and forth. Rewinding never earns an extra prize.
9. A saved best, flown again, scores what the menu says. Only a higher score replaces it, even with two games open or one killed while saving. In an open game's menu, that holds whatever happens to the logbook meanwhile.
10. Dropping burns and at once pressing `u` leaves the plan just as it was, and `u` never changes a burn at a moment where none was dropped.
11. Two different moments never show the same day, on the paused clock or on a burn.
12. Every burn that the forecast reaches within the picture is marked, unless a flying body covers the mark. If every row of the picture has a `◆`, `u`'s message may cover some until the next key.

## Other rules

### Bodies and rings
- Planets stand still, and bodies don't pull on each other or collide.
- A body's strength is 75 + 360 / mass, rounded down. It splits into three nearly equal pieces, or two if its mass is 2, and they keep its velocity.
- The first piece in the string that's still flying leads, even when it's overtaken. A body's pieces take its place in the string, the one nearest the planet first.
- A ring can be crossed in either direction, and pays the same whatever the fragment's mass. A fragment may score where its parent did.
- A split sets each piece down a hair from where its parent was, and that hop never scores. So rule 3 needs every ring to be clear of where a body can split.
- A body crashes if its center is inside a planet at the end of a tick, so it can survive the very lightest graze. One that leaves the screen flies on, and may come back.

### Burns and time
- A puff changes the leader's velocity by the same amount whatever its mass. The puffs that are left pass to the next leader.
- A plan has at most one burn at each tick, from day 0 to the tick before the tour's last.
- The burn at the present moment hasn't fired yet. So one at the very moment that the last piece crashes is "not fired". A burn that never fires still uses its puffs, and is saved with the plan.
- Time slows while the leader's tide is 45 or more, except in fast forward.
- A tour ends when its days run out, or when everything has crashed. It counts as finished whenever its results appear, whichever key led there.
- Of the moves in time, only `r` and going back from the results turn off fast forward and the zoom.
- `x` and `u` work while time runs, and only in a flight. An `x` that drops nothing doesn't count as the last `x`. If `u` puts back a burn in the past, the flight becomes what the new plan gives at the present moment, or at the crash if that ends it sooner.

### The screen
- A tide is shown rounded up, and a body of mass 1 as "solid". The "Behind" line groups the followers by mass, and shows the worst tide in each group over their strength.
- A planet is drawn over any trail, tail or forecast dots that share a cell with it, so that it stays round.
- A ring's label covers any followers that pass behind it, and only the leader can cover a label. Only a body or a label can cover the forecast's `*` or `×`. Where those two share a cell, the `×` is shown.
- A coming burn is marked where the leader will be at its moment. If a `*`, any `×`, a ring's label or the arrow to a leader that's out of sight has that cell, the mark goes in the first cell on its left that has none of them. If the picture has no such cell, it goes in the first on its right. Burns may share a mark, and one that's outside the picture has none.
- `u`'s message covers the lowest of the picture's rows that have the fewest `◆`. Any key clears it, even one that does nothing else, and so does the end of the tour.
- In the results, a piece's trail begins where it split off, and a body that split without having scored has no tile. The picture zooms out to fit the trails, but to no less than 0.7 of the usual scale.

### The logbook
- A game reads the logbook when it starts and whenever it finishes a tour, so that's when it learns of another game's bests, even if its save then fails. The menu lists a game's own plan only once that's saved. On a tie with the logbook, it keeps the plan that it had listed.
- A logbook is damaged if it's an empty file, has a tour or a field that the game doesn't know, has a tour twice, or has a plan that doesn't score what's written beside it. A change to the physics or to a tour therefore has to bring old logbooks along.
- A pipe or a device counts as an unreadable logbook. A link to a missing file is a missing logbook, and a save makes that file.
- With no `--logbook`, and neither XDG_DATA_HOME nor HOME set, the game refuses to start.
- A save fails if the logbook has been damaged since the game started, if another game holds it for 2 seconds, or if the folder of a `--logbook` path or of a link's target is missing. Only the default logbook's folder is made.
