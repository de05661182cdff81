# A String of Comets

A game for the terminal. Skim planets closely enough to break your comet into pieces, then thread the spreading string through distant rings. A comet scores only once at each ring, but so does every fragment of it.

    stet build
    tmp/main

It looks best in a terminal of at least 80 by 24, with color and a font that has braille.

## Playing
Choose one of four tours. It starts paused, with a dotted forecast of the next 12 days, in which `*` is a split and `×` a crash. A body splits when the tide across it is over its strength, and smaller pieces need a closer pass. Only the leader, `@`, can steer, so aim the string before you break.

| Key | What it does |
|-|-|
| Arrows, or `w` `a` `s` `d` | Push the leader that way with one puff. Until time moves on, the opposite key takes a puff back |
| Space | Go, or pause |
| `f` | Fast forward |
| `z` | Zoom in on the leader. In the results, give the whole screen to the picture |
| `e` | Coast to the end of the tour |
| `r`, `m` or Esc, `q` | Retry, go to the menu, quit |

The results have a picture of every trail, and a tile for each fragment, with a `●` for each ring that it crossed and a `×` if it crashed.

For a first flight, press Enter, then Up 16 times, Right 3 times and Space. That makes 24 pieces and scores 1140, which is silver.

## What's proved
These hold for any tour and any keys.

- No mass appears or vanishes. A body's pieces have whole-number masses that add up to its own.
- A body splits only when its tide is over its strength, and nothing is left flying in a tide that's over its strength. One of mass 1 never splits.
- In each tick, every flying body moves, and gets the prize of each ring that its move is found to cross. One that has crashed or split stays as it was.
- Nothing gets a prize in any other way, so a new piece starts with none. No body scores twice at a ring, and a prize is kept through any split, burn or crash.
- The puffs that are paid for are the ones that push the leader, once. They push no other body, and there are never more than the tour allows.
- The forecast is the flight 12 days on, or at its end if that's sooner. If the jets are left alone, the flight comes to exactly that, at any pace or by coasting to the end.
- Every tour ends. Each beat moves time on, time never passes the last day, and neither a tick nor coasting to the end can go on forever.
- The scorecard lists each body that has scored, once, and its entries add up to the score. So does each ring's prize times the number of bodies that scored there.

The proofs stop at the physics and at the screen. They use the game's own functions for a move, a tide, a strength, a crash and a crossing, and its own numbers, such as the 12 days, so a mistake in one of those would leave them true. They also don't rule out a panic.

## What's checked as it runs
A tide that isn't a finite number, an overflow or an index that's out of range causes a panic, and not a wrong answer. Random flights on the four tours are tested to cause none.

## What's only tested
- Gravity, the sizes of a tide and a strength, hitting a planet, and finding whether a move crosses a ring.
- Where a split puts the pieces, their order in the string, and that no ring is near enough to a planet for a split to put a piece beyond it.
- Which way each key pushes, how hard a puff is, and when time slows.
- All that's on the screen. Each number on the flight screen is compared with one worked out from the rules, the final sum with the tiles, and the forecast's dots and marks with where the bodies then go. On random flights, the forecast's marks are checked to be in sight, and the final picture to have each trail where its body went.
- That gold can be won on every tour, that coasting wins no medal, and that each tour keeps its best score.
