# A String of Comets

A game for the terminal. Skim planets closely enough to break your comet into pieces, then thread the spreading string through distant rings. A comet scores only once at each ring, but so does every fragment of it.

    stet build
    tmp/main

It looks best in a terminal of at least 80 by 24, with color and a font that has braille.

## Playing
Choose one of four tours. It starts paused, with a dotted forecast of the next 12 days, in which `*` is a split and `×` a crash. A body splits when the tide across it is over its strength, and smaller pieces need a closer pass. Only the leader, `@`, can steer, so aim the string before you break.

| Key | What it does |
|-|-|
| Arrows, or `w` `a` `s` `d` | Push the leader that way with one puff. Until time moves on, the opposite key takes a puff back |
| Space | Go, or pause |
| `f` | Fast forward |
| `z` | Zoom in on the leader. In the results, give the whole screen to the picture |
| `e` | Coast to the end of the tour |
| `r`, `m` or Esc, `q` | Retry, go to the menu, quit |

The results have a picture of every trail, and a tile for each fragment, with a `●` for each ring that it crossed and a `×` if it crashed.

For a first flight, press Enter, then Up 16 times, Right 3 times and Space. That makes 24 pieces and scores 1140, which is silver.

## What's proved
- No mass appears or vanishes. A body's pieces have whole-number masses that add up to its own.
- A body splits only when its tide is over its strength, and nothing is left flying in a tide that's over its strength. One of mass 1 never splits.
- No body scores twice at a ring. A move scores at just the rings that it's found to cross, and the scorecard lists each body that has scored, once.
- A burn changes no body but the leader, and never takes more puffs than are left.
- The stored forecast is always worked out from the flight as it is now.

## What's only tested
- Gravity, the size of a tide, crashes, and finding whether a move crosses a ring.
- That a puff pushes the leader the right way, that the forecast comes true, and that a tour ends.
- Adding up the score, and all that's on the screen, including the tides and strengths.
- That gold can be won on every tour, and that coasting wins no medal.
