# A String of Comets

This is a game for the terminal, in which you steer a comet through rings for points. A comet scores only once at each ring, but so does every fragment of it. So you skim a planet closely enough to break your comet into pieces, and then thread the spreading string through the rings.

## A first flight
Build the game and start it. It looks best in a terminal of at least 80 by 24, with color and a font that has braille.

    stet build
    tmp/main

1. Press Enter to start the first of the four tours, First Skim. It's paused, and your comet is the `@`.
2. Press Up 16 times and Right 3 times. Each press adds a puff of the jets, and the dotted forecast bends toward the planet.
3. Press Space to let time run. The comet breaks into 24 pieces, and in under a minute the results show a score of 1140, which wins silver.
4. Press `r` to go back to day 0 and try for gold, or `q` to quit.

## Flying a tour
The dots forecast the next 12 days. On them, `*` is a split, `×` is a crash and `◆` is a burn. A body, which is the comet or a piece of it, splits when the tide across it is over its strength. Smaller pieces need a closer pass. Only the leader, `@`, can steer, so aim the string before you break.

The puffs at one moment make a burn, and a flight's burns make its plan, which you can rewind, refine and fly again. Each burn fires as time passes it, and pushes whichever piece leads then. The number after "Jets" counts the puffs that no burn uses.

| Key | What it does |
|-|-|
| Arrows, or `w` `a` `s` `d` | Add a puff to the burn at this moment. The opposite key takes one back |
| Space | Go, or pause |
| `f` | Fast forward |
| `z` | Zoom in on the leader. In the results, give the whole screen to the picture |
| `,` `.` | Pause at the previous or next tenth of a day |
| `<` `>` | Pause at the previous or next whole day |
| `[` `]` | Pause at the previous burn (or else day 0), or at the next |
| `r` | Pause at day 0, and keep the plan |
| `x` | Drop this moment's burn and all later ones |
| `u` | Put back the burns that the last `x` dropped, in place of any at the same moments |
| `e` | Fly the rest of the plan, to the end of the tour |
| Tab | In the results, show more of the burns |
| Enter, `b` | In the menu, start with no plan, or with your best |
| `m` or Esc | Go to the menu at once, and lose any plan that isn't saved |
| `q` | Quit at once |

The results have a picture of every trail, and a tile for each fragment, with a `●` for each ring that it crossed and a `×` if it crashed. The arrows pick a tile. The results also list the burns, and mark any that never fired. You can go back into the flight with `,` `<` `[` or `r`.

### Days
The running clock is rounded down to a tenth of a day. On the paused clock and on a burn, a moment between tenths has three decimals, rounded down, as in day 0.716. Use `[` and `]` to reach a burn at such a moment.

### Putting dropped burns back
Dropped burns are remembered until you put them back, drop others or go to the menu. If you've since spent their puffs at other moments, `u` puts none back, and says how many puffs to take back with the opposite keys. Don't use `x` for that, since only the last `x` is remembered. If the burns that you put back would have crashed everything by now, the results appear.

## The logbook
When you finish a tour, its plan is saved if it's your first there or beats your best. The logbook is `$XDG_DATA_HOME/comets/logbook.json`, or `~/.local/share/comets/logbook.json` if that variable isn't set. `--logbook PATH` names another, in a folder that exists. Several games can share one. If it's a symbolic link, the game reads and saves the file that it leads to.

An open game keeps every best that it has read or saved. When you finish any tour, it saves those that the logbook lacks or has a lower score for. On a tie, the logbook's plan stays. So to start afresh, quit every game before you delete the logbook.

A missing logbook is an empty one. If it's unreadable, damaged or has a plan that the rules forbid, the game names it, exits with 1 and leaves it alone. If a save fails, the results say why. To try again, press `,` and then `e`, before you leave for the menu.

## What's proved
These hold for any tour and any plan. Time moves in ticks, 120 to a day.

- No mass appears or vanishes. A body's pieces have whole-number masses that add up to its own.
- A body splits only when its tide is over its strength, and nothing is left flying in a tide that's over its strength. One of mass 1 never splits.
- In each tick, every flying body moves, and gets the prize of each ring that its move is found to cross. One that has crashed or split stays as it was.
- Nothing gets a prize in any other way, so a new piece starts with none. No body scores twice at a ring, and a prize is kept through any split, burn or crash, until you rewind past it or put back an earlier burn.
- A burn pushes the leader once, at its own moment, and no other body. A plan never has more puffs than the tour allows.
- Dropping burns and at once putting them back leaves the plan just as it was.
- Putting burns back restores all that are remembered, or none if the tour wouldn't allow the resulting plan. It changes no burn at another moment, and the clock stays where it is unless the flight now ends sooner.
- The number of puffs to take back is just how far over the tour's allowance the plan would be with the burns put back.
- Two flights with the same plan have the same pieces, prizes and trails at each moment, and end alike, whatever the pace, the rewinds and the edits that led there. Moving in time never changes the plan. So rewinding earns no extra prize.
- A best plan, flown again, ends with the score that's listed for it.
- While a game is open, it keeps each best that it has listed until one that scores more replaces it, whatever happens to the logbook's file, and even if a save fails.
- The forecast is the flight 12 days on, or at its end if that's sooner. If the plan is left alone, the flight comes to exactly that, at any pace or by skipping to the end.
- Every tour ends, whether you let it run or skip to the end. A running flight always moves on, and never passes the last day.
- The scorecard lists each body that has scored, once, and its entries add up to the score. You get the same total from each ring's prize times the number of bodies that scored there.

The proofs don't cover the physics, the keys, the screen or the logbook's file. They trust the game's own way of working out a move, a tide, a strength, a crash and a crossing, and its own numbers, such as the 12 days. A mistake in one of those would leave them true. They also don't rule out a panic.

## What's checked as it runs
A tide that isn't a finite number, an overflow or an index that's out of range causes a panic, and not a wrong answer. Random flights on the four tours are tested to cause none.

## What's only tested
- Tests check the physics, which is gravity, the sizes of a tide and a strength, hitting a planet, and finding whether a move crosses a ring.
- They check where a split puts the pieces, and their order in the string. They also check that no ring is near enough to a planet for a split to put a piece beyond it.
- They check which way each key pushes, how hard a puff is, when time slows, and which moment each time key goes to.
- They try every moment of the longest tour, to see that no two show the same day on the paused clock or on a burn.
- They check that the right dropped burns are remembered through new burns, moves in time and the results, and that they're forgotten in the menu and never saved. They also check that the screen shows the number of puffs to take back until the next key.
- They check that finishing a tour saves its plan, that the menu lists every best that the game reads or saves, and that `b` opens the saved plan.
- They check what's written to the logbook's file. A plan reads back, a bad file is refused and left alone, and bests that the file has lost are put back. No best is lost when games save at once or the power fails in a save.
- They check that a logbook that's a link is followed and stays a link, and that a new user's folder is made.
- All that's on the screen is only tested, including the list of burns. Each number on the flight screen is compared with one worked out from the rules, the final sum with the tiles, and the forecast's dots and marks with where the bodies then go. On random flights, tests check that the marks for splits and crashes are in sight, that each burn in the picture is marked unless a flying body covers the mark, and that the final picture has each trail where its body went.
- Tests check that gold can be won on every tour, that coasting wins no medal, and that each tour keeps its best score.
