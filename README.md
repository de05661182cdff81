# A String of Comets

A game for the terminal. Skim planets closely enough to break your comet into pieces, then thread the spreading string through distant rings. A comet scores only once at each ring, but so does every fragment of it.

    stet build
    tmp/main

It looks best in a terminal of at least 80 by 24, with color and a font that has braille.

## Playing
Choose one of four tours. It starts paused, with a dotted forecast of the next 12 days, in which `*` is a split, `×` a crash and `◆` a burn. A body splits when the tide across it is over its strength, and smaller pieces need a closer pass. Only the leader, `@`, can steer, so aim the string before you break.

A flight keeps each burn with its exact moment. That's its plan, which you can rewind, refine and fly again. Each burn fires as time passes it, and pushes whichever piece leads then. Jets counts the puffs that no burn uses.

The running clock is rounded down to a tenth of a day. On the paused clock and on a burn, a moment between tenths has three decimals, rounded down, as in day 0.716. `[` and `]` go to a burn at such a moment.

| Key | What it does |
|-|-|
| Arrows, or `w` `a` `s` `d` | Add a puff to the burn at this moment. The opposite key takes one back |
| Space | Go, or pause |
| `f` | Fast forward |
| `z` | Zoom in on the leader. In the results, give the whole screen to the picture |
| `,` `.` | Pause at the previous or next tenth of a day |
| `<` `>` | Pause at the previous or next whole day |
| `[` `]` | Pause at the previous burn (or else day 0), or at the next |
| `r` | Pause at day 0, and keep the plan |
| `x` | Drop this moment's burn and all later ones |
| `u` | Put back the burns that the last `x` dropped, in place of any at the same moments |
| `e` | Fly the rest of the plan, to the end of the tour |
| Tab | In the results, show more of the burns |
| Enter, `b` | In the menu, start with no plan, or with your best |
| `m` or Esc, `q` | Go to the menu, quit |

Dropped burns are remembered until you put them back, drop others or go to the menu. If you've since spent their puffs at other moments, `u` puts none back, and says how many puffs to take back with the opposite keys. Don't use `x` for that, since only the last `x` is remembered. If the burns that you put back would have crashed everything by now, the results appear.

The results have a picture of every trail, and a tile for each fragment, with a `●` for each ring that it crossed and a `×` if it crashed. They list the burns, and mark any that never fired. `,` `<` `[` and `r` go back from there too.

For a first flight, press Enter, then Up 16 times, Right 3 times and Space. That makes 24 pieces and scores 1140, which is silver.

## The logbook
When you finish a tour, its plan is saved if it's your first there or beats your best. The logbook is `$XDG_DATA_HOME/comets/logbook.json`, or `~/.local/share/comets/logbook.json` if that variable isn't set. `--logbook PATH` names another, in a folder that exists. Several games can share one. If it's a symbolic link, the game reads and saves the file that it leads to.

An open game keeps every best that it has read or saved. When you finish any tour, it saves those that the logbook lacks or has a lower score for. On a tie, the logbook's plan stays. So to start afresh, quit every game before you delete the logbook.

A missing logbook is an empty one. If it's unreadable, damaged or has a plan that the rules forbid, the game names it, exits with 1 and leaves it alone. If a save fails, the results say why. To try again, press `,` and then `e`, before you leave for the menu.

## What's proved
These hold for any tour and any plan. A body is the comet or a piece of it, and time moves in ticks, 120 to a day.

- No mass appears or vanishes. A body's pieces have whole-number masses that add up to its own.
- A body splits only when its tide is over its strength, and nothing is left flying in a tide that's over its strength. One of mass 1 never splits.
- In each tick, every flying body moves, and gets the prize of each ring that its move is found to cross. One that has crashed or split stays as it was.
- Nothing gets a prize in any other way, so a new piece starts with none. No body scores twice at a ring, and a prize is kept through any split, burn or crash, until you rewind past it or put back an earlier burn.
- A burn pushes the leader once, at its own moment, and no other body. A plan never has more puffs than the tour allows.
- Dropping burns and at once putting them back leaves the plan just as it was.
- Putting burns back restores all that are remembered, or changes nothing if that would take too many puffs. It changes no burn at another moment, and the clock stays where it is unless the flight now ends sooner. That the right burns are still remembered after other keys is only tested.
- The number of puffs to take back is just how far over the tour's allowance the plan would be with the burns put back. That the screen shows it until the next key is only tested.
- Two flights with the same plan have the same pieces, prizes and trails at each moment, and end alike, whatever the pace, the rewinds and the edits that led there. Moving in time never changes the plan. So rewinding earns no extra prize.
- A best plan, flown again, ends with the score that's listed for it.
- While a game is open, it keeps each best that it has listed until one that scores more replaces it, whatever happens to the logbook's file, and even if a save fails. That it lists all that it reads or saves is only tested, and so is what it writes to the file.
- The forecast is the flight 12 days on, or at its end if that's sooner. If the plan is left alone, the flight comes to exactly that, at any pace or by skipping to the end.
- Every tour ends, whether you let it run or skip to the end. A running flight always moves on, and never passes the last day.
- The scorecard lists each body that has scored, once, and its entries add up to the score. You get the same total from each ring's prize times the number of bodies that scored there.

The proofs don't cover the physics, the keys, the screen or the logbook's file. They trust the game's own way of working out a move, a tide, a strength, a crash and a crossing, and its own numbers, such as the 12 days. A mistake in one of those would leave them true. They also don't rule out a panic.

## What's checked as it runs
A tide that isn't a finite number, an overflow or an index that's out of range causes a panic, and not a wrong answer. Random flights on the four tours are tested to cause none.

## What's only tested
- Gravity, the sizes of a tide and a strength, hitting a planet, and finding whether a move crosses a ring.
- Where a split puts the pieces, their order in the string, and that no ring is near enough to a planet for a split to put a piece beyond it.
- Which way each key pushes, how hard a puff is, and when time slows.
- Which moment each time key goes to, and the list of burns.
- That no two moments show the same day, on the paused clock or on a burn. Every moment of the longest tour is tried.
- That dropped burns are remembered through new burns, moves in time and the results, forgotten in the menu, and never saved.
- That finishing a tour saves its plan, and that `b` opens the saved one.
- The logbook's file: that a plan reads back, that a bad file is refused and left alone, that bests it has lost are put back, and that no best is lost when games save at once or the power fails in a save.
- That a logbook that's a link is followed and stays a link, and that a new user's folder is made.
- All that's on the screen. Each number on the flight screen is compared with one worked out from the rules, the final sum with the tiles, and the forecast's dots and marks with where the bodies then go. On random flights, the marks for splits and crashes are checked to be in sight, each burn in the picture to be marked unless a flying body covers the mark, and the final picture to have each trail where its body went.
- That gold can be won on every tour, that coasting wins no medal, and that each tour keeps its best score.
