# Reviews

## 2027-01-07, of commit 16b21ab
Two small bugs were found. Neither loses data or gives a wrong score.

### What was tried
All of it was in the built program, on a terminal.
- The ticket's seven cases, and `x` and `u` while time runs.
- Random jets, time keys, `x`, `u`, `e` and `b` on all four tours, against a separate model of the physics, the plan and the logbook. About 5,700 screens agreed on the day, score, jets, leader, tide and forecast, and so did each saved best.
- Logbooks that were cut short, doubled, deeply nested, reformatted, or had 300,000 burns or numbers out of range. Links, pipes, devices, folders, odd names, and unset or empty variables. A logbook that was deleted or cut short during play.
- Six games finishing at once on one logbook, 30 kills around the moment of a save, and `q` straight after `e`. No best was lost.
- Resizing each screen from 1 by 1 to 500 by 200, and 100 rewinds from the end of a tour, which took 0.3 s.

Permissions weren't tried, since the review ran as a user who can read and write any file.

### Bugs
1. **The game won't start if the default logbook is a link to a file in another folder,** as it is for someone who keeps it with their dotfiles or in a synced folder.
   - Input: with XDG_DATA_HOME unset, put `{"bests":[]}` in `~/dot/c.json`, make `~/.local/share/comets/logbook.json` a symbolic link to it, and start the game.
   - Right answer: it starts, and saves to that file. README.md refuses only a logbook that's unreadable, damaged or has a forbidden plan, and this one is sound and readable. A link outside that folder, named by `--logbook`, is followed, and so is a link in place of the `comets` folder.
   - What it did: it exited with 1 and "can't use the logbook …: access is denied", after a message that tells the player to edit package.stet. Naming the same link with `--logbook` fails in the same way.
2. **An old crash's `×` hides the mark of a coming burn.**
   - Input: at 80 by 24, on First Skim with no plan, press Up 19 times, `>` 26 times, `,`, Right, and `,`. It's day 25.8, and the Next line has "◆ →1 on day 25.9".
   - Right answer: a `◆` just left of the `×` at the planet's left edge. NOTES.md says that a coming burn is marked, and that "if a `*` or `×` has that cell, the mark goes in the first free one to its left".
   - What it did: the picture has the `×` of an earlier crash in that cell, and no `◆` anywhere. It's the same from day 23.0, with the leader far away.

### For the owner to decide
Each was seen, and each could be deliberate.
- **`u` fails silently in the ticket's own story, and the natural next step loses the burns.** With the ticket's plan, press `]`, `x`, `>`, Right 3 times and `u`. The dropped burns need 16 puffs and 13 are left, so nothing happens, and the screen doesn't say why. Clear the experiment with `x` and press `u`: the →3 comes back, and the original burns are gone. This is the first open question in NOTES.md. Should the screen at least say why?
- **A logbook that goes missing during play takes the game's bests with it.** Start with a best of 1380, delete the file, and finish ↑14 alone. With no warning, the file and the menu now have best 950, though the game still held the 1380 plan. That follows from "a missing logbook is an empty one", but rule 9 says that only a higher score replaces a best. It would hurt if a sync tool had moved the file away.
- **One slip still loses a plan that isn't a saved best.** `q`, which is beside `w` and `a`, quits at once, and `m` and Esc go to the menu at once. So does an arrow key whose bytes arrive 0.1 s apart, as they can on a slow connection. Should these ask first, or should the plan be kept?
- **`u` can move the clock, and finish the tour.** With no plan, press Up 20 times, `x`, `>` 10 times and `u`. The results appear at the crash, and 30 is saved as the tour's first best. This is the second open question in NOTES.md.
- **A best whose save failed is gone after `m`,** as NOTES.md says. With `--logbook` in a folder that doesn't exist, the game starts as usual, and the first warning comes at the end of a tour.
