# Reviews

## 2027-01-07, of commit 16b21ab
Two small bugs were found. Neither loses data or gives a wrong score.

### What was tried
All of it was in the built program, on a terminal.
- The ticket's seven cases, and `x` and `u` while time runs.
- Random jets, time keys, `x`, `u`, `e` and `b` on all four tours, against a separate model of the physics, the plan and the logbook. About 5,700 screens agreed on the day, score, jets, leader, tide and forecast, and so did each saved best.
- Logbooks that were cut short, doubled, deeply nested, reformatted, or had 300,000 burns or numbers out of range. Links, pipes, devices, folders, odd names, and unset or empty variables. A logbook that was deleted or cut short during play.
- Six games finishing at once on one logbook, 30 kills around the moment of a save, and `q` straight after `e`. No best was lost.
- Resizing each screen from 1 by 1 to 500 by 200, and 100 rewinds from the end of a tour, which took 0.3 s.

Permissions weren't tried, since the review ran as a user who can read and write any file.

### Bugs
1. **The game won't start if the default logbook is a link to a file in another folder,** as it is for someone who keeps it with their dotfiles or in a synced folder.
   - Input: with XDG_DATA_HOME unset, put `{"bests":[]}` in `~/dot/c.json`, make `~/.local/share/comets/logbook.json` a symbolic link to it, and start the game.
   - Right answer: it starts, and saves to that file. README.md refuses only a logbook that's unreadable, damaged or has a forbidden plan, and this one is sound and readable. A link outside that folder, named by `--logbook`, is followed, and so is a link in place of the `comets` folder.
   - What it did: it exited with 1 and "can't use the logbook …: access is denied", after a message that tells the player to edit package.stet. Naming the same link with `--logbook` fails in the same way.
2. **An old crash's `×` hides the mark of a coming burn.**
   - Input: at 80 by 24, on First Skim with no plan, press Up 19 times, `>` 26 times, `,`, Right, and `,`. It's day 25.8, and the Next line has "◆ →1 on day 25.9".
   - Right answer: a `◆` just left of the `×` at the planet's left edge. NOTES.md says that a coming burn is marked, and that "if a `*` or `×` has that cell, the mark goes in the first free one to its left".
   - What it did: the picture has the `×` of an earlier crash in that cell, and no `◆` anywhere. It's the same from day 23.0, with the leader far away.

### For the owner to decide
Each was seen, and each could be deliberate.
- **`u` fails silently in the ticket's own story, and the natural next step loses the burns.** With the ticket's plan, press `]`, `x`, `>`, Right 3 times and `u`. The dropped burns need 16 puffs and 13 are left, so nothing happens, and the screen doesn't say why. Clear the experiment with `x` and press `u`: the →3 comes back, and the original burns are gone. This is the first open question in NOTES.md. Should the screen at least say why?
- **A logbook that goes missing during play takes the game's bests with it.** Start with a best of 1380, delete the file, and finish ↑14 alone. With no warning, the file and the menu now have best 950, though the game still held the 1380 plan. That follows from "a missing logbook is an empty one", but rule 9 says that only a higher score replaces a best. It would hurt if a sync tool had moved the file away.
- **One slip still loses a plan that isn't a saved best.** `q`, which is beside `w` and `a`, quits at once, and `m` and Esc go to the menu at once. So does an arrow key whose bytes arrive 0.1 s apart, as they can on a slow connection. Should these ask first, or should the plan be kept?
- **`u` can move the clock, and finish the tour.** With no plan, press Up 20 times, `x`, `>` 10 times and `u`. The results appear at the crash, and 30 is saved as the tour's first best. This is the second open question in NOTES.md.
- **A best whose save failed is gone after `m`,** as NOTES.md says. With `--logbook` in a folder that doesn't exist, the game starts as usual, and the first warning comes at the end of a tour.

## 2027-01-07, a second review, of commit 3fab59f
No new bug was found. The code hasn't changed since the review above, so its two bugs and five cases are still open.

### What was tried
All of it was in the built program, on a terminal, and aimed at what the review above left out.
- The picture and the results, against a separate model, for 240 random saved plans on all four tours, at four sizes from 80 by 24 up. Each `@`, edge arrow, body, `*`, `×`, `◆` and ring's label was in the right cell in about 2,800 pictures, half of them zoomed. The model took from the game which mark covers which, and didn't check the dots. About 5,200 tiles and their details agreed too, as did the sums, the medals and every page of burns.
- Scrolling a scorecard of 31 entries, with `z` and Tab in between, and the screens at 40, 60 and 79 columns.
- Twelve flights steered while time ran, so that most burns fell between tenths of a day. Each saved plan scored the same in the model and with `b`. The three paces, and the pace under a stream of keys.
- Permissions, with the power to override them dropped: a logbook or a folder that can't be read, written or listed, a private logbook, and a read-only home. Also a limit on file size, and a game stopped in mid-save while another finished. Each failure was reported and left the old best whole. `,` and `e` then saved the plan, in the two cases where the obstacle was lifted.
- A home that's new, missing or a link, a folder replaced during play, a hard link, a dangling link, a 255-byte name and a byte order mark.
- Ctrl-C and four signals, which all put the terminal back. Ctrl-Z with `bg` and `fg`, and pipes in place of the terminal. No color, 16 colors and 256. Pastes, mouse reports, broken UTF-8 and other terminals' key codes, none of which fired a stray puff or quit.

A disk that's really full wasn't tried, nor two users sharing a logbook.

### For the owner to decide
Each was seen, and each follows from NOTES.md. Neither loses data or gives a wrong score.
- **A ring's label hides a coming burn's `◆`.** At 80 by 24, on First Skim with no plan, press `>` 3 times, `.` twice, Right and `r`. The Next line has "◆ →1 on day 3.2", but the picture has no `◆`, since the label `30` has its cell. NOTES.md says both that a coming burn is marked and that only the leader can cover a label. Should the mark step aside, as it does for a `*` or `×`?
- **Two different moments can show the same day, so taking a puff back can spend one.** On First Skim, let time run, pause with Space between two tenths, and press Right 3 times and `,`. The clock still said day 0.7, and the Next line had "→3 on day 0.7". Left then took Jets from 27 to 26, and the results listed "←1 on day 0.7, →3 on day 0.7". Only `[` and `]` jump to such a burn. Should Space pause on a tenth, or the day have more digits there?
