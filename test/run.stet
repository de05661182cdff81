// Plays one tour in the built program, and then starts it again to fly the plan that it saved, and
// once more to put back dropped burns.
import io
import ./game { play }

fn main() {
  io.with_temp_folder(folder => {
    logbook: Path = "{folder}/logbook.json"

    // Dive close enough to shatter, and fly the whole tour at the fast pace.
    dive = "w".repeat(16) + "dddf "
    play(logbook, [("\r", "Jets 30"), (dive, "Final score 1140")])
    play(logbook, [("b", "Jets 11 →3 ↑16"), ("e", "Final score 1140"), ("m", "best 1140")])

    // Drop the longest plan that any tour allows, and fly another to a day before the end, and put
    // the first back.
    longest = "\x1b[B".repeat(3) + "\r" + "a.".repeat(10) + "s.".repeat(4) + "w.s.".repeat(13)
    drop = "rx" + "a".repeat(10) + "sss" + ">".repeat(23)
    play(logbook, [
      (longest, "Day 4.0/24"),
      (drop, "Day 23.0/24"),
      ("", "Jets 27 "),
      ("u", "Jets 0 "),
      ("", "Day 23.0/24"),
      // Drop it again, and spend every puff at another moment.
      ("rx" + ">".repeat(5) + "w".repeat(40) + "u", "take back 40 puffs"),
      ("su", "take back 39 puffs"),
    ])
  })
}
