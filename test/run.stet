// Plays one tour in the built program, PROGRAM, on a terminal of its own, and then starts it
// again to fly the plan that it saved, and once more to put back dropped burns.
import exec
import io
import net
import tasks
import extra/tui

// Plays the program's output on `screen`, which is a terminal emulator, until that shows `text`.
fn wait_for(terminal: net.Conn, edit screen: tui.Pane, text: Str) {
  while not screen.frame(0).text().contains(text) {
    output = tasks.limit_waits(10s, () => terminal.next()) catch _ { none }
    _ = screen.push(output else panic("it didn't show {text}, but {screen.frame(0).text()}"))
  }
}

// Each step types some keys, and waits for the screen to show a text.
fn play(logbook: Path, steps: [(Str, Str)]) {
  program = Env.get("PROGRAM") else panic("PROGRAM isn't set")
  options = exec.Start {
    input: :terminal,
    output: :terminal,
    rows: 24,
    columns: 80,
    input_permit: exec.any_input(),
  }

  command: exec.Command = "{program} --logbook {exec.any_argument(logbook)}"
  :started(child) = exec.start(command, options) else panic("it didn't start")
  terminal = Exec.stream(child, :input) else panic("it has no terminal")
  var screen = tui.Pane.new(80, 24, 0)
  wait_for(terminal, edit screen, "A String of Comets")
  for (keys, text) in steps {
    terminal.add(keys.bytes)
    wait_for(terminal, edit screen, text)
  }

  terminal.add("q".bytes)

  // Read to the end, since it can't end while the terminal's buffer is full.
  while tasks.limit_waits(10s, () => terminal.next()) is not none {}
  if not exec.wait_for_end(child) is :exited(0) { panic("it didn't end cleanly") }
}

fn main() {
  io.with_temp_folder(folder => {
    logbook: Path = "{folder}/logbook.json"

    // Dive close enough to shatter, and fly the whole tour at the fast pace.
    dive = "w".repeat(16) + "dddf "
    play(logbook, [("\r", "Jets 30"), (dive, "Final score 1140")])
    play(logbook, [("b", "Jets 11 →3 ↑16"), ("e", "Final score 1140"), ("m", "best 1140")])

    // Drop the longest plan that any tour allows, and fly another to a day before the end, and put
    // the first back.
    longest = "\x1b[B".repeat(3) + "\r" + "a.".repeat(10) + "s.".repeat(4) + "w.s.".repeat(13)
    drop = "rx" + "a".repeat(10) + "sss" + ">".repeat(23)
    play(logbook, [
      (longest, "Day 4.0/24"),
      (drop, "Day 23.0/24"),
      ("", "Jets 27 "),
      ("u", "Jets 0 "),
      ("", "Day 23.0/24"),
    ])
  })
}
