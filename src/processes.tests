// These tests run the real main as several processes, which share a simulated disk.
import extra/tui
import server/scenarios {
  HostProcess, becomes_true, main_host, read_file, run_command, start_command,
}
import ./main
import ./sample_game { gold_keys }

// Each of these goes from the menu to First Skim's results.
const win_gold: Text = "\r" + gold_keys + "e"
const win_silver: Text = "\r" + "w".repeat(14) + "e"

fn screen(game: HostProcess) -> Text {
  var pane = tui.Pane.new(80, 24, 0)
  _ = pane.push(game.terminal_output().bytes)
  pane.frame(0).text()
}

// Types the keys, and waits for the screen to show the text.
fn press(game: HostProcess, keys: Str, expected: Str) {
  game.type_text(keys)
  expect becomes_true(5s, () => screen(game).contains(expected))
}

fn open_game(arguments: Str, expected: Str) -> HostProcess {
  game = start_command(arguments, has_terminal: true)
  press(game, "", expected)
  game
}

fn quit(game: HostProcess) {
  game.type_text("q")
  expect game.wait_for_exit(5s) == 0
}

test "a best is there at the next start, in the user's own logbook" with scenarios {
  (setting, path) = each(
    ("LANG=C.UTF-8", "/home/ada/.local/share/comets/logbook.json"),
    ("XDG_DATA_HOME=/data", "/data/comets/logbook.json"),
  )

  scenarios.run(main.main, autostart: false, settings: ["HOME=/home/ada", setting], () => {
    first = open_game("", "not flown")
    press(first, win_gold, "Final score 1380")
    quit(first)
    expect read_file(path) is not none

    second = open_game("", "best 1380   ★ gold")
    press(second, "b\x1b[B", "Jets 1 ↑13")
    press(second, "e", "Final score 1320 = 10×24 + 20×21 + 30×22")
    press(second, "mbe", "Final score 1380")
    quit(second)
  })
}

test "with two games open, the higher score is kept" with scenarios {
  scenarios.run(main.main, autostart: false, () => {
    first = open_game("--logbook book", "not flown")
    second = open_game("--logbook book", "not flown")
    press(first, win_gold, "Final score 1380")
    press(second, win_silver, "Final score 950")
    press(second, "m", "best 1380")
    quit(first)
    quit(second)
    quit(open_game("--logbook book", "best 1380"))
  })
}

test "it refuses to start with a logbook that's damaged or unreadable" with scenarios {
  (file, reason) =
    each(("book", "it's damaged, or isn't a logbook"), ("book/page", "it's a folder"))
  scenarios.run(main.main, autostart: false, files: [(file, "comet")], () => {
    ended = run_command("--logbook book", has_terminal: true)
    expect ended.exit_code == 1 and read_file(file) == "comet"
    expect ended.stderr == "comets: can't use the logbook book: {reason}\n"
  })
}

test "a save doesn't make the folder of a --logbook, and works once that's there" with scenarios {
  scenarios.run(main.main, autostart: false, () => {
    game = open_game("--logbook none/book", "not flown")
    press(game, win_silver, "Save failed: no such file or folder")
    expect screen(game).contains("Final score 950 ")
    main_host().edit_disk(disk => {
      expect not disk.folders.has("none")
      disk.folders["none"] = true
    })

    press(game, ",", "Day 26.9/27")
    press(game, "e", "Final score 950 ")
    expect not screen(game).contains("Save failed")
    press(game, "m", "best 950 ")
    quit(game)
  })
}

test "it refuses to start if there's no default logbook" with scenarios {
  scenarios.run(main.main, autostart: false, () => {
    ended = run_command("", has_terminal: true)
    expect ended.exit_code == 1
    expect ended.stderr
      == "comets: name a logbook with --logbook, as there's no default: HOME: it isn't set\n"
  })
}
