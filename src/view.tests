// The game as a whole. Each screen and each group of keys has its own file, which AGENTS.md lists.
import system { FakeDisk, FakeLog }
import ./sample_game { Game, flying }

with Fs, Disk, FileInfo, FileControl = FakeDisk.new(), Log = FakeLog.new()

type Side = Int where 0 <= it <= 100

test "when time runs out the results appear, the same as after skipping to the end" {
  var waited = flying(), skipped = flying()
  _ = waited.press("w".repeat(8) + "f ")
  expect not waited.wait(269).contains("Final score")
  expect waited.wait(1) == skipped.press("w".repeat(8) + "e")
}

test "a crash of every piece ends the tour" {
  var game = flying()
  _ = game.press("w".repeat(28) + "f ")
  screen = game.wait(70)
  expect screen.contains("Final score 0 = 10×0 + 20×0 + 30×0")
  expect screen.contains("A1a, of mass 1, crossed no ring and crashed")
}

test "any keys work on a screen of any size" (columns: Side, rows: Side, choices: List<u8>) {
  set_time_limit(120s)
  var game = Game.new()
  game.session.resize((columns, rows))
  _ = game.press("")
  for choice in choices.first_items(12) {
    events = game.session.active_events()
    game.session.send_event(events[choice % events.size])
    _ = game.wait(1)
  }
}
