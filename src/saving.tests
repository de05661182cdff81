// What a player sees of saving, when it works and when the logbook is meddled with.
import io
import system { FakeDisk, FakeLog }
import ./sample_game { Game, doomed_keys, down, flying, gold_heading, gold_keys, up }

with Fs, Disk, FileInfo, FileControl = FakeDisk.new(), Log = FakeLog.new()

test "a tour is saved however it reaches its end" {
  var game = flying()
  _ = game.press(doomed_keys + each("e", "]", ">>>>>>>", ">>>>>>f "))
  expect game.wait(6).contains("Final score 30 ") and Game.new().press("").contains("best 30 ")
}

test "a burn that never fired is saved with its plan" {
  results = flying().press(doomed_keys + "e")
  expect results.contains("Final score 30 ") and results.contains("→4 on day 12.0 (not fired)")
  screen = Game.new().press("b")
  expect screen.contains("Jets 6 ↑20 ") and screen.contains("Next  ◆ →4 on day 12.0 ")
}

test "changing the best plan for the worse leaves the one in the logbook alone" {
  var game = flying()
  expect game.press(gold_keys + "emb" + down).contains("Jets 1 ↑13")
  expect game.press("e").contains("Final score 1320 = 10×24 + 20×21 + 30×22")
  expect game.press("mbe").starts_with(gold_heading)
}

test "if a save fails the results say so, play goes on, and the next finish tries again" {
  var game = flying()
  Fs.free_bytes = 0
  expect game.press(gold_keys + "e").lines()[1] == "★ gold    Save failed: the disk is full"
  expect game.app.logbook.bests.is_empty() and game.press(",").contains("Day 26.9/27")

  Fs.free_bytes = 1_000_000
  expect game.press("e").lines()[1] == "★ gold" and Game.new().press("").contains("best 1380")
}

test "a logbook that's damaged during play fails the save, and is left alone" {
  var game = flying()
  Fs.files["book"] = copy "comet".bytes
  expect game.press("e").contains("Save failed: it's damaged, or isn't a logbook")
  expect Fs.files["book"] == "comet".bytes
}

test "a best outlives a logbook that goes missing during play" {
  _ = flying().press(gold_keys + "e")
  var game = Game.new()
  io.remove("book")
  expect game.press("\r" + up.repeat(14) + "e").contains("Final score 950 ")
  expect game.press("m").contains("best 1380 ") and Game.new().press("").contains("best 1380 ")
  expect Game.new().press("be").starts_with(gold_heading)
}

test "finishing any tour saves a best that the logbook now has a lower score for" {
  _ = flying().press(up.repeat(14) + "e")
  older = io.read("book")
  _ = flying().press(gold_keys + "e")
  var game = Game.new()
  io.save("book", older)
  expect game.press(down + "\re").starts_with("Figure of Eight   Final score 80 ")
  for menu in [game.press("m"), Game.new().press("")] {
    expect menu.contains("First Skim        1 planet    best 1380 ")
    expect menu.contains("Figure of Eight   2 planets   best 80 ")
  }
}

test "on a tie, the logbook keeps its plan and an open game keeps its own" {
  _ = flying().press(up.repeat(29) + "e")
  other = io.read("book")
  io.remove("book")

  var game = flying()
  _ = game.press(up.repeat(28) + "em")
  io.save("book", other)
  expect game.press(down + "\rem" + up + "b").contains("Jets 2 ↑28 ")
  expect Game.new().press("b").contains("Jets 1 ↑29 ")
}
