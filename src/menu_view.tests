// The menu, and its keys.
import system { FakeDisk, FakeLog }
import ./sample_game { Game, down, flying, gold_keys, opening_burns }

with Fs, Disk, FileInfo, FileControl = FakeDisk.new(), Log = FakeLog.new()

test "the menu starts the chosen tour, and r rewinds that one" {
  var game = Game.new()
  expect game.press("").contains("so aim before you break.")
  expect game.press(down + down + "\r").starts_with("Needle's Eye   Day 0.0")
  expect game.press("er").starts_with("Needle's Eye   Day 0.0")
  expect game.press("m" + down + " ").starts_with("Three Sisters")
}

test "Enter in the menu starts with no plan" {
  expect flying().press(gold_keys + "em\r") == flying().press("")
}

test "b opens the chosen tour's best plan, paused at day 0, or does nothing if there's none" {
  var game = Game.new()
  expect game.press("b") == Game.new().press("") and game.press("").contains("b open best plan")
  expect game.press("\r" + gold_keys + "emb") == flying().press(gold_keys + "r")

  menu = game.press("m" + down)
  expect game.press("b") == menu
}

test "the menu keeps each tour's best finished score" {
  var game = flying()
  expect game.press("w".repeat(16) + "m").count("not flown") == 4
  _ = game.press("\r" + "w".repeat(16) + "ddde")
  screen = game.press("rxe\x1b")
  expect screen.contains("First Skim        1 planet    best 1140   ★ silver  gold at 1200")
  expect screen.count("not flown") == 3
}

test "each tour has its own best score, and the menu shows the chosen tour" {
  var game = Game.new()
  first = game.press("")
  expect first.contains("30") and not first.contains("50")  // These are the rings' labels.

  ended = game.press(down.repeat(3) + "\r" + opening_burns[3] + "e")
  score = ended.lines()[0].words().get(4) else panic("the heading has the score")
  menu = game.press("m")
  expect menu.contains("Three Sisters     3 planets   best {score} ")
  expect menu.count("not flown") == 3
  expect menu.lines()[..19].any(line => line.contains("50"))
}
