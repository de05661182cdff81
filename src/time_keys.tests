// The keys that move in time: `,` `.` `<` `>` `[` `]` `r` and `e`.
import io
import system { FakeDisk, FakeLog }
import ./sample_game { Game, doomed_keys, flying, gold_heading, gold_keys, left, up }

with Fs, Disk, FileInfo, FileControl = FakeDisk.new(), Log = FakeLog.new()

test "burns can be made at exact moments, and e flies the rest of the plan" {
  var game = flying()
  screen = game.press(gold_keys)
  expect screen.contains("Day 6.5/27   Score 30   Jets 0 ←3 ↑1") and screen.contains("Leader  A1 ")
  expect game.press("e").starts_with(gold_heading)
  expect game.press("re").starts_with(gold_heading)
}

test "r keeps the plan, which the forecast follows and which flies the same at any pace" {
  set_time_limit(120s)
  expect flying().press(up.repeat(14)).contains("21 pieces flying and +210 points")

  var game = flying()
  screen = game.press(gold_keys + "er")
  expect screen.contains("Day 0.0/27   Score 0   Jets 0 ↑14   PAUSED")
  expect screen.contains("24 pieces flying and +270 points")
  expect game.press(up) == screen

  _ = game.press(each(" ", "f "))
  while game.app.stage is :playing(_) { _ = game.wait(20) }
  expect game.press("").starts_with(gold_heading)
}

test "each time key pauses a flight that's between two tenths, even if it stays there" {
  (key, tick) = each((",", 132), (".", 144), ("<", 120), (">", 240), ("[", 0), ("]", 135), ("r", 0))
  var game = flying()
  _ = game.press("> ")
  _ = game.wait(5)
  _ = game.press(key)
  expect game.wait(2).contains("PAUSED") and game.tick() == tick
}

test "only r and going back from the results turn off fast forward and the zoom" {
  var game = flying()
  rows = game.press("fz>.,").lines().map(row => Text(row))
  expect rows[0].contains("Day 1.0/27 ") and rows[0].ends_with("PAUSED   FAST")
  expect rows[10].char_list()[40] == '@'
  expect game.press("r") == flying().press("")
  expect flying().press("fz>e,") == flying().press("e,")
}

test "time stops at day 0, and at the results" {
  var game = flying()
  expect game.press(",<[") == flying().press("")
  ended = game.press("w" + ">".repeat(26) + each(">", ".........."))
  expect ended == flying().press("we") and game.press(".>]x") == ended
}

test "a burn made on the move can be found again, and taken back" {
  var game = flying()
  _ = game.press(" ")
  _ = game.wait(5)
  _ = game.press("w")
  _ = game.wait(5)
  expect game.press("[").contains("Jets 29 ↑1") and game.tick() == 15
  expect game.press("sr]") == flying().press("")
}

test "a burn between two tenths doesn't look like one on the tenth before it" {
  io.save(
    "book",
    `{"bests":[{"tour":"First Skim","score":1090,"burns":`
      + `[{"tick":0,"x":0,"y":-14},{"tick":86,"x":3,"y":0}]}]}`,
  )

  var game = Game.new()
  screen = game.press("b.......")
  expect screen.contains("Day 0.7/27 ") and screen.contains("Next  ◆ →3 on day 0.716 ")
  expect game.press("]").contains("Day 0.716/27   Score 0   Jets 13 →3   PAUSED")
  expect game.press(",") == screen

  results = game.press(left + "e")
  expect results.contains("Final score 990 ")
  expect results.lines()[22] == "Burns ↑14 on day 0.0, ←1 on day 0.7, →3 on day 0.716"
}

test "going back from the results undoes prizes and splits" {
  var game = flying()
  expect game.press(gold_keys + "e" + "<".repeat(18)).contains("Day 9.0/27   Score 270 ")
  expect game.press("<").contains("Day 8.0/27   Score 30 ")
  expect game.press(">").contains("Day 9.0/27   Score 270 ")
  expect game.press("[") == flying().press(gold_keys)
  screen = game.press("[")
  expect screen.contains("Day 6.0/27") and screen.contains("Leader  Comet mass 24")
}

test "a jump past a crash shows the results, and going back undoes the crash" {
  var game = flying()
  expect game.press(doomed_keys).contains("Jets 6 ↑20")
  expect game.press("]").contains("Final score 30 =")
  expect game.press(",").contains("Leader  A2b ") and game.tick() == 768
  expect game.app.stage is :playing(current) and current.flight.flying_count() == 17
  expect game.press("x").contains("Day 6.4/27   Score 30   Jets 10   PAUSED")
}
