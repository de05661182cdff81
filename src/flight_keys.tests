// The keys that steer and watch a flight: the jets, Space, `f` and `z`.
import system { FakeDisk, FakeLog }
import ./sample_game { down, flying, left, right, up }

with Fs, Disk, FileInfo, FileControl = FakeDisk.new(), Log = FakeLog.new()

test "the arrows and WASD fire the jets, and an opposite puff takes one back" {
  var game = flying()
  expect game.press("{up}{up}{right}").contains("Jets 27 →1 ↑2")
  expect game.press("{left}{left}{down}").contains("Jets 28 ←1 ↑1")
  expect game.press("ssddd").contains("Jets 27 →2 ↓1")
  expect game.press("waa").contains("Jets 30   PAUSED")
}

test "the forecast answers each puff" {
  var game = flying()
  expect game.press("").contains("1 piece flying and +0 points in 12 days")
  expect game.press("w".repeat(8)).contains("9 pieces flying")
  expect game.press("w".repeat(20)).contains("+0 points by the end   24 will crash")
}

test "space starts and stops time, f speeds it up, and r starts again with the plan" {
  var game = flying()
  _ = game.press("w ")
  expect game.wait(20).contains("Day 0.5/27")
  _ = game.press("f")
  expect game.wait(5).contains("Day 1.0/27")
  _ = game.press(" ")
  expect game.wait(5).contains("Day 1.0/27   Score 0   Jets 29   PAUSED   FAST")
  expect game.press("r") == flying().press("w")
}

test "time slows down for a close pass" {
  var game = flying(), steps = Set<Int>()
  _ = game.press("w".repeat(12) + "f ")
  _ = game.wait(55)
  _ = game.press("f")
  for _ in 0..100 {
    before = game.tick()
    _ = game.wait(1)
    steps.add(game.tick() - before)
  }

  expect steps == Set.of([1, 3])
}

test "z zooms in on the leader, and out again" {
  var game = flying()
  wide = game.press("")
  expect game.press("z").lines()[10].char_list()[40] == '@'
  expect wide.lines()[10].char_list()[40] != '@' and game.press("z") == wide
}
