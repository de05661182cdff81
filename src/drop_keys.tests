// The keys `x` and `u`, which drop burns and put them back.
import system { FakeDisk, FakeLog }
import ./sample_game {
  Game, doomed_keys, down, flying, gold_heading, gold_keys, left, planned, right, up,
}

with Fs, Disk, FileInfo, FileControl = FakeDisk.new(), Log = FakeLog.new()

// How many of the gold plan's burns aren't dropped.
type Kept = Int where 0 <= it <= 2

type Few = Int where 0 <= it <= 6

// Goes to one of the gold plan's moments or another, and presses a jet key a few times.
type Try { move: Int where 0 <= it < 5, jet: Int where 0 <= it < 4, presses: Few }

fn Try.keys(self) -> Text {
  moves: List<Text> = ["r", "r>>>>>>", "r>>>>>>.....", ".", ","]
  moves[@move] + [up, down, left, right][@jet].repeat(@presses)
}

// What `x` drops and `u` puts back

test "x drops the present burn and all later ones" {
  var game = flying()
  expect game.press(gold_keys + "[]x").contains("Day 6.5/27   Score 30   Jets 4   PAUSED")
  expect game.press("e").contains("Final score 1330 = 10×23 + 20×19 + 30×24")
  screen = game.press("rx")
  expect screen.contains("Jets 30 ") and screen.contains("1 piece flying and +0 points")
}

test "x drops the burns to come while time runs, and doesn't pause" {
  var game = planned()
  _ = game.press(" ")
  expect game.wait(40).contains("Day 1.0/27 ")
  screen = game.press("x")
  expect screen.contains("Jets 16\n") and screen.contains("Next    no burn")
  expect game.wait(40).contains("Day 2.0/27 ")
}

test "u puts back the burns that x dropped, and the forecast follows" {
  var game = planned()
  var screen = game.press("x")
  expect screen.contains("Jets 30 ") and screen.contains("1 piece flying and +0 points")
  screen = game.press("u")
  expect screen.contains("Jets 0 ↑14 ") and screen.contains("24 pieces flying and +270 points")
  expect game.press("e").starts_with(gold_heading)
}

test "an x that drops nothing doesn't count" {
  var game = planned()
  expect game.press("]xx").contains("Jets 16 ")
  screen = game.press("u")
  expect screen.contains("Day 6.0/27   Score 30   Jets 0 →7 ↑5   PAUSED")
  expect screen.contains("24 pieces flying and +720 points")
}

test "only the last x is remembered" {
  var game = planned()
  screen = game.press("]]x[xu")
  expect screen.contains("Jets 4 →7 ↑5 ") and screen.contains("Next    no burn")
  expect game.press("u") == screen
  expect game.press("e").contains("Final score 1330 ")
}

test "a burn that's put back replaces the one at its moment, and only once" {
  var game = planned()
  expect game.press("]]x" + right + right).contains("Jets 2 →2 ")
  expect game.press("u").contains("Jets 0 ←3 ↑1 ")
  screen = game.press(right)
  expect screen.contains("Jets 1 ←2 ↑1 ") and game.press("u") == screen
}

test "u keeps the burns at other moments" {
  var game = flying()
  var screen = game.press(up.repeat(14) + ">>>>>>" + right.repeat(7) + "x<" + up + up)
  expect screen.contains("Day 5.0/27 ") and screen.contains("Jets 14 ↑2 ")
  screen = game.press("u")
  expect screen.contains("Jets 7 ↑2 ") and screen.contains("Next  ◆ →7 on day 6.0 ")
  expect game.press("e").contains("Final score 1250 = 10×23 + 20×15 + 30×24")
}

test "u leaves the clock, the pause, fast forward and the zoom alone, even for burns in the past" {
  keys = ">".repeat(9) + each("", " ") + each("", "f") + each("", "z")
  var game = planned(), undropped = planned()
  _ = (game.press("x" + keys), undropped.press(keys))
  expect game.wait(1) != undropped.wait(1)
  expect game.press("u") == undropped.press("")
  expect game.wait(2) == undropped.wait(2)
}

test "if the burns that u puts back have crashed everything by now, the results appear" {
  var game = flying()
  expect game.press(doomed_keys + "x" + ">".repeat(9)).contains("Day 9.0/27 ")
  expect game.press("u") == flying().press(doomed_keys + "e")
  expect game.press(",").contains("Day 6.4/27   Score 30   Jets 6   PAUSED")
}

// When the dropped burns no longer fit

test "u changes nothing while the dropped burns need too many puffs, and works once they fit" {
  var game = planned()
  screen = game.press("]x>" + up)
  expect screen.contains("Jets 15 ↑1 ")

  // The message has the last row of the picture.
  refused = game.press("u")
  expect refused.lines()[18].starts_with("To undrop, take back 1 puff with the opposite keys")
  expect refused.lines()[..18] == screen.lines()[..18]
  expect refused.lines()[19..] == screen.lines()[19..] and game.press("k") == screen
  expect game.press(down + "u").contains("Day 7.0/27   Score 30   Jets 0   PAUSED")
  expect game.press("e").starts_with(gold_heading)
}

test "u says how many puffs to take back, until the next key" {
  var game = planned()
  var screen = game.press("]x>" + right.repeat(3) + "u")
  expect screen.contains("Day 7.0/27   Score 30   Jets 13 →3 ")
  expect screen.contains("take back 3 puffs with the opposite keys")
  expect not game.press(left).contains("take back")

  screen = game.press(left + "u")
  expect screen.contains("Jets 15 →1 ") and screen.contains("take back 1 puff with")
  screen = game.press(left + "u")
  expect screen.contains("Jets 0 ") and not screen.contains("take back")
  expect game.press("e").starts_with(gold_heading)
}

test "the puffs to take back leave out those of a burn that u would replace" {
  screen = planned().press("]x" + left.repeat(10) + ">" + right.repeat(3) + "u")
  expect screen.contains("Jets 3 →3 ") and screen.contains("take back 3 puffs ")
}

test "u's message stays while time runs, and any key clears it" {
  var game = planned()
  _ = game.press("]x>" + up + " u")
  expect game.wait(40).contains("take back 1 puff ")
  key = each(" ", "f", "z", "x", ".", "]", "r", "k", "\t", "\r", "e,", "mb")
  expect not game.press(key).contains("take back")
}

test "with nothing dropped, u says nothing" {
  var game = planned()
  screen = game.press(each("", "xu"))
  expect game.press("u") == screen and not screen.contains("take back")
}

test "u's message hides no burn's mark" {
  // The zoom spreads these burns down to the last row of the picture.
  var game = planned()
  screen = game.press("x" + ".d".repeat(20) + "rz")
  expect screen.lines()[18].contains("◆")

  refused = game.press("u")
  expect refused.contains("take back 20 puffs ") and refused.count("◆") == screen.count("◆")
}

test "if every row has a burn's mark, u's message covers some until the next key" {
  var game = planned()
  game.session.resize((80, 7))  // This leaves one row for the picture.
  screen = game.press("x" + ".{right}".repeat(20) + "rz")
  expect screen.lines()[1].contains("◆◆@") and screen.lines()[2].starts_with("Leader")

  row = Text(game.press("u").lines()[1])
  expect row.starts_with("To undrop, take back 20 puffs with the opposite keys")
  expect not row.contains("◆") and game.press("k") == screen
}

test "whatever was tried since x, u puts the burns back or says just how far over they'd be" (
  kept: Kept,
  tries: List<Try>,
) {
  set_time_limit(120s)
  var game = planned()
  gold = game.burns()
  _ = game.press("]".repeat(kept) + "x")
  dropped = gold.filter((tick, _) => tick >= game.tick())

  for attempt in tries.first_items(4) {
    expect not game.press(attempt.keys()).contains("take back")
    if game.app.stage is not :playing(_) { return }
  }

  before = game.burns()
  var restored = copy before
  for tick, burn in dropped { restored[tick] = burn }
  over = restored.values().sum(burn => burn.x.abs() + burn.y.abs()) - 30

  screen = game.press("u")
  if over > 0 {
    expect screen.contains("take back {over} puff") and game.burns() == before
  } else {
    expect not screen.contains("take back")
    expect game.press("r").contains("Day 0.0/27 ") and game.burns() == restored
  }
}

// How long dropped burns are remembered

test "u does nothing in the results, and works again after r" {
  var game = planned()
  ended = game.press("]]xe")
  expect ended.contains("Final score 1330 ") and game.press("u") == ended
  expect game.press("ru").contains("Jets 0 ↑14 ")
  expect game.press("e").starts_with(gold_heading)
}

test "dropped burns are remembered through r, and every way to and from the results" {
  keys = each("r", "e,", "e<", "e[", ">".repeat(21) + ",")
  expect planned().press("]]x" + keys + "ue").starts_with(gold_heading)
}

test "the menu forgets dropped burns, and u does nothing there" {
  var game = planned()
  menu = game.press("xm")
  expect game.press("u") == menu
  screen = game.press("\ru")
  expect screen.contains("Jets 30 ") and screen.contains("Next    no burn")
}

test "dropped burns aren't saved with a best plan" {
  var game = planned()
  _ = game.press("]]xem")
  expect game.press("bu").contains("Jets 4 ↑14 ")
  expect Game.new().press("bue").contains("Final score 1330 ")
}
