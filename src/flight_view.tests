// What the flight screen shows. The numbers that a player steers by are worked out here from the
// rules, with none of the game's own sums, tides or strengths.
import system { FakeDisk, FakeLog }
import ./body { Body }
import ./plan { Burn, Plan }
import ./sample_game { Game, doomed_keys, down, flying, gold_keys, right, up }
import ./samples { dive, sample_tour }
import ./space
import ./tour { Tour }
import ./tours

with Fs, Disk, FileInfo, FileControl = FakeDisk.new(), Log = FakeLog.new()

const day = space.ticks_per_day

fn text_of(runs: [Run]) -> Text { runs.map(run => run.text).join("") }

// The sample tour has one planet. A grazing body's near side can be below its surface.
fn true_pull(distance: F64) -> F64 {
  if distance < 6.0 { 10_000.0 * distance / 216.0 } else { 10_000.0 / (distance * distance) }
}

fn true_tide(strained: Body) -> Int {
  distance = (strained.motion.position - sample_tour().planets[0].center).length()
  radius = 0.05 * F64(strained.mass).cbrt()
  difference = true_pull(distance - radius) - true_pull(distance + radius)
  (50.0 * difference.abs()).ceil().to_int_clamped()
}

fn true_strength(mass: Int) -> Int { 75 + 360 / mass }

fn true_score(flight: Flight) -> Int {
  flight.bodies.sum(each => each.scored.sum(ring => [10, 25][ring]))
}

fn still_flying(flight: Flight) -> List<Body> { flight.bodies.filter(each => each.fate is :flying) }

// Looks at every tick of a dive's close pass, and a little beyond it.
fn watch_pass(puffs: Int, look: fn(Flight)) {
  var flight = dive(puffs, days: 4)
  while flight.tick < 7 * day and not flight.is_over() {
    look(flight)
    flight.advance(1)
  }
}

// Reads a day such as 0.716 as a number of thousandths.
fn thousandths(shown: Str) -> Int {
  (whole, some(decimals)) = shown.cut('.') else panic("a day has a point")
  "{whole}{decimals.pad_end(3, '0')}".to_int() else panic("a day is a number")
}

test "the Leader line has the leader's tide and strength, in numbers and on the gauge" {
  watch_pass(each(0, 3, 10, 14, 19, 22, 23), flight => {
    leader = still_flying(flight)[0]
    tide = true_tide(leader)
    start = "Leader  {leader.name().pad_end(5)} mass "
      + "{leader.mass}".pad_end(2)
      + "  tide "
      + "{tide}".pad_start(3)

    line = text_of(leader_line(flight))
    if leader.mass == 1 {
      expect line == "{start}  solid: too small to split"
    } else {
      strength = true_strength(leader.mass)
      bar = "━".repeat(20 * tide / strength) + "┄".repeat(20 - 20 * tide / strength)
      expect line == "{start} {bar}┫ strength {strength}"
    }
  })
}

test "the Behind line counts the followers of each mass, and has the worst tide on any" {
  watch_pass(each(0, 3, 10, 14, 19, 22, 23), flight => {
    followers = still_flying(flight)[1..]
    var expected = if followers.is_empty() { "Behind  nothing" } else { "Behind" }
    for mass in reverse 1..24 {
      tides = followers.filter(each => each.mass == mass).map(true_tide)
      worst = tides.max() else continue
      strain = if mass == 1 { "solid" } else { "{worst}/{true_strength(mass)}" }
      expected += "  {tides.size}× mass {mass} {strain}"
    }

    expect text_of(followers_line(flight)) == expected
  })
}

test "the heading has the score so far, and the Ahead line has just what's still to come" {
  set_time_limit(120s)

  // With 22 puffs, half of the pieces crash and the rest go on to score. With 23, they all crash.
  puffs = each(0, 10, 22, 23)
  var current = Play.new(Flight.new(sample_tour()))
  for _ in 0..puffs { current.add_puff(:up) }
  current.is_fast = true

  for today in 0..20 {
    (now, then) = (dive(puffs, today), dive(puffs, today + 12))
    if still_flying(now).is_empty() { break }

    pieces = still_flying(then).size.with_noun("piece", "pieces")
    horizon = if today + 12 >= 20 or puffs == 23 { "by the end" } else { "in 12 days" }
    crashes = then.bodies.count(later => {
      has_crashed = now.bodies.any(each => each.name() == later.name() and each.fate is :crashed)
      later.fate is :crashed and not has_crashed
    })

    screen = Game.new(:playing(current)).press("")
    shown = screen.lines()
    warning = if crashes > 0 { "   {crashes} will crash" } else { "" }
    points = true_score(then) - true_score(now)
    expect shown[0].starts_with("Sample   Day {today}.0/20   Score {true_score(now)}   Jets ")
    expect shown[19] == text_of(leader_line(now))
    expect shown[20] == text_of(followers_line(now))
    expect shown[21] == "Ahead   {pieces} flying and +{points} points {horizon}{warning}"

    for _ in 0..10 { current.run_beat() }
  }
}

test "the count of those that will crash goes down as they do" {
  ending = dive(23, days: 20)
  var counts = Set<Int>()
  watch_pass(23, flight => {
    to_come = 24 - flight.bodies.count(each => each.fate is :crashed)
    expect text_of(forecast_line(flight, ending)).ends_with("   {to_come} will crash")
    counts.add(to_come)
  })

  expect counts.size > 2
}

test "every moment of the longest tour has a day of its own, on the paused clock and on a burn" {
  set_time_limit(120s)
  days = tours.all.map(listed => listed.days).max() else panic("there are tours")

  // With no planets, nothing ends it early and each forecast is quick.
  var flight = Flight.new(Tour { ..sample_tour(), planets: [], rings: [], days })
  var seen = Set<Text>()
  for tick in 0..days * day {
    clock = text_of(heading(Play.new(flight)))
    shown = clock.cut('/').0.trim_prefix("Sample   Day ")
    expect not seen.has(shown)
    seen.add(shown)

    // It's rounded down, and has one decimal only if that's exact.
    expect thousandths(shown) * day <= tick * 1000 < (thousandths(shown) + 1) * day
    expect shown.cut('.').1?.size == if tick % 12 == 0 { 1 } else { 3 }

    var burns = Plan.new()
    burns.set(tick, Burn { x: 1 })
    expect lines.dated_burn(burns, tick) == "→1 on day {shown}"
    flight.advance(1)
  }
}

test "a tour starts paused, and shows the comet's strength" {
  var game = flying()
  screen = game.wait(5)
  expect screen.contains("First Skim   Day 0.0/27   Score 0   Jets 30   PAUSED")
  expect screen.contains("Comet mass 24") and screen.contains("strength 90")
}

test "the running clock is shown to the tenth, rounded down" {
  var game = flying()
  _ = game.press(" ")
  for beat in 1..=44 {
    expect game.wait(1).contains("Day {beat / 40}.{beat / 4 % 10}/27")
  }
}

test "after a close pass the screen has every fragment's strength" {
  var game = flying()
  _ = game.press("w".repeat(12) + "f ")
  screen = game.wait(80)
  expect screen.contains("Leader  A1a   mass 1") and screen.contains("solid")
  expect screen.contains("× mass 3 ") and screen.contains("/195")
  expect screen.contains("× mass 2 ") and screen.contains("/255")
}

test "the chart has the forecast's marks" {
  var game = flying()
  expect not game.press("").contains("*")
  expect game.press("w".repeat(8)).contains("*")
}

test "the flight shows the next burn, and marks those that the forecast reaches" {
  var game = flying()
  var screen = game.press(gold_keys + "r")
  expect screen.contains("Next  ◆ →7 ↑5 on day 6.0 ") and screen.count("◆") == 1 + 2
  screen = game.press("]")
  expect screen.contains("Next  ◆ ←3 ↑1 on day 6.5 ") and screen.count("◆") == 1 + 1
  screen = game.press("]")
  expect screen.contains("Next    no burn") and not screen.contains("◆")

  screen = flying().press(doomed_keys)
  expect screen.contains("Next  ◆ →4 on day 12.0 ") and screen.count("◆") == 1
}

test "a burn's mark steps aside for an earlier crash" {
  screen = flying().press(up.repeat(19) + ">".repeat(26) + "," + right + ",")
  expect screen.contains("Day 25.8/27 ") and screen.contains("Next  ◆ →1 on day 25.9 ")
  expect screen.contains("◆×")
}

test "a burn's mark steps aside for a ring's label" {
  screen = flying().press(">>>.." + right + "r")
  expect screen.contains("Next  ◆ →1 on day 3.2 ") and screen.contains("◆30")
}

test "at 80 by 24, a flight has every key's help beside the longest burn, and 18 rows of sky" {
  (keys, action) = each(("r", "go"), ("r ", "pause"))
  rows = flying().press(">".repeat(12) + "dw".repeat(15) + keys).lines().map(row => Text(row))
  expect rows[19].starts_with("Leader")
  expect rows[22..] == [
    "Next  ◆ →15 ↑15 on day 12.0   , . ±0.1 day  < > ±1 day  [ ] to burn  x drop rest",
    "←↑↓→ jets  space {action}  f fast  z zoom  e end  r day 0  u undrop  m menu  q quit",
  ]
}

test "at 80 by 24, a day with three decimals hides nothing" {
  // Figure of Eight has the longest title.
  var game = Game.new()
  _ = game.press(down + "\r" + ">".repeat(12) + " ")
  _ = game.wait(1)
  expect game.press(" f" + "dw".repeat(13)).lines()[0]
    == "Figure of Eight   Day 12.025/24   Score 0   Jets 10 →13 ↑13   PAUSED   FAST"

  expect game.press(each(",", "r ")).lines()[22]
    == "Next  ◆ →13 ↑13 on day 12.025 , . ±0.1 day  < > ±1 day  [ ] to burn  x drop rest"

  expect game.press("e").lines()[22] == "Burns →13 ↑13 on day 12.025"
}
