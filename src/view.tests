import io
import system { FakeDisk, FakeLog }
import ./sample_game {
  Game, doomed_keys, down, flying, gold_heading, gold_keys, opening_burns, right, up,
}
import ./tours

with Fs, Disk, FileInfo, FileControl = FakeDisk.new(), Log = FakeLog.new()

type Side = Int where 0 <= it <= 100

test "when time runs out the results appear, the same as after skipping to the end" {
  var waited = flying(), skipped = flying()
  _ = waited.press("w".repeat(8) + "f ")
  expect not waited.wait(269).contains("Final score")
  expect waited.wait(1) == skipped.press("w".repeat(8) + "e")
}

test "a crash of every piece ends the tour" {
  var game = flying()
  _ = game.press("w".repeat(28) + "f ")
  screen = game.wait(70)
  expect screen.contains("Final score 0 = 10×0 + 20×0 + 30×0")
  expect screen.contains("A1a, of mass 1, crossed no ring and crashed")
}

test "the results show every fragment's prizes, and those add up to the score" {
  var game = flying()
  screen = game.press("w".repeat(each(0, 4, 8, 12, 16, 19)) + "e")
  :ended(results) = game.app.stage else panic("it hasn't ended")

  var total = 0
  for piece in results.flight.bodies {
    var marks = "", score = 0
    for index, prize in [10, 20, 30] {
      marks += if piece.scored.has(index) { "●" } else { "·" }
      if piece.scored.has(index) { score += prize }
    }

    crash = if piece.fate is :crashed { "×" } else { " " }
    tile = piece.name().pad_end(5) + crash + marks + "{score}".pad_start(4)
    expect screen.contains(tile) == (score > 0 or piece.fate is not :split)
    total += score
  }

  expect screen.contains("Final score {total} =")
}

test "the final sum has each ring's own count, as the ring's label does, and it adds up" {
  screen = flying().press("w".repeat(16) + "ddde")
  expect screen.lines()[0] == "First Skim   Final score 1140 = 10×24 + 20×18 + 30×18"

  picture = screen.lines()[1..].join("\n")
  expect ["10×24", "20×18", "30×18"].all(label => picture.count(label) == 1)
}

test "on every tour, the final sum counts the marks on the scorecard's tiles" {
  index = each(0..tours.all.size)
  var game = Game.new()
  game.session.resize((80, 50))  // The scorecard doesn't scroll at this size.
  _ = game.press(down.repeat(index) + "\r")
  screen = game.press(opening_burns[index] + "e")

  // A tile's marks are the word before its score, and follow any × for a crash.
  rings = tours.all[index].rings
  var counts = List.filled(rings.size, 0), total = 0
  for line in screen.lines() {
    if line.contains("= rings") { continue }  // This is the legend.
    words = line.replace("×", " ").words().list()
    for at, word in words {
      marks = word.char_list()
      if marks.size != rings.size or marks.any(mark => mark is not '●' | '·') { continue }
      total += words[at + 1].to_int() else panic("a tile ends with its score")
      for ring, mark in marks {
        if mark == '●' { counts[ring] += 1 }
      }
    }
  }

  terms = List.filled_by(rings.size, ring => "{rings[ring].prize}×{counts[ring]}")
  expect screen.lines()[0].ends_with("Final score {total} = " + terms.join(" + "))
  expect Set.of(counts).size > 1
}

test "the details of a piece list the prizes that it won, in the order that it won them" {
  var game = flying()
  _ = game.press("w".repeat(16) + "ddde")
  expect game.press(right).contains("A1a, of mass 1, scored 10 + 20 + 30 and flew on")
}

test "the arrows pick a piece, and z gives the whole screen to the picture" {
  var game = flying()
  expect game.press("w".repeat(16) + "e").contains("Comet, of mass 24, scored 30 and split")
  expect game.press(right + right).contains("A1b, of mass 1")
  expect not game.press("z").contains("A1b")
  expect game.press("z").contains("A1b, of mass 1")
}

test "the results show the medal, and what the next one takes" {
  var game = flying()
  expect game.press("e").lines()[1] == "bronze at 300"
  expect game.press("rx" + "w".repeat(8) + "e").lines()[1] == "★ bronze  silver at 900"
  expect game.press("rx" + "w".repeat(16) + "ddde").lines()[1] == "★ silver  gold at 1200"
  expect game.press("rx" + "w".repeat(15) + "d".repeat(14) + "e").lines()[1] == "★ gold"
}

test "the menu starts the chosen tour, and r retries that one" {
  var game = Game.new()
  expect game.press("").contains("so aim before you break.")
  expect game.press(down + down + "\r").starts_with("Needle's Eye   Day 0.0")
  expect game.press("er").starts_with("Needle's Eye   Day 0.0")
  expect game.press("m" + down + " ").starts_with("Three Sisters")
}

test "the menu keeps each tour's best finished score" {
  var game = flying()
  expect game.press("w".repeat(16) + "m").count("not flown") == 4
  _ = game.press("\r" + "w".repeat(16) + "ddde")
  screen = game.press("rxe\x1b")
  expect screen.contains("First Skim        1 planet    best 1140   ★ silver  gold at 1200")
  expect screen.count("not flown") == 3
}

test "each tour has its own best score, and the menu shows the chosen tour" {
  var game = Game.new()
  first = game.press("")
  expect first.contains("30") and not first.contains("50")  // These are the rings' labels.

  ended = game.press(down.repeat(3) + "\r" + opening_burns[3] + "e")
  score = ended.lines()[0].words().get(4) else panic("the heading has the score")
  menu = game.press("m")
  expect menu.contains("Three Sisters     3 planets   best {score} ")
  expect menu.count("not flown") == 3
  expect menu.lines()[..19].any(line => line.contains("50"))
}

test "Enter in the menu starts with no plan" {
  expect flying().press(gold_keys + "em\r") == flying().press("")
}

test "the results list the burns, mark one that never fired, and have every key's help" {
  expect flying().press(gold_keys + "e").lines()[22..] == [
    "Burns ↑14 on day 0.0, →7 ↑5 on day 6.0, ←3 ↑1 on day 6.5",
    "←↑↓→ piece  z picture  , -0.1 day  < -1 day  [ to burn  r day 0  m menu  q quit",
  ]

  expect flying().press(doomed_keys + "]").lines()[22]
    == "Burns ↑20 on day 0.0, →4 on day 12.0 (not fired)"

  expect flying().press("e").lines()[22] == "Burns none"
}

test "Tab reaches every burn of the longest plan at 80 by 24, and then starts again" {
  var game = Game.new(), listed = List<Text>()
  first = game.press(down.repeat(3) + "\r" + "w.".repeat(40) + "e")
  for page in 1..=10 {
    row = Text(game.press("").lines()[22])
    expect row.ends_with(" {page}/10  tab more")
    listed.push(row.trim_prefix("Burns ").trim_suffix("{page}/10  tab more").trim())
    _ = game.press("\t")
  }

  expect listed.join(", ") == List.filled_by(40, at => "↑1 on day {at / 10}.{at % 10}").join(", ")
  expect game.press("") == first
}

test "a legend names the ring for each mark on a tile" {
  (index, legend) = each((0, " ●●● = rings 10 20 30\n"), (3, " ●●●● = rings 10 20 30 50\n"))
  var game = Game.new()
  expect game.press(down.repeat(index) + "\r" + opening_burns[index] + "e").contains(legend)

  // No piece's details crowd it out.
  for _ in 0..24 { expect game.press(right).contains(legend) }
}

test "b opens the chosen tour's best plan, paused at day 0, or does nothing if there's none" {
  var game = Game.new()
  expect game.press("b") == Game.new().press("") and game.press("").contains("b open best plan")
  expect game.press("\r" + gold_keys + "emb") == flying().press(gold_keys + "r")

  menu = game.press("m" + down)
  expect game.press("b") == menu
}

test "changing the best plan for the worse leaves the one in the logbook alone" {
  var game = flying()
  expect game.press(gold_keys + "emb" + down).contains("Jets 1 ↑13")
  expect game.press("e").contains("Final score 1320 = 10×24 + 20×21 + 30×22")
  expect game.press("mbe").starts_with(gold_heading)
}

test "a tour is saved however it reaches its end" {
  var game = flying()
  _ = game.press(doomed_keys + each("e", "]", ">>>>>>>", ">>>>>>f "))
  expect game.wait(6).contains("Final score 30 ") and Game.new().press("").contains("best 30 ")
}

test "if a save fails the results say so, play goes on, and the next finish tries again" {
  var game = flying()
  Fs.free_bytes = 0
  expect game.press(gold_keys + "e").lines()[1] == "★ gold    Save failed: the disk is full"
  expect game.app.logbook.bests.is_empty() and game.press(",").contains("Day 26.9/27")

  Fs.free_bytes = 1_000_000
  expect game.press("e").lines()[1] == "★ gold" and Game.new().press("").contains("best 1380")
}

test "a logbook that's damaged during play fails the save, and is left alone" {
  var game = flying()
  Fs.files["book"] = copy "comet".bytes
  expect game.press("e").contains("Save failed: it's damaged, or isn't a logbook")
  expect Fs.files["book"] == "comet".bytes
}

test "a best outlives a logbook that goes missing during play" {
  _ = flying().press(gold_keys + "e")
  var game = Game.new()
  io.remove("book")
  expect game.press("\r" + up.repeat(14) + "e").contains("Final score 950 ")
  expect game.press("m").contains("best 1380 ") and Game.new().press("").contains("best 1380 ")
  expect Game.new().press("be").starts_with(gold_heading)
}

test "finishing any tour saves a best that the logbook now has a lower score for" {
  _ = flying().press(up.repeat(14) + "e")
  older = io.read("book")
  _ = flying().press(gold_keys + "e")
  var game = Game.new()
  io.save("book", older)
  expect game.press(down + "\re").starts_with("Figure of Eight   Final score 80 ")
  for menu in [game.press("m"), Game.new().press("")] {
    expect menu.contains("First Skim        1 planet    best 1380 ")
    expect menu.contains("Figure of Eight   2 planets   best 80 ")
  }
}

test "on a tie, the logbook keeps its plan and an open game keeps its own" {
  _ = flying().press(up.repeat(29) + "e")
  other = io.read("book")
  io.remove("book")

  var game = flying()
  _ = game.press(up.repeat(28) + "em")
  io.save("book", other)
  expect game.press(down + "\rem" + up + "b").contains("Jets 2 ↑28 ")
  expect Game.new().press("b").contains("Jets 1 ↑29 ")
}

test "any keys work on a screen of any size" (columns: Side, rows: Side, choices: List<u8>) {
  set_time_limit(120s)
  var game = Game.new()
  game.session.resize((columns, rows))
  _ = game.press("")
  for choice in choices.first_items(12) {
    events = game.session.active_events()
    game.session.send_event(events[choice % events.size])
    _ = game.wait(1)
  }
}
