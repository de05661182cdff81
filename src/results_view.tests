// The results screen, and its keys.
import system { FakeDisk, FakeLog }
import extra/tui { Frame }
import ./plan
import ./play { Play }
import ./sample_game { Game, doomed_keys, down, flying, gold_keys, left, opening_burns, right, up }
import ./samples { dive }
import ./tours

with Fs, Disk, FileInfo, FileControl = FakeDisk.new(), Log = FakeLog.new()

// Returns the braille that's drawn in pure white, from left to right and top to bottom.
fn white_dots(frame: Frame) -> Text {
  var dots = ""
  for runs in frame.runs() {
    for run in runs {
      if run.style.color != palette.color(palette.ice) { continue }
      for glyph in run.text.chars {
        if glyph is '⠁'..='⣿' { dots.push_char(glyph) }
      }
    }
  }

  dots
}

// Returns the names on the tiles, when the scorecard has as many rows as it can at 80 by 24.
fn tile_names(screen: Str) -> List<Text> {
  words = screen.lines()[16..22].flat_map(row => row.words().map(word => Text(word)))
  words.filter(word => word[0].is_letter())
}

test "the white trail is that of the piece whose details are shown" {
  // The comet split before it scored, so the scorecard has just A, B and C, which follow it.
  entry = each(0..3)
  results = Results { play: Play.new(dive(3, days: 20)), selected: entry }
  screen = Game.new(:ended(results)).render()

  // The picture has all but the two rows above it and the four below.
  var picture = Frame.new((80, 18))
  chart.draw_trails(edit picture, results.play.flight, entry + 1)
  name = ["A", "B", "C"][entry]
  expect screen.text().lines()[20].starts_with("{name}, of mass 8")
  expect white_dots(screen) == white_dots(picture) and not white_dots(picture).is_empty()
}

test "a burn in the last tick has fired, but one at the moment of the last crash hasn't" {
  crashed = dive(28, days: 20)
  (early, has_fired) = each((1, true), (0, false))
  var burns = crashed.plan
  burns.set(crashed.tick - early, plan.Burn { x: 1 })

  ended = Flight.new(crashed.tour, burns).at(crashed.tick)
  expect ended.is_over() and burn_pages(ended, 80)[0].ends_with("(not fired)") != has_fired
}

test "the results show every fragment's prizes, and those add up to the score" {
  var game = flying()
  screen = game.press("w".repeat(each(0, 4, 8, 12, 16, 19)) + "e")
  :ended(results) = game.app.stage else panic("it hasn't ended")

  var total = 0
  for piece in results.play.flight.bodies {
    var marks = "", score = 0
    for index, prize in [10, 20, 30] {
      marks += if piece.scored.has(index) { "●" } else { "·" }
      if piece.scored.has(index) { score += prize }
    }

    crash = if piece.fate is :crashed { "×" } else { " " }
    tile = piece.name().pad_end(5) + crash + marks + "{score}".pad_start(4)
    expect screen.contains(tile) == (score > 0 or piece.fate is not :split)
    total += score
  }

  expect screen.contains("Final score {total} =")
}

test "the final sum has each ring's own count, as the ring's label does, and it adds up" {
  screen = flying().press("w".repeat(16) + "ddde")
  expect screen.lines()[0] == "First Skim   Final score 1140 = 10×24 + 20×18 + 30×18"

  picture = screen.lines()[1..].join("\n")
  expect ["10×24", "20×18", "30×18"].all(label => picture.count(label) == 1)
}

test "on every tour, the final sum counts the marks on the scorecard's tiles" {
  index = each(0..tours.all.size)
  var game = Game.new()
  game.session.resize((80, 50))  // The scorecard doesn't scroll at this size.
  _ = game.press(down.repeat(index) + "\r")
  screen = game.press(opening_burns[index] + "e")

  // A tile's marks are the word before its score, and follow any × for a crash.
  rings = tours.all[index].rings
  var counts = List.filled(rings.size, 0), total = 0
  for line in screen.lines() {
    if line.contains("= rings") { continue }  // This is the legend.
    words = line.replace("×", " ").words().list()
    for at, word in words {
      marks = word.char_list()
      if marks.size != rings.size or marks.any(mark => mark is not '●' | '·') { continue }
      total += words[at + 1].to_int() else panic("a tile ends with its score")
      for ring, mark in marks {
        if mark == '●' { counts[ring] += 1 }
      }
    }
  }

  terms = List.filled_by(rings.size, ring => "{rings[ring].prize}×{counts[ring]}")
  expect screen.lines()[0].ends_with("Final score {total} = " + terms.join(" + "))
  expect Set.of(counts).size > 1
}

test "the results show the medal, and what the next one takes" {
  var game = flying()
  expect game.press("e").lines()[1] == "bronze at 300"
  expect game.press("rx" + "w".repeat(8) + "e").lines()[1] == "★ bronze  silver at 900"
  expect game.press("rx" + "w".repeat(16) + "ddde").lines()[1] == "★ silver  gold at 1200"
  expect game.press("rx" + "w".repeat(15) + "d".repeat(14) + "e").lines()[1] == "★ gold"
}

test "the details of a piece list the prizes that it won, in the order that it won them" {
  var game = flying()
  _ = game.press("w".repeat(16) + "ddde")
  expect game.press(right).contains("A1a, of mass 1, scored 10 + 20 + 30 and flew on")
}

test "a legend names the ring for each mark on a tile" {
  (index, legend) = each((0, " ●●● = rings 10 20 30\n"), (3, " ●●●● = rings 10 20 30 50\n"))
  var game = Game.new()
  expect game.press(down.repeat(index) + "\r" + opening_burns[index] + "e").contains(legend)

  // No piece's details crowd it out.
  for _ in 0..24 { expect game.press(right).contains(legend) }
}

test "the results list the burns, mark one that never fired, and have every key's help" {
  expect flying().press(gold_keys + "e").lines()[22..] == [
    "Burns ↑14 on day 0.0, →7 ↑5 on day 6.0, ←3 ↑1 on day 6.5",
    "←↑↓→ piece  z picture  , -0.1 day  < -1 day  [ to burn  r day 0  m menu  q quit",
  ]

  expect flying().press(doomed_keys + "]").lines()[22]
    == "Burns ↑20 on day 0.0, →4 on day 12.0 (not fired)"

  expect flying().press("e").lines()[22] == "Burns none"
}

test "the arrows pick a piece, and z gives the whole screen to the picture" {
  var game = flying()
  expect game.press("w".repeat(16) + "e").contains("Comet, of mass 24, scored 30 and split")
  expect game.press(right + right).contains("A1b, of mass 1")
  expect not game.press("z").contains("A1b")
  expect game.press("z").contains("A1b, of mass 1")
}

test "z hides the tiles and the burns, and the arrows do nothing until it brings them back" {
  var game = flying()
  scores = game.press(gold_keys + "e")
  expect scores.contains("A1a   ●●●  60") and scores.contains("Burns ")

  picture = game.press("z")
  expect not picture.contains("A1a") and not picture.contains("Burns")
  expect picture.lines()[23].starts_with("z scores")
  expect game.press(right) == picture and game.press(down) == picture
  expect game.press("z") == scores
}

test "a scorecard that's too long for the screen scrolls" {
  var game = Game.new()
  first = game.press(down + down + "\r" + left.repeat(2) + up.repeat(18) + "e")
  expect first.lines()[0].ends_with("Final score 460 = 10×1 + 20×3 + 30×1 + 40×9")
  shown = tile_names(first)
  expect shown.size == 30 and shown[0] == "Comet" and shown[29] == "C2b"

  scrolled = game.press(down.repeat(6))
  expect tile_names(scrolled) == shown[5..] + ["C3", "C3a", "C3b", "C3c"]
  expect scrolled.contains("C3, of mass 3, scored 40 + 20 and split")
  expect game.press(right.repeat(3)).contains("C3c, of mass 1, crossed no ring and crashed")
}

test "Tab reaches every burn of the longest plan at 80 by 24, and then starts again" {
  var game = Game.new(), listed = List<Text>()
  first = game.press(down.repeat(3) + "\r" + "w.".repeat(40) + "e")
  for page in 1..=10 {
    row = Text(game.press("").lines()[22])
    expect row.ends_with(" {page}/10  tab more")
    listed.push(row.trim_prefix("Burns ").trim_suffix("{page}/10  tab more").trim())
    _ = game.press("\t")
  }

  expect listed.join(", ") == List.filled_by(40, at => "↑1 on day {at / 10}.{at % 10}").join(", ")
  expect game.press("") == first
}
