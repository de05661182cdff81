import system { FakeDisk, FakeLog }
import extra/tui { Frame }
import ./plan
import ./sample_game { Game }
import ./samples { dive }

with Fs, Disk, FileInfo, FileControl = FakeDisk.new(), Log = FakeLog.new()

// Returns the braille that's drawn in pure white, from left to right and top to bottom.
fn white_dots(frame: Frame) -> Text {
  var dots = ""
  for runs in frame.runs() {
    for run in runs {
      if run.style.color != palette.color(palette.ice) { continue }
      for glyph in run.text.chars {
        if glyph is '⠁'..='⣿' { dots.push_char(glyph) }
      }
    }
  }

  dots
}

test "the white trail is that of the piece whose details are shown" {
  // The comet split before it scored, so the scorecard has just A, B and C, which follow it.
  entry = each(0..3)
  results = Results { flight: dive(3, days: 20), selected: entry }
  screen = Game.new(:ended(results)).render()

  // The picture has all but the two rows above it and the four below.
  var picture = Frame.new((80, 18))
  chart.draw_trails(edit picture, results.flight, entry + 1)
  name = ["A", "B", "C"][entry]
  expect screen.text().lines()[20].starts_with("{name}, of mass 8")
  expect white_dots(screen) == white_dots(picture) and not white_dots(picture).is_empty()
}

test "a burn in the last tick has fired, but one at the moment of the last crash hasn't" {
  crashed = dive(28, days: 20)
  (early, has_fired) = each((1, true), (0, false))
  var burns = crashed.plan
  burns.set(crashed.tick - early, plan.Burn { x: 1 })

  ended = Flight.new(crashed.tour, burns).at(crashed.tick)
  expect ended.is_over() and burn_pages(ended, 80)[0].ends_with("(not fired)") != has_fired
}
