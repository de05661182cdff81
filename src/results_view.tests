import extra/tui { Frame }
import ./samples { dive }

// Returns the braille that's drawn in pure white, from left to right and top to bottom.
fn white_dots(frame: Frame) -> Text {
  var dots = ""
  for runs in frame.runs() {
    for run in runs {
      if run.style.color != palette.color(palette.ice) { continue }
      for glyph in run.text.chars {
        if glyph is '⠁'..='⣿' { dots.push_char(glyph) }
      }
    }
  }

  dots
}

test "the white trail is that of the piece whose details are shown" {
  // The comet split before it scored, so the scorecard has just A, B and C, which follow it.
  entry = each(0..3)
  var results = Results { flight: dive(3, days: 20), selected: entry }
  var session = ui.Session.new((80, 24))
  screen = session.render((edit provider) => with ui.View = edit provider {
    ui.column(height: :fill, () => show(edit results))
  })

  // The picture has all but the two rows above it and the three below.
  var picture = Frame.new((80, 19))
  chart.draw_trails(edit picture, results.flight, entry + 1)
  name = ["A", "B", "C"][entry]
  expect screen.text().lines()[21].starts_with("{name}, of mass 8")
  expect white_dots(screen) == white_dots(picture) and not white_dots(picture).is_empty()
}
