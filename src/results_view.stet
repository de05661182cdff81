// The end of a tour: a picture of every trail, and what each fragment scored at each ring.
import extra/term_ui as ui
import extra/tui { Run }
import ./app { Results }
import ./body { Body }
import ./chart
import ./flight { Flight }
import ./lines { bright, faint, plain }
import ./palette
import ./space { Ring }

// This fits five tiles across 80 columns.
const tile_width = 16

// The scorecard scrolls if it needs more than this share of the screen's rows.
const rows_per_scorecard_row = 4

pub fn show(edit results: Results) {
  ended = results.flight
  entries = ended.scorecard()
  chosen = results.selected
  selected = entries[chosen]

  ui.with_size((columns, rows) => {
    lines.show(heading(ended))
    lines.show(lines.standing(ended.tour.targets, ended.score()))
    ui.canvas((edit frame) => {
      chart.draw_trails(edit frame, ended, if results.shows_scorecard { selected } else { none })
    })

    if results.shows_scorecard {
      lines.show(details(ended.bodies[selected], ended.tour.rings))
      across = (columns / tile_width).clamp(1, entries.size)
      height = min(entries.size.ceil_div(across), rows / rows_per_scorecard_row)
      results.selected = ui.grid(
        "scorecard",
        entries.size,
        results.selected,
        across,
        gap: 0,
        height: :fixed(height),
        at => tile(ended.bodies[entries[at]], ended.tour.rings, at == chosen),
      )
    }

    var keys: List<(Str, Str)> = [("z", "scores")]
    if results.shows_scorecard { keys = [("←↑↓→", "pick a piece"), ("z", "picture")] }
    lines.key_help(keys + [("r", "retry"), ("m", "menu"), ("q", "quit")])
  })

  if ui.is_pressed(:char('z')) { results.shows_scorecard = not results.shows_scorecard }
}

fn heading(ended: Flight) -> List<Run> {
  rings = ended.tour.rings
  terms = List.filled_by(rings.size, index => "{rings[index].prize}×{ended.scorers(index)}")
  [
    bright(ended.tour.title),
    faint("   Final score "),
    bright("{ended.score()}", palette.ring),
    faint(" = " + terms.join(" + ")),
  ]
}

fn details(shown: Body, rings: [Ring]) -> List<Run> {
  fate = match shown.fate {
    :flying => "flew on"
    :split => "split"
    :crashed => "crashed"
  }

  prizes = shown.scored.map(index => "{rings[index].prize}").join(" + ")
  [
    bright(shown.name(), chart.tint_of(shown)),
    faint(", of mass {shown.mass}, "),
    plain(if prizes.is_empty() { "crossed no ring" } else { "scored {prizes}" }),
    faint(" and {fate}"),
  ]
}

// A tile has a mark for each ring, in the order of the heading's sum.
fn tile(shown: Body, rings: [Ring], is_selected: Bool) {
  var runs: List<Run> = [
    bright(shown.name().pad_end(5), chart.tint_of(shown)),
    bright(if shown.fate is :crashed { "×" } else { " " }, palette.danger),
  ]
  for index in 0..rings.size {
    runs.push(if shown.scored.has(index) { bright("●", palette.ring) } else { faint("·") })
  }

  runs.push(plain("{shown.score(rings)}".pad_start(4)))
  lines.show_item(runs, is_selected)
}
