// The end of a tour: a picture of every trail, and what each fragment scored at each ring.
import extra/term_ui as ui
import extra/tui { Run }
import ./app { Results }
import ./body { Body }
import ./chart
import ./flight { Flight }
import ./lines { bright, faint, plain }
import ./palette
import ./space { Ring }

// This fits five tiles across 80 columns.
const tile_width = 16

// The scorecard scrolls if it needs more than this share of the screen's rows.
const rows_per_scorecard_row = 4

// The columns that the list of burns leaves for its title, its page number and its key's help.
const burns_margin = "Burns  40/40  tab more".size

pub fn show(edit results: Results) {
  ended = results.play.flight
  entries = ended.scorecard()
  chosen = results.selected
  selected = entries[chosen]

  ui.with_size((columns, rows) => {
    lines.show(heading(ended))
    lines.show(lines.standing(ended.tour.targets, ended.score()) + save_warning(results))
    ui.canvas((edit frame) => {
      chart.draw_trails(edit frame, ended, if results.shows_scorecard { selected } else { none })
    })

    if results.shows_scorecard {
      lines.show_both(details(ended.bodies[selected], ended.tour.rings), legend(ended.tour.rings))
      across = (columns / tile_width).clamp(1, entries.size)
      height = min(entries.size.ceil_div(across), rows / rows_per_scorecard_row)
      results.selected = ui.grid(
        "scorecard",
        entries.size,
        results.selected,
        across,
        gap: 0,
        height: :fixed(height),
        at => tile(ended.bodies[entries[at]], ended.tour.rings, at == chosen),
      )

      show_burns(ended, results.page_turns, columns)
      if ui.is_pressed(:tab) { results.page_turns += 1 }
    }

    var keys: List<(Str, Str)> = [("z", "scores")]
    if results.shows_scorecard { keys = [("←↑↓→", "piece"), ("z", "picture")] }
    keys += [(",", "-0.1 day"), ("<", "-1 day"), ("[", "to burn")]
    lines.key_help(keys + [("r", "day 0"), ("m", "menu"), ("q", "quit")])
  })

  if ui.is_pressed(:char('z')) { results.shows_scorecard = not results.shows_scorecard }
}

fn heading(ended: Flight) -> List<Run> {
  rings = ended.tour.rings
  terms = List.filled_by(rings.size, index => "{rings[index].prize}×{ended.scorers(index)}")
  [
    bright(ended.tour.title),
    faint("   Final score "),
    bright("{ended.score()}", palette.ring),
    faint(" = " + terms.join(" + ")),
  ]
}

fn save_warning(results: Results) -> List<Run> {
  reason = results.save_failure else return []
  [bright("  Save failed: {reason}", palette.danger)]
}

fn details(shown: Body, rings: [Ring]) -> List<Run> {
  fate = match shown.fate {
    :flying => "flew on"
    :split => "split"
    :crashed => "crashed"
  }

  prizes = shown.scored.map(index => "{rings[index].prize}").join(" + ")
  [
    bright(shown.name(), chart.tint_of(shown)),
    faint(", of mass {shown.mass}, "),
    plain(if prizes.is_empty() { "crossed no ring" } else { "scored {prizes}" }),
    faint(" and {fate}"),
  ]
}

// Says which ring each mark on a tile stands for, by the prize that labels it in the picture.
fn legend(rings: [Ring]) -> List<Run> {
  [
    bright("●".repeat(rings.size), palette.ring),
    faint(" = rings "),
    bright(rings.map(ring => "{ring.prize}").join(" "), palette.ring),
  ]
}

fn show_burns(ended: Flight, page_turns: Size, columns: Size) {
  pages = burn_pages(ended, columns - burns_margin)
  if pages.is_empty() { return lines.show([faint("Burns none")]) }

  page = page_turns % pages.size
  paging = [faint("{page + 1}/{pages.size}  ")] + lines.key_runs([("tab", "more")])
  lines.show_both([faint("Burns "), plain(pages[page])], if pages.size > 1 { paging } else { [] })
}

// Lists every burn in order, with as many on each page as fit in this width.
fn burn_pages(ended: Flight, width: Int) -> List<Text> {
  var pages = List<Text>()
  for tick in ended.plan.ticks() {
    entry = lines.dated_burn(ended.plan, tick) + if tick < ended.tick { "" } else { " (not fired)" }
    if pages.last() is some(last) and "{last}, {entry}".char_count() <= width {
      pages[pages.size - 1] += ", {entry}"
    } else {
      pages.push(entry)
    }
  }

  pages
}

// A tile has a mark for each ring, in the order of the legend.
fn tile(shown: Body, rings: [Ring], is_selected: Bool) {
  var runs: List<Run> = [
    bright(shown.name().pad_end(5), chart.tint_of(shown)),
    bright(if shown.fate is :crashed { "×" } else { " " }, palette.danger),
  ]
  for index in 0..rings.size {
    runs.push(if shown.scored.has(index) { bright("●", palette.ring) } else { faint("·") })
  }

  runs.push(plain("{shown.score(rings)}".pad_start(4)))
  lines.show_item(runs, is_selected)
}
