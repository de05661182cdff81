// The opening screen: how to play, the list of tours, and a look at the chosen one.
import extra/term_ui as ui
import extra/tui { Run }
import ./app { App }
import ./chart
import ./flight { Flight }
import ./lines { bright, faint, plain }
import ./palette
import ./tour { Tour }
import ./tours

const rules = """
  A comet scores only once at each ring, but so does each piece of it. Skim a planet until the tide is over your strength, then thread the string through the rings. Only the leader (@) can steer, so aim before you break.
  """

pub fn show(edit state: App) {
  ui.column(height: :fill, padding: (1, 0), () => {
    lines.show(
      [
        bright("·  ·  •  •  ●  ", palette.fragment(2)),
        bright("A String of Comets"),
        bright("  ●  •  •  ·  ·", palette.fragment(-2)),
      ],
      :center,
    )
    ui.text(rules, style: palette.style(palette.ice, 0.7))
    preview = Flight.new(tours.all[state.chosen])
    ui.canvas((edit frame) => chart.draw_flight(edit frame, preview, preview, false))

    count = tours.all.size
    state.chosen = ui.list("tours", count, state.chosen, height: :fixed(count), index => {
      tour_row(tours.all[index], state.logbook.bests.get(index)?.score, index == state.chosen)
    })

    lines.key_help([("↑↓", "choose"), ("enter", "fly"), ("b", "open best plan"), ("q", "quit")])
  })

  if ui.is_pressed(:enter) or ui.is_pressed(:char(' ')) { state.launch() }
  if ui.is_pressed(:char('b')) { state.open_best() }
}

fn tour_row(listed: Tour, best: Int?, is_selected: Bool) {
  runs: List<Run> = [
    plain(listed.title.pad_end(18)),
    faint(listed.planets.size.with_noun("planet", "planets").pad_end(12)),
    plain((if best is some(score) { "best {score}" } else { "not flown" }).pad_end(12)),
  ]
  lines.show_item(runs + lines.standing(listed.targets, best else 0), is_selected)
}
