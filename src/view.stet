// The whole screen, and the keys that move between its stages.
import extra/term_ui as ui
import ./app { App }
import ./flight_view
import ./palette
import ./results_view

// This runs again after every key or timer, so it changes the state only when one has come.
pub fn show(edit app: App) {
  ui.column(height: :fill, style: palette.style(palette.ice), () => match edit app.stage {
    :playing(current) => flight_view.show(edit current)
    :ended(results) => results_view.show(edit results)
  })

  if app.stage is :playing(current) and (current.flight.is_over() or ui.is_pressed(:char('e'))) {
    app.finish()
  }

  if ui.is_pressed(:char('r')) { app.launch() }
  if ui.is_pressed(:char('q')) { ui.quit() }
}
