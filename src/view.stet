// The whole screen, and the keys that move between its stages.
import extra/term_ui as ui
import ./app { App }
import ./flight_view
import ./menu_view
import ./palette
import ./results_view

// This runs again after every key or timer, so it changes the state only when one has come.
pub fn show(edit app: App) {
  ui.column(height: :fill, style: palette.style(palette.ice), () => match edit app.stage {
    :menu => menu_view.show(edit app)
    :playing(current) => flight_view.show(edit current)
    :ended(results) => results_view.show(edit results)
  })

  if app.stage is :playing(current) and (current.flight.is_over() or ui.is_pressed(:char('e'))) {
    app.finish()
  }

  if app.stage is not :menu {
    if ui.is_pressed(:char('r')) { app.launch() }
    if ui.is_pressed(:char('m')) or ui.is_pressed(:escape) { app.stage = :menu }
  }

  if ui.is_pressed(:char('q')) { ui.quit() }
}
