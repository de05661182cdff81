// The whole screen, and the keys that move between its parts.
import extra/term_ui as ui
import ./app { App }
import ./flight_view
import ./palette

// This runs again after every key or timer, so it changes the state only inside a handler.
pub fn show(edit app: App) {
  ui.column(height: :fill, style: palette.style(palette.ice), () => flight_view.show(edit app.play))
  if ui.is_pressed(:char('r')) { app.launch() }
  if ui.is_pressed(:char('q')) { ui.quit() }
}
