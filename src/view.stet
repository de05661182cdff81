// The whole screen, and the keys that move between its stages.
import extra/term_ui as ui
import extra/tui { Key }
import ./app { App }
import ./flight_view
import ./menu_view
import ./palette
import ./results_view
import ./timeline { Jump }

const time_keys: [(Key, Jump); 6] = [
  (:char(','), :previous(:tenth)),
  (:char('.'), :next(:tenth)),
  (:char('<'), :previous(:day)),
  (:char('>'), :next(:day)),
  (:char('['), :previous(:burn)),
  (:char(']'), :next(:burn)),
]

// This runs again after every key or timer, so it changes the state only when one has come.
pub fn show(edit app: App) {
  ui.column(height: :fill, style: palette.style(palette.ice), () => match edit app.stage {
    :menu => menu_view.show(edit app)
    :playing(current) => flight_view.show(edit current)
    :ended(results) => results_view.show(edit results)
  })

  for (key, jump) in time_keys {
    if app.stage is not :menu and ui.is_pressed(key) { app.jump(jump) }
  }

  if app.stage is :playing(current) and (current.flight.is_over() or ui.is_pressed(:char('e'))) {
    app.finish()
  }

  if app.stage is not :menu {
    if ui.is_pressed(:char('r')) { app.rewind() }
    if ui.is_pressed(:char('m')) or ui.is_pressed(:escape) { app.stage = :menu }
  }

  if ui.is_pressed(:char('q')) { ui.quit() }
}
