// What the screen shows, and what each key does.
import extra/term_ui as ui
import extra/tui { Style }
import ./app { App }

// This runs again after every key or timer, so the state changes only inside a handler.
pub fn show(edit app: App) {
  ui.label(app.street.name, style: Style { bold: true })
  for at, junction in app.street.junctions {
    ui.label(junction.name, style: Style { reverse: at == app.selected })
  }

  if ui.is_pressed(:up) { app.move_selection(-1) }
  if ui.is_pressed(:down) { app.move_selection(1) }
  if ui.is_pressed(:char('q')) { ui.quit() }
}
