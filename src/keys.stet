// What each key does, and the line that lists the main ones. The table handles ↑ and ↓ itself.
import extra/term_ui as ui
import extra/tui { Style }
import ./app { App }

pub fn handle(edit state: App) {
  match state.page {
    :advice => {
      if ui.is_pressed(:left) { state.slide(-1) }
      if ui.is_pressed(:right) { state.slide(1) }
      if ui.is_pressed(:char('s')) { state.try_suggestion() }
    }
    :plan(shown) => {
      has_rows = shown is not none
      if ui.is_pressed(:escape) { state.toggle_plan() }
      if has_rows and ui.is_pressed(:char('h')) { state.toggle_hold() }
    }
  }

  if ui.is_pressed(:char('a')) { state.apply_shifts() }
  if ui.is_pressed(:char('p')) { state.toggle_plan() }
  if ui.is_pressed(:char('[')) { state.move_period(-5) }
  if ui.is_pressed(:char(']')) { state.move_period(5) }
  if ui.is_pressed(:char('{')) { state.move_period(-60) }
  if ui.is_pressed(:char('}')) { state.move_period(60) }
  if ui.is_pressed(:char(' ')) { state.toggle_pause() }
  if ui.is_pressed(:char('b')) { state.jump_to_busiest() }
  if ui.is_pressed(:char('w')) { state.choose_next_length() }
  if ui.is_pressed(:char('?')) { state.shows_help = true }
  if ui.is_pressed(:char('q')) { ui.quit() }
}

pub fn show_line(state: App) {
  applying = if state.source is :demo(_) { "  a apply" } else { "" }
  page_keys = match state.page {
    :advice => "←→ shift  s suggested{applying}  p plan"
    :plan(_) => "h hold or free{applying}  p back"
  }

  ui.label("↑↓ junction  {page_keys}  [ ] time  ? help  q quit", Style { dim: true })
}
