// The screen, from the top: the heading, the page that's open, the warnings and the keys.
import extra/term_ui as ui
import extra/tui { Style }
import ./advice_page
import ./app { App }
import ./help
import ./keys
import ./plan_page
import ./warnings
import ./words

const bold = Style { bold: true }

// This runs again after every key or timer, so the state changes only inside a handler.
pub fn show(edit state: App) {
  ui.with_size((columns, rows) => screen(edit state, columns, rows))
}

fn screen(edit state: App, columns: Size, rows: Size) {
  heading(state)
  if state.report is some(current) {
    state.select(match state.page {
      :advice => advice_page.show(state, current, columns)
      :plan(shown) => plan_page.show(state, current, shown else panic("a report has a plan"))
    })
  } else {
    ui.label("Waiting for the log's first lines.")
    if state.page is :plan(_) { ui.label("no plan", bold) }
    ui.spacer()
  }

  warnings.show(state, columns, rows)
  keys.handle(edit state)
  keys.show_line(state)
  if state.shows_help and help.show() { state.shows_help = false }
}

fn heading(state: App) {
  ui.row(gap: 2, () => {
    ui.label(state.street.name, style: bold, width: :fill)
    if state.report is some(current) {
      minutes = (current.period.to - current.period.from) / 60_000
      ui.label("{minutes} min to {words.date_and_time(current.period.to, state.kept().zone)}")
    }

    mode = if state.is_loading() {
      "loading"
    } else if state.report is some(current) and current.is_stale {
      "stale"
    } else if state.paused_at() is none {
      "live"
    } else {
      "paused"
    }

    ui.label(mode, style: bold)
  })
}
