// Runs the view with no terminal, for the tests of each page.
import extra/term_ui as ui
import extra/tui
import ./app { App }
import ./entry { Entry }
import ./samples { high_street, log_of, short_street }
import ./street { Street }
import ./view

pub const up = "\x1b[A"
pub const down = "\x1b[B"
pub const right = "\x1b[C"
pub const left = "\x1b[D"

pub fn app_with(log: Str, take layout: Street = high_street()) -> App {
  var state = App.for_log(layout)
  state.receive(:added(copy log.bytes, false))
  state
}

pub fn app_of(entries: [Entry]) -> App { app_with(log_of(entries), short_street()) }

pub fn frame_after(take start: App, keys: Str, size: (Int, Int) = (80, 24)) -> tui.Frame {
  var state = start, session = ui.Session.new(size)
  session.send_keys(keys)
  session.render((edit provider) => with ui.View = edit provider { view.show(edit state) })
}

// Returns the screen's text with each run of spaces made one, so that tests don't depend on layout.
pub fn screen_after(take start: App, keys: Str = "") -> Text {
  frame_after(start, keys).text().lines().map(line => line.words().list().join(" ")).join("\n")
}
