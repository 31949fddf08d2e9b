// Runs the view with no terminal, for the tests of each page.
import extra/term_ui as ui
import extra/tui
import ./app { App }
import ./entry { Entry }
import ./samples { high_street, log_of, short_street }
import ./street { Street }
import ./view

pub const up = "\x1b[A"
pub const down = "\x1b[B"
pub const right = "\x1b[C"
pub const left = "\x1b[D"

// Returns the state once this text has been added to its log.
pub fn grown_by_text(take start: App, text: Str) -> App {
  var state = start
  state.receive(:added(copy text.bytes, false))
  state
}

pub fn grown(take start: App, entries: [Entry]) -> App {
  text = log_of(entries, start.street)
  grown_by_text(start, text)
}

pub fn app_of_text(log: Str, take layout: Street = high_street()) -> App {
  grown_by_text(App.for_log(layout), log)
}

pub fn app_of(entries: [Entry], take layout: Street = short_street()) -> App {
  grown(App.for_log(layout), entries)
}

pub fn frame_after(take start: App, keys: Str, size: (Int, Int) = (80, 24)) -> tui.Frame {
  var state = start, session = ui.Session.new(size)
  session.send_keys(keys)
  session.render((edit provider) => with ui.View = edit provider { view.show(edit state) })
}

// Returns the screen's text with each run of spaces made one, so that tests don't depend on layout.
pub fn screen_after(take start: App, keys: Str = "") -> Text {
  frame_after(start, keys).text().lines().map(line => line.words().list().join(" ")).join("\n")
}

// Returns a junction's row of the table, on either page.
pub fn row_of(screen: Str, junction: Str) -> Text {
  screen.lines().first_where(line => line.starts_with("{junction} ")) else panic("it has no row")
}

// Returns the lines between the page's total and the keys.
pub fn warnings_in(screen: Str) -> List<Text> {
  lines = screen.lines().filter(line => not line.is_empty())
  total = lines.find_last_where(line => {
    ["plan: ", "no plan", " in all", "no estimate of the total"].any(text => line.contains(text))
  }) else panic("each page has a total")

  lines[total + 1..lines.size - 1].map(line => "{line}")
}
