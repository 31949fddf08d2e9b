// green STREET LOG
//
// Shows whether a street's traffic lights work together.
import cli
import io
import screen_io { ScreenIo }
import terminal
import extra/term_ui as ui
import ./app { App }
import ./street { Street }
import ./tail { Tail }
import ./view

// Plots vehicles against the lights that they reach, and suggests small shifts in timing.
data Options {
  street: cli.File,  // the street's layout, as JSON
  log: cli.File,     // the lamp changes and detections, which may still be growing
}

Options is cli.Cli { street as "STREET", log as "LOG" }

// How long the program has to finish after a signal such as SIGTERM.
const time_to_stop = 5s

const poll_interval = 250ms

// Takes over the terminal, runs the view until it ends, and then puts the terminal back. `poll`
// brings in what's new. There's no undo after a panic, since that would copy the whole record at
// every event.
fn run_on_screen(edit state: App, poll: fn(edit App)) -> ui.Ending {
  (ending, received) = terminal.full_screen(time_to_stop, screen => with ScreenIo = screen.io() {
    ui.run_without_undo((edit provider) => with ui.View = edit provider {
      if ui.every("poll", if state.is_loading { 1ms } else { poll_interval }) { poll(edit state) }
      view.show(edit state)
    })
  })

  // If a signal stopped the program, it exits by that signal once main has returned.
  if received is some(signal) { Signals.exit_with_signal(signal) }
  ending
}

fn main() -> u8 {
  options = cli.read<Options>("green") catch e { return cli.report(e) }
  layout = Street.from_json(io.read(options.street.path())) catch e {
    return io.report(1, "green: can't read the street: {e}")
  }

  // A log that can't be read at the start is probably misnamed, but later it may just be rotating.
  var state = App.new(layout), log = Tail.new()
  state.receive(log.read(options.log.path())) catch e {
    return io.report(1, "green: can't read the log: {e}")
  }

  ending = run_on_screen(edit state, (edit current) => {
    current.receive(log.read(options.log.path())) catch e { current.note_read_error("{e}") }
  }) catch e {
    return io.report(1, "green: can't use the terminal: {e}")
  }

  match ending {
    :quit => 0
    :interrupted => 130  // as a shell reports Ctrl-C
  }
}
