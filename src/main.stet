// green follow STREET LOG
// green demo
//
// Shows whether a street's traffic lights work together.
import cli
import io
import screen_io { ScreenIo }
import terminal
import extra/term_ui as ui
import ./app { App }
import ./street { Street }
import ./tail { Tail }
import ./view

// Plots vehicles against the lights that they reach, and suggests small shifts in timing.
type Command is cli.Cli =
  | follow(street: cli.File, log: cli.File)  // read a log, and keep up with it as it grows
  | demo                                     // watch a simulated street

// How long the program has to finish after a signal such as SIGTERM.
const time_to_stop = 5s

const poll_interval = 250ms

// The simulated street runs this many times faster than a real one.
const demo_speed = 4

// Takes over the terminal, runs the view until it ends, and then puts the terminal back. `poll`
// brings in what's new. There's no undo after a panic, since that would copy the whole record at
// every event. Returns the exit code.
fn run_on_screen(edit state: App, poll: fn(edit App)) -> u8 {
  (ending, received) = terminal.full_screen(time_to_stop, screen => with ScreenIo = screen.io() {
    ui.run_without_undo((edit provider) => with ui.View = edit provider {
      if ui.every("poll", if state.is_loading() { 1ms } else { poll_interval }) { poll(edit state) }
      view.show(edit state)
    })
  }) catch e {
    return io.report(1, "green: can't use the terminal: {e}")
  }

  // If a signal stopped the program, it exits by that signal once main has returned.
  if received is some(signal) { Signals.exit_with_signal(signal) }

  match ending {
    :quit => 0
    :interrupted => 130  // as a shell reports Ctrl-C
  }
}

fn follow(street_path: Path, log_path: Path) -> u8 {
  layout = Street.from_json(io.read(street_path)) catch e {
    return io.report(1, "green: can't read the street: {e}")
  }

  // A log that can't be read at the start is probably misnamed, but later it may just be rotating.
  var state = App.for_log(layout), log = Tail.new()
  state.receive(log.read(log_path)) catch e {
    return io.report(1, "green: can't read the log: {e}")
  }

  run_on_screen(edit state, (edit current) => {
    current.receive(log.read(log_path)) catch e { current.note_read_error("{e}") }
  })
}

fn main() -> u8 {
  command = cli.read<Command>("green") catch e { return cli.report(e) }
  match command {
    :follow(street_file, log_file) => follow(street_file.path(), log_file.path())
    :demo => {
      var state = App.for_demo()
      run_on_screen(
        edit state,
        (edit current) => current.advance_demo(poll_interval.ms() * demo_speed),
      )
    }
  }
}
