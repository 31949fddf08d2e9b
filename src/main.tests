// These tests run the real main on a simulated machine, where waiting takes no time.
import extra/tui
import server/scenarios {
  HostProcess, becomes_true, main_host, run_command, start_command, write_file,
}
import ./samples { early_at_church, log_of, street_json }

fn screen(program: HostProcess) -> Text {
  var pane = tui.Pane.new(80, 24, 0)
  _ = pane.push(program.terminal_output().bytes)
  pane.frame(0).text()
}

fn soon_shows(program: HostProcess, expected: Str) -> Bool {
  becomes_true(2s, () => screen(program).contains(expected))
}

fn start_following(log: Str) -> HostProcess {
  write_file("street.json", street_json)
  write_file("log.csv", log)
  start_command("follow street.json log.csv", has_terminal: true)
}

test "the screen follows a log as it grows, until q" with scenarios {
  scenarios.run(main, autostart: false, () => {
    log = log_of(early_at_church())
    program = start_following(log[..log.size / 4])
    expect soon_shows(program, "too little data")
    write_file("log.csv", log)
    expect soon_shows(program, "6 s earlier") and not screen(program).contains("skipped")
    program.type_text("q")
    expect program.wait_for_exit(1s) == 0
  })
}

test "a log that's rotated is read afresh" with scenarios {
  scenarios.run(main, autostart: false, () => {
    program = start_following(log_of(early_at_church()))
    expect soon_shows(program, "6 s earlier")
    main_host().edit_disk(disk => { _ = disk.files.swap_remove("log.csv") })
    expect soon_shows(program, "Can't read the log")
    write_file("log.csv", "")
    expect soon_shows(program, "Waiting for") and not screen(program).contains("Can't read")
  })
}

test "copying a log over the open one ends a pause, if the file is seen while it's empty"
    with scenarios {
  scenarios.run(main, autostart: false, () => {
    log = log_of(early_at_church())
    program = start_following(log)
    expect soon_shows(program, "live")
    program.type_text(" ")
    expect soon_shows(program, "paused")
    write_file("log.csv", "")
    expect soon_shows(program, "Waiting for")
    write_file("log.csv", log)
    expect soon_shows(program, "00:10:30  live")
  })
}

test "Ctrl-C isn't a success" with scenarios {
  scenarios.run(main, autostart: false, () => {
    program = start_following("")
    expect soon_shows(program, "High Street")
    program.type_text("\x03")
    expect program.wait_for_exit(1s) == 130
  })
}

test "the terminal is put back after SIGTERM" with scenarios {
  scenarios.run(main, autostart: false, () => {
    program = start_following("")
    expect soon_shows(program, "High Street")
    program.signal(:term)
    expect program.wait_for_exit(1s) == 143 and not screen(program).contains("High Street")
  })
}

test "what keeps the screen from opening is reported" with scenarios {
  scenarios.run(main, autostart: false, () => {
    write_file("street.json", street_json)
    write_file("log.csv", "")
    for (arguments, message) in [
      ("log.csv log.csv", "can't read the street"),
      ("street.json other.csv", "can't read the log"),
      ("street.json log.csv", "can't use the terminal"),
    ] {
      outcome = run_command("follow {arguments}")
      expect outcome.exit_code == 1 and outcome.stderr.contains(message)
    }
  })
}

test "the demo starts with half an hour recorded, and runs on" with scenarios {
  scenarios.run(main, autostart: false, () => {
    program = start_command("demo", has_terminal: true)
    expect soon_shows(program, "30 min to 2027-01-08 07:30")
    expect becomes_true(20s, () => screen(program).contains("30 min to 2027-01-08 07:31"))
  })
}
