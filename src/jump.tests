// These tests press b, from a log's text to the screen.
import extra/term_ui as ui
import ./app { App }
import ./samples {
  base_traffic, between, chatter, church_east, delayed, log_of, rush, short_street, time_at,
  vehicle, with_rush,
}
import ./screens { app_of, down, frame_after, grown, left, row_of, screen_after, warnings_in }

fn heading_after(take start: App, keys: Str) -> Text {
  screen_after(start, keys).lines()[0].trim_prefix("High Street ")
}

test "b pauses on the rush, and the other keys work from there" {
  state = app_of(with_rush())
  expect screen_after(state).count("leave as it is") == 2

  screen = screen_after(state, "b")
  expect screen.contains("30 min to 2027-01-08 08:10:00 paused")
  expect screen.contains("Mill 60 s 100% 100% 10 s later, +300/h on green")
  expect screen.contains("Church 60 s 17% 100% 10 s earlier, +300/h on green")
  expect heading_after(state, "b]") == "30 min to 2027-01-08 08:15:00 paused"
  expect screen_after(state, "b]b") == screen
  expect screen_after(state, "b]b ") == screen_after(state)
}

test "b looks at periods of the length that w has chosen" {
  state = app_of(with_rush())
  expect heading_after(state, "bw") == "60 min to 2027-01-08 08:10:00 paused"
  expect heading_after(state, "bwb") == "60 min to 2027-01-08 08:40:00 paused"
  expect heading_after(state, "bwbwb") == "15 min to 2027-01-08 08:10:00 paused"
}

test "b pauses even at the present, and stays there as the log grows until the next b" {
  var state = app_of(base_traffic())
  state.jump_to_busiest()
  expect heading_after(state, "") == "30 min to 2027-01-08 09:00:00 paused"

  later = base_traffic(time_at(9, 0), time_at(9, 30)) + rush(time_at(9, 0))
  state = grown(state, between(later, time_at(9, 0), time_at(9, 30)))
  expect heading_after(state, "") == "30 min to 2027-01-08 09:00:00 paused"
  expect heading_after(state, "b") == "30 min to 2027-01-08 09:30:00 paused"
}

test "b goes by the street's own drives to the stop line" {
  (seconds, end) = each((0, "07:55"), (4, "08:00"))
  var layout = short_street()
  layout.junctions[1].detector_seconds = seconds
  state = app_of(base_traffic() + vehicle(time_at(7, 29, 57), 1, :onward), layout)
  expect heading_after(state, "b") == "30 min to 2027-01-08 {end}:00 paused"
}

test "chatter just before the busiest period matters only if the detector is set back" {
  (seconds, shift, is_left_out) = each((0, "10 s", false), (4, "6 s", true))
  var layout = short_street()
  layout.junctions[1].detector_seconds = seconds
  start = time_at(7, 39, 51) * 1000 + 400
  fault = chatter(church_east, "2", start, 3600)
  screen = screen_after(app_of(with_rush() + fault, layout), "b")
  expect screen.contains("08:10:00 paused")
  expect row_of(screen, "Church").ends_with("% {shift} earlier, +300/h on green")
  expect warnings_in(screen)
    == if is_left_out { ["Church East leaves out: detector 2 chattering"] } else { [] }
}

test "b adds up the whole street, and leaves the page, the junction and the holds alone" {
  west = [0, 1].flat_map(junction => rush(time_at(8, 20), junction, :back, [35, 36, 37]))
  state = app_of(base_traffic() + rush(time_at(7, 10)) + west)
  keys = each("", down, "\{\{", "ph", "ph{down}")
  expect heading_after(state, "{keys}b") == "30 min to 2027-01-08 08:50:00 paused"
  expect ui.highlighted_text(frame_after(state, "{keys}b"))
    .contains(if keys.contains(down) { "Church" } else { "Mill" })
  expect screen_after(state, "{keys}b").contains("Mill 100% → 100% 100% → 100% held")
    == keys.contains("ph")
}

test "the screen after b is the one that moving back to that time gives" {
  keys = each("", down + left, "p", "ph")
  state = app_of(with_rush())
  expect screen_after(state, "{keys}b") == screen_after(state, "{keys}\{]]")
}

test "b does nothing if no period fits" {
  state = app_of(base_traffic(time_at(7, 2), time_at(7, 34)))
  expect heading_after(state, "b") == "30 min to 2027-01-08 07:34:00 live"
  expect screen_after(state, "[b") == screen_after(state, "[")
  expect heading_after(state, "wwb") == "15 min to 2027-01-08 07:30:00 paused"
}

test "b does nothing without an arrival" {
  state = each(app_of([]), app_of(base_traffic().filter(line => line.event is :lamp(_, _))))
  expect screen_after(state, "b") == screen_after(state)
}

test "b finds a rush from before a year's gap" {
  state = app_of(with_rush() + delayed(base_traffic(), 365 * 24 * 3_600_000))
  expect heading_after(state, "") == "30 min to 2028-01-08 09:00:00 live"
  expect heading_after(state, "b") == "30 min to 2027-01-08 08:10:00 paused"
}

test "b works on a stale screen, and doesn't look past the present" {
  state = app_of(base_traffic() + rush(time_at(9, 0)))
  expect heading_after(state, "").ends_with("stale")
  expect screen_after(state, "b") == screen_after(state, " ")
}

// Presses b when only the log's first hour has loaded. Returns the rest of the log too.
fn pressed_while_loading() -> (App, List<u8>) {
  log = log_of(with_rush())
  var state = App.for_log(short_street())
  state.receive(:added(copy log.bytes[..log.size / 2], true))
  state.jump_to_busiest()
  (state, copy log.bytes[log.size / 2..])
}

test "while the log is loading, b waits for the whole of it, and acts once" {
  (loading, rest) = pressed_while_loading()
  var state = loading
  expect state.paused_at() is none

  // The last read may find nothing more.
  has_more = each(false, true)
  state.receive(:added(rest, has_more))
  if has_more { state.receive(:added([], false)) }
  expect screen_after(state) == screen_after(app_of(with_rush()), "b")

  later = base_traffic(time_at(9, 1), time_at(9, 35)) + rush(time_at(9, 5))
  state = grown(state, later)
  expect heading_after(state, "") == "30 min to 2027-01-08 08:10:00 paused"
  expect heading_after(state, "b") == "30 min to 2027-01-08 09:35:00 paused"
}

test "a b that waits keeps the length that was chosen at the press" {
  (loading, rest) = pressed_while_loading()
  var state = loading
  state.choose_next_length()
  state.receive(:added(rest, false))
  expect screen_after(state) == screen_after(app_of(with_rush()), "bw")
}

type Interruption = pause | move | rotation | read_error

test "a b that waits is called off by a later choice of time, or by losing the log" {
  (loading, rest) = pressed_while_loading()
  var state = loading, unread = rest
  match each(Interruption.all) {
    :pause => state.toggle_pause()
    :move => state.move_period(-5)
    :rotation => {
      state.receive(:replaced)
      unread = log_of(with_rush()).into_bytes()
    }
    :read_error => state.note_read_error("gone")
  }

  before = state.paused_at()
  state.receive(:added(unread, false))
  expect state.paused_at() == before
}

test "b works in the demo" {
  var state = App.for_demo()
  state.advance_demo(60_000)
  expect screen_after(state, each("b", "pb")).contains("30 min to 2027-01-08 07:30:00 paused")
}

test "the help has b, and all of it fits in 80 by 24" {
  help = screen_after(app_of(with_rush()), "?")
  expect help.contains("b pause on the log's busiest period")
  expect help.contains("Each row is a cycle") and help.contains("w look at 15, 30 or 60 minutes")
}
