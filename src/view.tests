import ./cycle { Color }
import ./entry { Entry, Event }
import ./samples {
  at_second, busy_hour, delayed, early_at_church, half_hour, high_street, log_of, short_street,
  time_at, vehicle,
}
import ./screens { app_of, app_of_text, down, frame_after, left, right, screen_after, up }
import ./street { Direction }

fn sample_app() -> App { app_of(early_at_church(), high_street()) }

test "each junction has its cycle, its shares on green and its advice" {
  screen = screen_after(sample_app())
  expect screen.contains("30 min to 1970-01-01 00:10:30 live")
  expect screen.contains("Church 60 s 0% 100% 6 s earlier, +120/h on green")
  expect screen.contains("Park 60 s 100% 100% leave as it is")
}

test "the arrows choose a junction, and stop at the ends of the street" {
  expect ui.highlighted_text(frame_after(sample_app(), up)).contains("Mill")
  expect ui.highlighted_text(frame_after(sample_app(), down)).contains("Church")
  expect ui.highlighted_text(frame_after(sample_app(), down.repeat(5))).contains("Park")
}

test "times are shown in the log's own zone" {
  screen = screen_after(app_of_text("2027-01-09T23:30:00-05:00,Mill,red,East\n".repeat(2)))
  expect screen.contains("2027-01-09 23:30:00") and screen.contains("too little data: Mill East")
}

test "skipped lines are reported, even if no line could be used" {
  screen = screen_after(app_of_text("# note\nnonsense\n1970-01-01T00:00:00Z,Moor,red,East\n"))
  expect screen.contains("Waiting for")
  expect screen.contains("2 lines skipped. Line 3: the street has no such junction")
}

test "the plots are those of the selected junction, and a stuck detector there is named" {
  state =
    app_of(early_at_church() + [at_second(9, 1, :detector(:back, "kerb", true))], high_street())
  expect screen_after(state, down).contains("East 10 of 11 cycles count West 10 of 11 cycles count")
  expect screen_after(state, down).contains("Church West leaves out: detector kerb stuck on")
  expect not screen_after(state).contains("stuck")

  // Park's estimate rests on that detector too.
  expect screen_after(state, down + down).contains("Church West leaves out")
}

test "the estimate covers both directions, here and at the next junction" {
  screen = screen_after(sample_app(), down)
  expect screen.contains("Here 0% → 100% +120/h Here 100% → 100% 0/h")
  expect screen.contains("Then Park 100% → 100% 0/h Then Mill 100% → 100% 0/h")
  expect screen.contains("6 s earlier: +120/h in all (suggested)")
  expect screen_after(sample_app()).contains("Then Church 0% → 100% +120/h Then the street ends")
}

test "the arrows slide the timing as far as 15 s, and s goes back to the suggestion" {
  expect screen_after(sample_app(), down + right).contains("5 s earlier: +60/h in all")
  expect not screen_after(sample_app(), down + right).contains("(suggested)")
  expect screen_after(sample_app(), down + right + "s").contains("(suggested)")

  far = screen_after(sample_app(), down + left.repeat(30))
  expect far.contains("15 s earlier: -120/h") and far.contains("Then Mill 100% → 0% -120/h")
}

test "another junction starts from its own suggestion" {
  expect screen_after(sample_app(), left + down).contains("6 s earlier: +120/h")
}

test "an estimate from too little data isn't offered as a gain" {
  screen =
    screen_after(app_of(early_at_church().filter(line => line.at < 200_000), high_street()), right)
  expect screen.contains("Here too little data") and screen.contains("1 s later: no estimate")
}

test "a retimes the simulated street, and does nothing to a real one" {
  expect screen_after(App.for_demo(), down).contains("(suggested)")
  expect screen_after(App.for_demo(), down + "a").contains("no shift: 0/h")
  expect screen_after(sample_app(), "a") == screen_after(sample_app())
}

test "the period moves through the record, and stops at its ends" {
  expect screen_after(sample_app(), "[").contains("00:05:30 paused")
  expect screen_after(sample_app(), "[").contains("5 of 6 cycles count")
  expect screen_after(sample_app(), "\{]").contains("00:05:00 paused")
  expect screen_after(sample_app(), each("[]", "\{}", "[ ")).contains("00:10:30 live")
}

test "w chooses the period's length" {
  expect screen_after(sample_app(), "w").contains("60 min to")
  expect screen_after(sample_app(), "ww").contains("15 min to")
  expect screen_after(sample_app(), "www").contains("30 min to")
}

test "the record keeps growing during a pause" {
  var state = App.for_demo()
  state.toggle_pause()
  state.advance_demo(60_000)
  expect screen_after(state).contains("07:29:59 paused")
  expect screen_after(state, " ").contains("07:30:59 live")
}

test "? explains the marks and the keys, until it's closed" {
  screen = screen_after(sample_app(), "?")
  expect screen.contains("P interrupted by emergency priority") and screen.contains("60 minutes")
  expect screen_after(sample_app(), each("??", "?\x1b")) == screen_after(sample_app())
}

test "no keys make the screen fail, with or without a record" (
  choices: List<u8>,
  has_record: Bool,
) {
  var state = if has_record { sample_app() } else { app_of_text("") }
  var session = ui.Session.new((80, 24))
  for choice in choices.first_items(30) {
    _ = session.render((edit provider) => with ui.View = edit provider { show(edit state) })
    events = session.active_events()
    session.send_event(events[choice % events.size])
    expect state.selected < 3
  }
}

type Cells = Int where 0 <= it <= 130

test "a screen of any size can be drawn" (columns: Cells, rows: Cells) {
  expect frame_after(sample_app(), down, (columns, rows)) succeeds
}

type Place = Int where 0 <= it < 3
type Second = Int where -700 <= it <= 700
type Oddity = lamp(Direction, Color) | detector(Direction, Bool) | priority(Bool) | timing_change

test "no mixture of stray and late lines makes the screen fail" (
  oddities: List<(Second, Place, Oddity)>,
  has_base: Bool,
  junction: Place,
) {
  var log = if has_base { log_of(early_at_church()) } else { "" }
  for (second, place, oddity) in oddities {
    event: Event = match oddity {
      :lamp(direction, color) => :lamp(direction, color)
      :detector(direction, is_on) => :detector(direction, "2", is_on)
      :priority(is_on) => :priority(is_on)
      :timing_change => :timing_change
    }

    log.add(log_of([at_second(second, place, event)]))
  }

  expect frame_after(app_of_text(log), down.repeat(junction) + left + "[") succeeds
  expect frame_after(app_of_text(log), down.repeat(junction) + "p[") succeeds
}

test "a cycle that spans all of the years that can be written is drawn" {
  log = "0000-01-01T00:00:00Z,Mill,red,East\n".repeat(2)
    + "9999-12-31T23:58:59Z,Mill,on,East,1\n9999-12-31T23:59:59Z,Mill,green,East\n"
  expect screen_after(app_of_text(log)).contains("East 0 of 1 cycles count")
}

// A period of 15 minutes that's full, so that moving its start would drop a cycle. The lamps last
// changed at 1,200 s, and only the oldest cycle in the period has a vehicle that's 9 s early.
fn full_period() -> List<Entry> {
  later = delayed(early_at_church(), 600_000)
  early_at_church().filter(line => line.at < 600_000)
    + later.filter(line => line.at <= 1_200_000)
    + vehicle(321, 1, :onward)
}

// Returns the advice and the estimates that are on the screen for Church, over 15 minutes.
fn estimates_after(entries: [Entry], keys: Str) -> List<Text> {
  screen = screen_after(app_of(entries, high_street()), down + "ww" + keys)
  screen.lines().filter(line => line.contains("/h")).map(line => "{line}")
}

test "a stuck detector's line doesn't move the advice, even if it's the log's newest" {
  stuck = [
    at_second(900, 1, :detector(:onward, "bad", true)),
    at_second(each(1201, 1206, 1500), 1, :detector(:onward, "bad", false)),
  ]

  keys = each("", " ", "[")
  expect estimates_after(full_period(), keys).any(line => line.contains("(suggested)"))
  expect estimates_after(full_period() + stuck, keys) == estimates_after(full_period(), keys)
}

test "a stuck detector's line that's the log's oldest doesn't move a period that's gone back to it" {
  stuck = [at_second(-290, 1, :detector(:onward, "bad", true))]
  expect estimates_after(full_period(), "\{]]").any(line => line.contains("(suggested)"))
  expect estimates_after(full_period() + stuck, "\{]]") == estimates_after(full_period(), "\{]]")
}

test "a line from a cycle that priority has interrupted doesn't move the advice" {
  base = full_period() + [at_second(1200, 1, :priority(true))]
  newest = each(
    [at_second(1230, 1, :lamp(:onward, :green))],
    [at_second(1230, 1, :priority(false))],
    vehicle(1230, 1, :onward),
  )

  expect estimates_after(base, "").any(line => line.contains("(suggested)"))
  expect estimates_after(base + newest, "") == estimates_after(base, "")
}

test "the period follows the newest line if priority has been on from the start" {
  priority = List.filled_by(3, junction => at_second(0, junction, :priority(true)))
  screen =
    screen_after(app_of(early_at_church() + priority + vehicle(900, 0, :back), high_street()))
  expect screen.contains("30 min to 1970-01-01 00:15:00") and screen.contains("0 of 11 cycles")
}

test "a vehicle is plotted without waiting for a lamp to change" {
  state = app_of(early_at_church() + vehicle(640, 0, :onward), high_street())
  expect screen_after(state).contains("30 min to 1970-01-01 00:10:40 live")
  expect screen_after(state).count("⠂") == screen_after(sample_app()).count("⠂") + 1
}

// The screen has the advice that's right for `half_hour`.
fn has_usual_advice(screen: Str) -> Bool {
  screen.contains("Mill 60 s 100% 100% leave as it is")
    and screen.contains("100% 0% 10 s earlier, +120/h on green")
}

test "with both of its lanes seen, a shift that would lose vehicles isn't suggested" {
  second_lane =
    List.filled_by(90, i => vehicle(time_at(8, 0) + i / 3 * 60 + 54 + i % 3, 1, :onward, "2"))
  state = app_of(half_hour() + second_lane.join([]), short_street(["1", "2"]))
  expect screen_after(state).count("leave as it is") == 2
  expect screen_after(state, down + left.repeat(10)).contains("10 s earlier: -60/h in all")
}

test "a listed detector that's dead or stuck stops the advice that needs it" {
  stuck: List<Entry> = [at_second(time_at(8, 0, 5), 1, :detector(:onward, "2", true))]
  log = log_of(half_hour() + stuck.first_items(each(0, 1)))
  expect has_usual_advice(screen_after(app_of_text(log, short_street())))

  screen = screen_after(app_of_text(log, short_street(["1", "2"])), each("", down))
  expect screen.count("detector out: Church East 2") == 2
  expect screen.contains("no shift: no estimate of the total") and not screen.contains("in all")
}

test "each approach keeps its plot and its own estimate while a detector is out" {
  state = app_of(half_hour(), short_street(["1", "2"]))
  screen = screen_after(state, down + left.repeat(10))
  expect screen.contains("Here 100% → 0% -180/h Here 0% → 100% +300/h")
  expect screen.contains("East 29 of 31 cycles count") and screen.contains("⠢")
}

const year_ms = 365 * 24 * 3_600_000

test "two lines in a row with the wrong year are skipped, and change nothing" {
  quarter_past = time_at(8, 15)
  reds = Direction.all.map(direction => at_second(quarter_past, 1, :lamp(direction, :red)))
  wrong = delayed(each(reds, vehicle(quarter_past, 1, :onward)), year_ms)
  log = log_of(half_hour().filter(line => line.at <= quarter_past * 1000))
    + log_of(wrong)
    + log_of(half_hour().filter(line => line.at > quarter_past * 1000))

  screen = screen_after(app_of_text(log, short_street()))
  expect screen.contains("2027-01-08 08:30:00 live") and has_usual_advice(screen)
  expect screen.contains("2 lines skipped") and screen.contains("far ahead")
}

test "a log that resumes after a gap is believed once it has run for a minute" {
  entries = half_hour() + delayed(half_hour(), 2 * 3_600_000)
  (last_second, heading) =
    each((time_at(10, 0, 57), "08:30:00 live"), (time_at(11, 0), "10:30:00 live"))
  log = log_of(entries.filter(line => line.at <= last_second * 1000))
  screen = screen_after(app_of_text(log, short_street()))
  expect screen.contains(heading) and has_usual_advice(screen) and not screen.contains("skipped")
}

// After 08:30 the lamps are silent, and one detector sees a vehicle in each of these minutes.
fn with_silent_lamps(minutes: Size) -> App {
  cars = List.filled_by(minutes, i => vehicle(time_at(8, 30, 45) + 60 * i, 0, :onward))
  app_of(half_hour() + cars.join([]))
}

test "advice lapses when the lamps have been silent for over 10 minutes" {
  before = screen_after(with_silent_lamps(10))
  expect before.contains("08:39:45 live") and has_usual_advice(before)

  screen = screen_after(with_silent_lamps(11), each("", down, down + "s", down + "[]"))
  expect screen.contains("08:40:45 stale") and screen.count("out of date since 08:30") == 2
  expect screen.contains("no shift: no estimate of the total")
  expect not screen.contains("earlier") and not screen.contains("in all")
}

test "advice lapses when every junction stays in priority" {
  priority = [0, 1].map(junction => at_second(time_at(8, 30, 10), junction, :priority(true)))
  later = delayed(half_hour(), 1_800_000)
  screen = screen_after(app_of(half_hour() + priority + later))
  expect screen.contains("09:00:00 stale") and screen.count("out of date since 08:30") == 2
}

test "a pause, or moving back, still shows the advice that has lapsed" {
  (keys, heading) = each((" ", "08:30:00 paused"), ("[", "08:25:00 paused"))
  screen = screen_after(with_silent_lamps(11), keys)
  expect screen.contains(heading) and has_usual_advice(screen)
}

test "any kept line can make the screen stale, until a lamp changes again" {
  (ms, mode) = each((0, "live"), (1, "stale"))
  stuck = [
    at_second(time_at(8, 33, 20), 1, :detector(:back, "bad", true)),
    Entry { at: time_at(8, 40) * 1000 + ms, junction: 1, event: :detector(:back, "bad", false) },
  ]
  log = log_of(half_hour() + stuck)
  screen = screen_after(app_of_text(log, short_street()))
  expect screen.contains("08:40:00 {mode}") and screen.contains("Here 100% → 100% 0/h")

  green = log_of([at_second(time_at(8, 40, 1), 0, :lamp(:back, :green))])
  resumed = screen_after(app_of_text(log + green, short_street()))
  expect resumed.contains("08:40:01 live") and has_usual_advice(resumed)
}

test "a lamp that only repeats its color doesn't keep advice live" {
  (minutes, is_stale) = each((10, false), (11, true), (20, true))
  repeats = List.filled_by(minutes, i => at_second(time_at(8, i + 1), 0, :lamp(:onward, :red)))
  screen = screen_after(app_of(busy_hour() + repeats))
  expect screen.contains("08:{minutes}:00 {if is_stale { "stale" } else { "live" }}")
  expect screen.contains("10 s earlier, +300/h on green") == not is_stale
  expect screen.count("out of date since 08:00") == if is_stale { 2 } else { 0 }
  expect not screen.contains("skipped")
  expect screen_after(app_of(busy_hour() + repeats), " ").contains("08:00:00 paused")
}

test "the time that advice lapsed is given in the log's own zone" {
  log = log_of(
    half_hour() + [2000, 2500].map(second => at_second(time_at(8, 0) + second, 0, :timing_change))
  )
  expect screen_after(app_of_text(log.replace("Z,", "-05:00,"), short_street()))
      .count("out of date since 08:30")
    == 2
}

test "cycle lengths match only within half a second" {
  close = screen_after(app_of(half_hour(60_500)))
  expect close.contains("10 s earlier, +119/h on green")

  apart = screen_after(app_of(half_hour(each(60_600, 61_000))))
  expect apart.count("cycle lengths don't match") == 2 and not apart.contains("in all")
}

test "the characters alone show where each finished cycle's amber is" {
  frame = frame_after(app_of(half_hour()), each("", down))
  rows = frame.text().lines().filter(line => line.starts_with("08:2"))
  expect rows.size == 10

  // In each pane, 27 s of green take the cells from 23 to 36, and 3 s of amber take the next two.
  for row in rows {
    for pane in row.char_list().chunks(41) {
      expect pane.size >= 39 and pane[37] == pane[38] and not pane[7..37].has(pane[37])
    }
  }
}
