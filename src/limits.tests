// These tests show the limits that README.md lists. Each follows from the rules, but may mislead.
import ./samples {
  at_second, base_traffic, busy_hour, church_east, held_on, log_of, rush, short_street, street_of,
  time_at, vehicle, with_rush,
}
import ./screens { app_of, app_of_text, down, row_of, screen_after, warnings_in }

test "a spare priority-off makes b miss the rush" {
  screen =
    screen_after(app_of(with_rush() + [at_second(time_at(8, 30, 5), 1, :priority(false))]), "b")
  expect screen.contains("09:00:00 paused") and screen.count("leave as it is") == 2
  expect screen.contains("East 29 of 31 cycles count West 27 of 31 cycles count")
}

test "a lost priority-off, or a queue that stands on a detector, makes b miss the rush" {
  queue = held_on(church_east, "1", time_at(7, 55, 43) * 1000, 181_000)
  others = with_rush().filter(line => {
    line.junction == 0
      or line.event is not :detector(:onward, _, _)
      or not (queue[0].at <= line.at <= queue[1].at)
  })

  (entries, end) = each(
    (with_rush() + [at_second(time_at(7, 5, 5), 1, :priority(true))], "07:30"),
    (others + queue, "07:55"),
  )

  expect screen_after(app_of(entries), "b").contains("{end}:00 paused")
}

test "a junction that falls silent keeps its advice until its cycles leave the period" {
  mill = base_traffic(to: time_at(8, 50)).filter(line => line.junction == 0)
  state = app_of(mill + busy_hour().filter(line => line.junction == 1))
  screen = screen_after(state)
  expect screen.contains("08:50:00 live") and screen.count("too little data: Church East") == 2

  hour = screen_after(state, "w")
  expect hour.contains("08:50:00 live")
  expect row_of(hour, "Church").ends_with("% 10 s earlier, +300/h on green")
}

test "the plan warns only of stuck detectors that the chosen junction's estimate uses" {
  names: List<Text> = ["Mill", "Church", "Park", "Quay"]
  entries = base_traffic(to: time_at(8, 0), junctions: 4)
    + rush(time_at(7, 0), 3)
    + rush(time_at(7, 30), 3)
    + [at_second(time_at(7, 40), 3, :detector(:back, "2", true))]
  state = app_of(entries, street_of(names))

  page = screen_after(state, "p")
  expect row_of(page, "Quay").ends_with("% step 1: 10 s earlier, +300/h so far")
  expect names[..3].all(name => row_of(page, name).ends_with("% stays"))
  expect warnings_in(page).is_empty()
  expect warnings_in(screen_after(state, "p" + down.repeat(3)))
    == ["Quay West leaves out: detector 2 stuck on"]
}

test "a detector that pulses once a second is taken for traffic" {
  pulses = List.filled_by(2400, i => vehicle(time_at(8, 20) + i, 1, :onward, "2")).join([])
  screen = screen_after(app_of(with_rush() + pulses), "b")
  expect screen.contains("09:00:00 paused") and warnings_in(screen).is_empty()
  expect row_of(screen, "Church") == "Church 60 s 46% 100% leave as it is"
  expect row_of(screen, "Mill").ends_with("% leave as it is")
}

test "a first line with an old date is believed" {
  log = "2026-01-08T07:02:00Z,Mill,red,East\n" + log_of(base_traffic(time_at(7, 2), time_at(7, 34)))
  state = app_of_text(log, short_street())
  expect warnings_in(screen_after(state)).is_empty()
  expect screen_after(state, "b").contains("2027-01-08 07:30:00 paused")
}
