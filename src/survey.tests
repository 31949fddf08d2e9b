import ./entry { Entry, Event }
import ./samples { at_second, high_street, priority_at, steady_lamps, survey_of, vehicle }
import ./street { Direction, Seconds }

// Returns the second at which each cycle with this status starts.
fn Survey.starts(self, status: Status) -> List<Int> {
  @rows.filter(row => row.status == status).map(row => row.cycle.start / 1000)
}

fn Survey.counted_seconds(self) -> List<Int> {
  @samples().flat_map(sample => sample.times.map(at => at / 1000))
}

test "an arrival at the instant of a change goes with the new cycle, whichever line is first" {
  car = vehicle(60, 1, :onward)
  found = survey_of(each(steady_lamps() + car, car + steady_lamps()))
  expect found.rows[0].arrivals.is_empty() and found.rows[1].arrivals.size == 1
}

test "a vehicle arrives some time after it crosses a detector that's set back" {
  expect survey_of(steady_lamps() + vehicle(58, 2, :onward), 2).counted_seconds() == [62]
}

test "a vehicle from before the lamp's first report is set apart" {
  found = survey_of(steady_lamps() + vehicle(-5, 1, :onward), period: Period { from: -9000, to: 0 })
  expect found.unplaced == 1 and found.rows[0].arrivals.is_empty()
}

test "a cycle counts only if it's wholly in the period, and ended five seconds ago" {
  expect survey_of(steady_lamps()).starts(:unfinished) == [600]
  cut = survey_of(steady_lamps(), period: Period { from: 1, to: 179_999 })
  expect cut.starts(:unfinished) == [0, 120] and cut.starts(:counted) == [60]

  early = steady_lamps().filter(line => line.at <= 600_000)
  green: Event = :lamp(:back, :green)
  expect survey_of(early + [at_second(604, 1, green)]).starts(:unfinished) == [540, 600]
  expect survey_of(early + [at_second(605, 1, green)]).starts(:unfinished) == [600]
  expect survey_of(early + vehicle(605, 1, :back)).starts(:unfinished) == [540, 600]
}

test "priority takes out each cycle that it touches, in both directions" {
  found = survey_of(steady_lamps() + priority_at(1, 119, 180), direction: each(Direction.all))
  expect found.starts(:priority) == [60, 120, 180]
  expect survey_of(steady_lamps() + [at_second(500, 1, :priority(true))]).starts(:priority)
    == [480, 540, 600]
}

test "priority that began before the log did takes out the cycles up to its off" {
  rotated = (steady_lamps() + priority_at(1, 110, 310)).filter(line => line.at >= 120_000)
  expect survey_of(rotated).starts(:counted) == [360, 420, 480, 540]
}

test "two priorities that overlap take out the cycles until the longer one ends" {
  found = survey_of(steady_lamps() + priority_at(1, 100, 110) + priority_at(1, 105, 310))
  expect found.starts(:counted) == [0, 360, 420, 480, 540]
}

test "priority takes out a cycle that it cuts short at the instant that it comes on" {
  // The lamp was amber at 178 s, and priority turned it green again.
  held = steady_lamps().filter(line => line.junction != 1 or not (178_000 < line.at < 230_000))
  entries = held + priority_at(1, 178, 230) + [at_second(178, 1, :lamp(:onward, :green))]
  expect survey_of(entries).starts(:priority) == [120, 178]
}

test "priority takes out the cycles that its traffic reaches at the next junction" {
  entries = steady_lamps() + priority_at(0, 130, 135)
  expect survey_of(entries).starts(:after_priority) == [120, 180]
  expect survey_of(entries, direction: :back).starts(:after_priority).is_empty()
}

test "a running cycle that's interrupted after the period takes out those that its traffic reaches" {
  // Mill has been green since 150 s, and priority then holds it there.
  held = steady_lamps().filter(line => line.junction != 0 or line.at <= 150_000)
  entries = held + [at_second(190, 0, :priority(true))]
  found = survey_of(entries, period: Period { from: 0, to: each(180_000, 190_000) })
  expect found.starts(:counted) == [0, 60]
}

test "cycles from before a change of timing don't count, here or at the next junction" {
  entries = steady_lamps() + [at_second(120, 0, :timing_change)]
  expect survey_of(entries, 0).starts(:old_timing) == [0, 60]
  expect survey_of(entries, 1).starts(:old_timing) == [0, 60, 120]
  expect survey_of(entries, 0, period: Period { from: 0, to: 119_000 }).starts(:counted) == [0]
}

test "a gap in the log, or a missing green, makes a cycle irregular" {
  gap = steady_lamps().filter(line => not (130_000 < line.at < 250_000))
  expect survey_of(gap).starts(:irregular) == [120]
  expect survey_of(steady_lamps().filter(line => line.at != 90_000)).starts(:irregular) == [60]
}

test "a stuck detector's readings are all left out, and its neighbor's are kept" {
  stuck = vehicle(10, 1, :onward, "2") + [at_second(100, 1, :detector(:onward, "2", true))]
  found = survey_of(steady_lamps() + stuck + vehicle(20, 1, :onward))
  expect found.counted_seconds() == [20] and found.faults == [("2", Fault.stuck_on)]
}

test "a set-back detector is left out if it's stuck as the period ends" {
  chatter = List.filled_by(20, i => Entry {
    at: 298_000 + i * 250,
    junction: 2,
    event: :detector(:onward, "1", i % 2 == 0),
  })

  entries = steady_lamps() + vehicle(20, 2, :onward) + chatter
  found = survey_of(entries, 2, period: Period { from: 0, to: 300_000 })
  expect found.counted_seconds().is_empty() and found.faults == [("1", Fault.chattering)]
}

test "a reading doesn't count while its detector is still on" {
  found = survey_of(steady_lamps() + [at_second(500, 1, :detector(:onward, "1", true))])
  expect found.counted_seconds().is_empty() and found.faults.is_empty()
}

// Returns which of Church East's detectors "b" and "a" is out first.
fn out_at_church(entries: [Entry], lead: Seconds = 0) -> Text? {
  var layout = high_street()
  layout.junctions[1].onward_detectors = ["b", "a"]
  layout.junctions[1].detector_seconds = lead
  survey_of(steady_lamps() + entries, layout: layout).detector_out
}

test "a listed detector is out unless it has a sound reading in a cycle that counts" {
  expect out_at_church([]) == "b"
  with_b = vehicle(10, 1, :onward, "b")
  expect out_at_church(with_b + vehicle(each(0, 599), 1, :onward, "a")) is none
  expect out_at_church(with_b + vehicle(-4, 1, :onward, "a"), lead: 4) is none
  expect out_at_church(with_b + vehicle(596, 1, :onward, "a"), lead: 4) == "a"

  no_use = each(
    vehicle(each(-1, 600), 1, :onward, "a"),
    vehicle(10, 1, :back, "a"),
    vehicle(130, 1, :onward, "a") + priority_at(1, 140, 150),
    [at_second(500, 1, :detector(:onward, "a", true))],
    vehicle(10, 1, :onward, "a") + [at_second(100, 1, :detector(:onward, "a", true))],
  )

  expect out_at_church(with_b + no_use) == "a"
}

type Second = Int where 0 <= it <= 625

test "every vehicle is in one row" (seconds: List<Second>, lost_changes: List<Second>) {
  lamps =
    steady_lamps().filter(line => line.at == 0 or lost_changes.all(lost => lost != line.at / 1000))
  cars = Set.of(seconds).keys().sorted()
  found = survey_of(lamps + cars.flat_map(second => vehicle(second, 1, :onward)))
  expect found.rows.flat_map(row => row.arrivals.map(arrival => arrival.at / 1000)) == cars
  expect found.rows.all(row => row.arrivals.all(arrival => row.cycle.contains(arrival.at)))
}
