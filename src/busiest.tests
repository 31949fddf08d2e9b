import ./entry { Entry }
import ./samples {
  at_second, base_traffic, chatter, church_east, delayed, held_on, priority_at, record_of, repeated,
  rush, short_street, time_at, vehicle,
}

// Returns the end of the busiest half hour, in seconds.
fn busiest_in(entries: [Entry], detector_seconds: Int = 0) -> Int? {
  var layout = short_street()
  layout.junctions[1].detector_seconds = detector_seconds
  find(record_of(entries, layout), layout, 1_800_000).map(end => end / 1000)
}

fn car_at(second: Int) -> List<Entry> { vehicle(second, 1, :onward) }

fn lamps_alone() -> List<Entry> { base_traffic().filter(line => line.event is :lamp(_, _)) }

test "the busiest period ends on the five minutes that take in the most of a rush" {
  (start, end) = each((40, 10), (42, 10), (43, 15))
  expect busiest_in(base_traffic() + rush(time_at(7, start))) == time_at(8, end)
}

test "a tie goes to the later period" { expect busiest_in(base_traffic()) == time_at(9, 0) }

test "an arrival is timed at the stop line" {
  entries = base_traffic() + car_at(time_at(7, 29, 57))
  expect busiest_in(entries) == time_at(7, 55)
  expect busiest_in(entries, detector_seconds: 4) == time_at(8, 0)
}

test "an arrival at a period's start is in it, and one at its end isn't" {
  expect busiest_in(base_traffic() + car_at(time_at(7, 30)) + car_at(time_at(8, 0)))
    == time_at(8, 30)
  expect busiest_in(lamps_alone() + car_at(time_at(7, 0))) == time_at(7, 30)
  expect busiest_in(lamps_alone() + car_at(time_at(9, 0))) is none
}

test "a period has to fit between the first lamp change and the present" {
  expect busiest_in(base_traffic(time_at(7, 2), time_at(7, 34))) is none
  expect busiest_in(base_traffic(time_at(7, 5), time_at(7, 35))) == time_at(7, 35)
  expect busiest_in(base_traffic() + rush(time_at(each(6, 9), 20))) == time_at(9, 0)
}

test "there's no busiest period without an arrival" {
  expect busiest_in([]) is none and busiest_in(lamps_alone()) is none
}

test "the five minutes are those of the log's own zone, even before 1970" {
  ms = each(0, -time_at(8, 0) * 1000)
  entries = delayed(base_traffic(), ms).map(line => Entry { ..line, zone: 62 })
  expect busiest_in(entries) == time_at(8, 58) + ms / 1000
}

test "a gap of thousands of years is crossed at once, even with a detector on throughout" {
  ms = 7000 * 365 * 24 * 3_600_000
  entries = base_traffic()
    + held_on(church_east, "bad", time_at(8, 0) * 1000, ms)
    + delayed(base_traffic() + rush(time_at(7, 40)), ms)
  expect busiest_in(entries) == time_at(8, 10) + ms / 1000
}

test "a detection from before its own lamp's first report isn't an arrival" {
  lamps = lamps_alone().filter(line => line.junction == 0 or line.at >= time_at(8, 0) * 1000)
  expect busiest_in(lamps + rush(time_at(7, 30))) is none
  expect busiest_in(lamps + car_at(time_at(7, 59, 57)), detector_seconds: 3) == time_at(8, 30)
}

test "a reading doesn't count until it has ended" {
  car = car_at(time_at(8, 59))
  expect busiest_in(lamps_alone() + car) == time_at(9, 0)
  expect busiest_in(lamps_alone() + car[..1]) is none
}

test "a stuck detector doesn't draw the period to it, even by the readings that seem sound" {
  at = time_at(8, 30) * 1000
  fault = each(chatter(church_east, "bad", at, 5000), held_on(church_east, "bad", at, 180_001))
  seeming = held_on(church_east, "bad", at + 240_000, 300)
  expect busiest_in(base_traffic() + car_at(time_at(7, 12)) + fault + seeming) == time_at(7, 40)
}

test "a detector counts in the periods where it isn't stuck" {
  fault = chatter(church_east, "1", time_at(8, 30) * 1000, 5000)
  expect busiest_in(base_traffic() + rush(time_at(7, 40)) + fault) == time_at(8, 10)
}

test "an interrupted cycle doesn't draw the period to it" {
  bunch = List.filled_by(20, i => car_at(time_at(8, 30, i))).join([])
  entries = base_traffic() + car_at(time_at(7, 12)) + bunch
  expect busiest_in(entries) == time_at(9, 0)
  expect busiest_in(entries + priority_at(1, time_at(8, 30, 50), time_at(8, 30, 50)))
    == time_at(7, 40)
}

test "a cycle that advice leaves out for any other reason still counts" {
  entries = base_traffic() + rush(time_at(7, 40))
  other = each(
    entries + [at_second(time_at(8, 30), 1, :timing_change)],
    entries.filter(line => line.event is not :lamp(_, :green)),
    entries + repeated(priority_at(0, 10, 10), time_at(7, 40), time_at(8, 10)),
  )

  expect busiest_in(other) == time_at(8, 10)
}
