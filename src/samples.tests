// The streets and logs that the tests of several modules share, and the pieces that they're made
// of. Times are in seconds, unless a name says otherwise.
import ./entry { Entry, Event }
import ./excerpt { Excerpt, Period }
import ./record { Record }
import ./report { Report }
import ./street { Approach, DetectorNames, Direction, Junction, Street }
import ./survey { Survey }

// Returns this time of day on 2027-01-08.
pub fn time_at(hour: Int, minute: Int, second: Int = 0) -> Int {
  1_799_366_400 + hour * 3600 + minute * 60 + second
}

pub fn at_second(second: Int, junction: Size, event: Event) -> Entry {
  Entry { at: second * 1000, junction, event }
}

// One reading, which begins at `at_ms` and lasts for `ms`.
pub fn held_on(approach: Approach, lane: Str, at_ms: Int, ms: Int) -> List<Entry> {
  Approach { junction, direction } = approach
  [
    Entry { at: at_ms, junction, event: :detector(direction, lane, true) },
    Entry { at: at_ms + ms, junction, event: :detector(direction, lane, false) },
  ]
}

// A vehicle that crosses a detector at this second.
pub fn vehicle(second: Int, junction: Size, direction: Direction, lane: Str = "1") -> List<Entry> {
  held_on(Approach { junction, direction }, lane, second * 1000, 300)
}

// Ten readings, of which the last begins `ms` after the first.
pub fn chatter(approach: Approach, lane: Str, at_ms: Int, ms: Int) -> List<Entry> {
  List.filled_by(10, i => held_on(approach, lane, at_ms + ms * i / 9, 100)).join([])
}

// Priority that comes on at one second, and goes off at another.
pub fn priority_at(junction: Size, from: Int, to: Int) -> List<Entry> {
  [at_second(from, junction, :priority(true)), at_second(to, junction, :priority(false))]
}

// Returns the entries, this many milliseconds later.
pub fn delayed(entries: [Entry], ms: Int) -> List<Entry> {
  entries.map(line => Entry { ..line, at: line.at + ms })
}

// Returns the entries that come after one time, up to and including another.
pub fn between(entries: [Entry], from: Int, to: Int) -> List<Entry> {
  entries.filter(line => from * 1000 < line.at <= to * 1000)
}

// A cycle that turns red at 0, with vehicles at these seconds.
pub fn one_cycle(approach: Approach, cars: [Int], green: Int = 30, amber: Int = 57) -> List<Entry> {
  Approach { junction, direction } = approach
  lamps = [
    at_second(0, junction, :lamp(direction, :red)),
    at_second(green, junction, :lamp(direction, :green)),
    at_second(amber, junction, :lamp(direction, :amber)),
  ]

  lamps + cars.flat_map(second => vehicle(second, junction, direction))
}

// Runs a cycle over and over from one time, up to and including another.
pub fn repeated(cycle: [Entry], from: Int, to: Int, length_ms: Int = 60_000) -> List<Entry> {
  var entries = List<Entry>()
  for start in from * 1000..=to * 1000 by length_ms { entries += delayed(cycle, start) }
  entries.filter(line => line.at <= to * 1000)
}

// Joins the lines of every approach, at so many junctions.
pub fn everywhere(junctions: Size, lines: fn(Approach) -> List<Entry>) -> List<Entry> {
  var entries = List<Entry>()
  for junction in 0..junctions {
    for direction in Direction.all { entries += lines(Approach { junction, direction }) }
  }

  entries
}

// More vehicles on one approach, at these seconds of each minute for half an hour.
pub fn rush(
  from: Int,
  junction: Size = 1,
  direction: Direction = :onward,
  seconds: [Int] = [20, 21, 22, 23, 24],
) -> List<Entry> {
  repeated(seconds.flat_map(second => vehicle(second, junction, direction)), from, from + 1800)
}

pub const church_east = Approach { junction: 1, direction: :onward }

// The high street has uneven drives, and a junction whose detectors are set back. Its logs start at
// second 0, so that a test can name their cycles by small numbers.
pub const street_json = `{"name": "High Street", "onward": "East", "back": "West", "junctions": [`
  + `{"name": "Mill"}, {"name": "Church", "travel_seconds": 30},`
  + `{"name": "Park", "travel_seconds": 20, "detector_seconds": 4}]}`

pub fn high_street() -> Street { Street.from_json(street_json) }

// Ten cycles at each of the high street's lamps. The eleventh has reached its green.
pub fn steady_lamps() -> List<Entry> {
  everywhere(3, approach => repeated(one_cycle(approach, []), 0, 630))
}

// Steady lamps, and two vehicles in each finished cycle on every approach. They all meet green,
// except those at Church East, which are up to 6 s early.
pub fn early_at_church() -> List<Entry> {
  cycle = everywhere(3, approach => {
    one_cycle(approach, if approach == church_east { [24, 26] } else { [40, 42] })
  })

  repeated(cycle, 0, 599) + between(steady_lamps(), 599, 630)
}

// Junctions with these names, 20 s apart.
pub fn street_of(names: [Text]) -> Street {
  var junctions = names.map(name => Junction { name, travel_seconds: 20 })
  junctions[0].travel_seconds = none
  Street { ..high_street(), junctions }
}

// Mill and Church alone. The list is for Church East.
pub fn short_street(take listed: DetectorNames = []) -> Street {
  var layout = street_of(["Mill", "Church"])
  layout.junctions[1].onward_detectors = listed
  layout
}

// The short street's base log, in which every approach has a vehicle at :43 of each minute.
pub fn base_traffic(
  from: Int = time_at(7, 0),
  to: Int = time_at(9, 0),
  junctions: Size = 2,
) -> List<Entry> {
  repeated(everywhere(junctions, approach => one_cycle(approach, [43])), from, to)
}

// The rush log, which is the base log with a rush at Church East from 07:40 to 08:10.
pub fn with_rush() -> List<Entry> { base_traffic() + rush(time_at(7, 40)) }

// The base log up to the reds at 08:00, with a rush throughout.
pub fn busy_hour() -> List<Entry> {
  base_traffic(to: time_at(8, 0)) + rush(time_at(7, 0)) + rush(time_at(7, 30))
}

// The short street from 08:00 to 08:30. Going East, three vehicles a cycle are late in Church's
// green, and going West, five are up to 10 s early for it.
pub fn half_hour(church_cycle_ms: Int = 60_000) -> List<Entry> {
  everywhere(2, approach => {
    cars: List<Int> = match (approach.junction, approach.direction) {
      (0, _) => [45]
      (_, :onward) => [54, 55, 56]
      (_, :back) => [20, 21, 22, 23, 24]
    }

    length_ms = if approach.junction == 0 { 60_000 } else { church_cycle_ms }
    repeated(one_cycle(approach, cars), time_at(8, 0), time_at(8, 30), length_ms)
  })
}

// The street that plans are tested on.
pub fn even_street() -> Street { street_of(["Mill", "Church", "Park"]) }

// The seconds of each minute at which vehicles come. The other approaches have one at :43.
pub data Traffic {
  church_east: List<Int> = [20, 21, 22, 23, 24],
  park_east: List<Int> = [30, 31, 32],
  mill_west: List<Int> = [43],
}

// The even street from 08:00 to 08:30.
pub fn even_half_hour(traffic: Traffic = Traffic {}) -> List<Entry> {
  cycle = everywhere(3, approach => {
    cars: List<Int> = match (approach.junction, approach.direction) {
      (1, :onward) => traffic.church_east
      (2, :onward) => traffic.park_east
      (0, :back) => traffic.mill_west
      else => [43]
    }

    one_cycle(approach, cars)
  })

  repeated(cycle, time_at(8, 0), time_at(8, 30))
}

pub fn even_report(traffic: Traffic = Traffic {}) -> Report {
  period = Period { from: time_at(8, 0) * 1000, to: time_at(8, 30) * 1000 }
  Report.new(record_of(even_half_hour(traffic), even_street()), even_street(), period)
}

pub fn record_of(entries: [Entry], layout: Street = high_street()) -> Record {
  var kept = Record.new(layout)
  for each in entries.sorted_by(each => each.at) { kept.add(each) }
  kept
}

// Surveys one approach. By default, that's over all of the high street's log.
pub fn survey_of(
  entries: [Entry],
  junction: Size = 1,
  direction: Direction = :onward,
  period: Period = Period { from: 0, to: 700_000 },
  layout: Street = high_street(),
) -> Survey {
  kept = record_of(entries, layout)
  survey.of_approach(Excerpt { kept, layout, approach: Approach { junction, direction }, period })
}

// Writes entries out as a log, in order of time.
pub fn log_of(entries: [Entry], layout: Street = high_street()) -> Text {
  entries.sorted_by(each => each.at).map(line => line_of(line, layout)).join("")
}

pub fn line_of(line: Entry, layout: Street) -> Text {
  event = match line.event {
    :lamp(direction, color) => "{color.name},{layout.direction_name(direction)}"
    :detector(direction, name, true) => "on,{layout.direction_name(direction)},{name}"
    :detector(direction, name, false) => "off,{layout.direction_name(direction)},{name}"
    :priority(true) => "priority-on"
    :priority(false) => "priority-off"
    :timing_change => "timing-change"
  }

  "{Moment.from_ms(line.at)},{layout.junctions[line.junction].name},{event}\n"
}
