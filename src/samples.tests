// Inputs that the tests of several modules share.
import ./cycle { Color }
import ./entry { Entry, Event }
import ./excerpt { Period }
import ./record { Record }
import ./report { Report }
import ./street { DetectorNames, Direction, Junction, Street }

pub const street_json = `{"name": "High Street", "onward": "East", "back": "West", "junctions": [`
  + `{"name": "Mill"}, {"name": "Church", "travel_seconds": 30},`
  + `{"name": "Park", "travel_seconds": 20, "detector_seconds": 4}]}`

pub fn high_street() -> Street { Street.from_json(street_json) }

// Ten cycles of 60 s at every junction: red for 30 s, green for 27 s and amber for 3 s. The
// eleventh has reached its green.
pub fn steady_lamps() -> List<Entry> {
  var entries = List<Entry>()
  for junction in 0..3 {
    for direction in Direction.all {
      for start in 0..=600 by 60 {
        for (second, color) in [(0, Color.red), (30, Color.green), (57, Color.amber)] {
          if start + second <= 630 {
            entries.push(at_second(start + second, junction, :lamp(direction, color)))
          }
        }
      }
    }
  }

  entries
}

pub fn at_second(second: Int, junction: Size, event: Event) -> Entry {
  Entry { at: second * 1000, junction, event }
}

// A vehicle that crosses a detector at this second.
pub fn vehicle(second: Int, junction: Size, direction: Direction, lane: Str = "1") -> List<Entry> {
  [
    Entry { at: second * 1000, junction, event: :detector(direction, lane, true) },
    Entry { at: second * 1000 + 300, junction, event: :detector(direction, lane, false) },
  ]
}

pub fn record_of(entries: [Entry]) -> Record {
  var kept = Record.new(high_street())
  for each in entries.sorted_by(each => each.at) { kept.add(each) }
  kept
}

// Steady lamps, and two vehicles in each cycle on every approach. They all meet green, except those
// that go onward at Church, which are up to 6 s early.
pub fn early_at_church() -> List<Entry> {
  var entries = steady_lamps()
  for start in 0..600 by 60 {
    for junction in 0..3 {
      for direction in Direction.all {
        first = if junction == 1 and direction is :onward { 24 } else { 40 }
        entries += vehicle(start + first, junction, direction)
        entries += vehicle(start + first + 2, junction, direction)
      }
    }
  }

  entries
}

// Mill and Church alone. The list is for Church East.
pub fn short_street(take listed: DetectorNames = []) -> Street {
  church = Junction { name: "Church", travel_seconds: 20, onward_detectors: listed }
  Street { ..high_street(), junctions: [Junction { name: "Mill" }, church] }
}

// Returns the entries, this many milliseconds later.
pub fn delayed(entries: [Entry], ms: Int) -> List<Entry> {
  entries.map(line => Entry { ..line, at: line.at + ms })
}

pub const eight_o_clock = 8 * 3600

// The short street from 08:00 to 08:30. Going East, three vehicles a cycle are late in Church's
// green, and going West, five are up to 10 s early for it.
pub fn half_hour(church_cycle_ms: Int = 60_000) -> List<Entry> {
  var entries = List<Entry>()
  for junction, length_ms in [60_000, church_cycle_ms] {
    for direction in Direction.all {
      var one_cycle = List<Entry>()
      for (second, color) in [(0, Color.red), (30, Color.green), (57, Color.amber)] {
        one_cycle.push(at_second(second, junction, :lamp(direction, color)))
      }

      (first, last) = if junction == 0 {
        (45, 45)
      } else if direction is :onward {
        (54, 56)
      } else {
        (20, 24)
      }

      for second in first..=last { one_cycle += vehicle(second, junction, direction) }
      for start in 0..=1_800_000 by length_ms { entries += delayed(one_cycle, start) }
    }
  }

  delayed(entries.filter(line => line.at <= 1_800_000), eight_o_clock * 1000)
}

// Mill, Church and Park, 20 s apart.
pub fn even_street() -> Street {
  others = ["Church", "Park"].map(name => Junction { name, travel_seconds: 20 })
  Street { ..high_street(), junctions: [Junction { name: "Mill" }] + others }
}

// The seconds of each minute at which vehicles come. The other approaches have one at :43.
pub data Traffic {
  church_east: List<Int> = [20, 21, 22, 23, 24],
  park_east: List<Int> = [30, 31, 32],
  mill_west: List<Int> = [43],
}

// The even street from 08:00 to 08:30. Each minute, every lamp turns red at :00, green at :30 and
// amber at :57.
pub fn even_half_hour(traffic: Traffic = Traffic {}) -> List<Entry> {
  var one_cycle = List<Entry>()
  for junction in 0..3 {
    for direction in Direction.all {
      for (second, color) in [(0, Color.red), (30, Color.green), (57, Color.amber)] {
        one_cycle.push(at_second(second, junction, :lamp(direction, color)))
      }

      seconds: List<Int> = match (junction, direction) {
        (1, :onward) => traffic.church_east
        (2, :onward) => traffic.park_east
        (0, :back) => traffic.mill_west
        else => [43]
      }

      for second in seconds { one_cycle += vehicle(second, junction, direction) }
    }
  }

  entries = List.filled_by(31, minute => delayed(one_cycle, minute * 60_000)).join([])
  delayed(entries.filter(line => line.at <= 1_800_000), eight_o_clock * 1000)
}

pub fn even_report(traffic: Traffic = Traffic {}) -> Report {
  from = eight_o_clock * 1000
  Report.new(record_of(even_half_hour(traffic)), even_street(), Period {
    from,
    to: from + 1_800_000,
  })
}

// Returns this time of day on 2027-01-08, in seconds.
pub fn time_at(hour: Int, minute: Int, second: Int = 0) -> Int {
  1_799_366_400 + hour * 3600 + minute * 60 + second
}

// The short street, from one whole minute to the reds of another. Each minute, every lamp turns red
// at :00, green at :30 and amber at :57, and every approach has a vehicle at :43.
pub fn even_traffic(from: Int = time_at(7, 0), to: Int = time_at(9, 0)) -> List<Entry> {
  var entries = List<Entry>()
  for start in from..=to by 60 {
    for junction in 0..2 {
      for direction in Direction.all {
        entries += vehicle(start + 43, junction, direction)
        for (second, color) in [(0, Color.red), (30, Color.green), (57, Color.amber)] {
          entries.push(at_second(start + second, junction, :lamp(direction, color)))
        }
      }
    }
  }

  entries.filter(line => line.at <= to * 1000)
}

// More vehicles on one approach, at these seconds of each minute for half an hour.
pub fn rush(
  from: Int,
  junction: Size = 1,
  direction: Direction = :onward,
  seconds: [Int] = [20, 21, 22, 23, 24],
) -> List<Entry> {
  var entries = List<Entry>()
  for minute in 0..30 {
    for second in seconds {
      entries += vehicle(from + minute * 60 + second, junction, direction)
    }
  }

  entries
}

// From 07:00 to 09:00, with a rush from 07:40 to 08:10.
pub fn with_rush() -> List<Entry> { even_traffic() + rush(time_at(7, 40)) }

// From 07:00 to the reds at 08:00, with a rush throughout.
pub fn busy_hour() -> List<Entry> {
  even_traffic(to: time_at(8, 0)) + rush(time_at(7, 0)) + rush(time_at(7, 30))
}

// Writes entries out as a log.
pub fn log_of(entries: [Entry]) -> Text {
  layout = high_street()
  entries.sorted_by(each => each.at).map(line => line_of(line, layout)).join("")
}

pub fn line_of(line: Entry, layout: Street) -> Text {
  event = match line.event {
    :lamp(direction, color) => "{color.name},{layout.direction_name(direction)}"
    :detector(direction, name, true) => "on,{layout.direction_name(direction)},{name}"
    :detector(direction, name, false) => "off,{layout.direction_name(direction)},{name}"
    :priority(true) => "priority-on"
    :priority(false) => "priority-off"
    :timing_change => "timing-change"
  }

  "{Moment.from_ms(line.at)},{layout.junctions[line.junction].name},{event}\n"
}
