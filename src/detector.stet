// A vehicle detector's readings, and whether they can be trusted.
import ./cycle { Time }
import ./history { History }

// A queue can stand on a detector for a whole red, but hardly for longer than this.
const longest_on_ms = 180_000

// Real traffic can't turn a detector on this many times in so short a time.
const chatter_readings = 10
pub const chatter_ms = 5_000

// One vehicle, if the detector is sound. `off` is none while the detector is still on.
pub data Reading { on: Time, off: Time? }

pub table Fault | description: Str {
  stuck_on      | "stuck on"
  chattering    | "chattering"
}

// A reading is pending until the detector turns off, since it may yet turn out to be stuck.
pub type Trust = sound | pending | stuck

// A vehicle at the stop line.
pub data Arrival { at: Time, trust: Trust }

pub spec fn count_at(arrivals: [Arrival], at: Int) -> Int { arrivals.count(each => each.at == at) }

pub spec fn count_sound_at(arrivals: [Arrival], at: Int) -> Int {
  arrivals.count(each => each.at == at and each.trust is :sound)
}

pub type Detector {
  pub readonly readings: List<Reading> = [],
  // The time of its newest report, which may only have repeated its state.
  latest: Time? = none,
  // The switches that it has accepted, each with whether it said on.
  pub readonly reports: History<(Time, Bool)> = History.new(),
}
  // Each time that it turned on is a reading, which lasts until it next turned off.
  claim @readings.size == turns(@reports.items(), true).size
  claim every i, reading in @readings {
    reading.on == turns(@reports.items(), true)[i]
      and reading.off == turns(@reports.items(), false).get(i)
  }

  claim @readings.size == turns(@reports.items(), false).size + Int(is_left_on(@reports.items()))
  claim is_left_on(@reports.items()) == (@readings.last() is some(last) and last.off is none)
  claim every reading in @readings { reading.on <= (reading.off else reading.on) }
  claim every j in 0..@readings.size {
    every i in 0..j { @readings[i].off is some(off) and off <= @readings[j].on }
  }

  claim @latest == @reports.items().last()?.0
  claim every report in @reports.items() { @latest is some(at) and report.0 <= at }
  claim if @readings.last() is some(last) { @latest is some(at) and (last.off else last.on) <= at }

  // Whatever order the reports came in, it was in a reading whenever it said that it was on.
  claim every report in @reports.items() {
    if report.1 {
      any reading in @readings { reading.on <= report.0 <= (reading.off else report.0) }
    }
  }

spec fn is_left_on(reports: [(Time, Bool)]) -> Bool { reports.last() is some(last) and last.1 }

// Returns the times of the reports that turned a detector on, or of those that turned it off.
spec fn turns(reports: [(Time, Bool)], is_on: Bool) -> [Time] {
  last = reports.last() else return []
  before = reports[..reports.size - 1]
  turns(before, is_on) + if last.1 == is_on and is_left_on(before) != is_on { [last.0] } else { [] }
}

pub fn Detector.new() -> Detector { Detector {} }

// Returns false, and does nothing, if the detector has reported since that time. A report of the
// state that it's already in isn't another vehicle.
pub fn Detector.switch(edit self, at: Time, is_on: Bool) -> Bool {
  claim result == not ((old @reports).items().last() is some(last) and at < last.0)
  claim if result {
    @reports.items() == (old @reports).items() + [(at, is_on)]
  } else {
    identical(self, old self)
  }

  if at < (@latest else at) { return false }

  @latest = at
  @reports.add((at, is_on))
  if edit @readings.last() is some(last) and last.off is none {
    if not is_on { last.off = at }
  } else if is_on {
    @readings.push(Reading { on: at, off: none })
  }

  true
}

// The readings that touch this period, or come within five seconds of it.
pub spec fn Detector.near(self, from: Int, to: Int) -> [Reading] {
  @readings.filter(
    each => each.on <= to + 5_000 and not (each.off is some(off) and off < from - 5_000)
  )
}

// At some instant of the period, the detector was in a reading of over three minutes, or in a burst
// of ten within five seconds. This looks at all of its readings.
pub spec fn Detector.fails_during(self, from: Int, to: Int, now: Time) -> Bool {
  (any each in @readings {
    (each.off else now) - each.on > 180_000 and each.on <= to and (each.off else now) >= from
  })
    or any i in 9..@readings.size {
      @readings[i].on - @readings[i - 9].on <= 5_000
        and @readings[i - 9].on <= to
        and @readings[i].on >= from
    }
}

// No fault is missed for being at the period's edge.
pub proof fn fault_is_near(sensor: Detector, from: Int, to: Int, now: Time) {
  claim if sensor.fails_during(from, to, now) { is_stuck(sensor.near(from, to), now) }

  end = sensor.readings.partition_point(each => each.on <= to + 5_000)
  first =
    sensor.readings[..end].partition_point(each => each.off is some(off) and off < from - 5_000)
  prove sensor.near(from, to) == sensor.readings[first..end]
}

// Returns the readings that touch this period, and enough on each side to recognize chatter that
// crosses its edge.
pub fn Detector.readings_near(self, from: Int, to: Int) -> [Reading] {
  claim result == @near(from, to)

  end = @readings.partition_point(reading => reading.on <= to + chatter_ms)
  first = @readings[..end].partition_point(reading => {
    reading.off is some(off) and off < from - chatter_ms
  })

  @readings[first..end]
}

// The detector stayed on for over three minutes, or turned on ten times within five seconds.
pub spec fn is_stuck(readings: [Reading], now: Time) -> Bool {
  (any reading in readings { (reading.off else now) - reading.on > 180_000 })
    or any i in 9..readings.size { readings[i].on - readings[i - 9].on <= 5_000 }
}

pub fn find_fault(readings: [Reading], now: Time) -> Fault? {
  claim (result is not none) == is_stuck(readings, now)

  if readings.any(reading => (reading.off else now) - reading.on > longest_on_ms) {
    return :stuck_on
  }

  for last in chatter_readings - 1..readings.size {
    if readings[last].on - readings[last + 1 - chatter_readings].on <= chatter_ms {
      return :chattering
    }
  }

  none
}

// Returns an arrival for each reading, `lead_ms` after the detector turned on. A fault spoils all
// of the readings, since a failing detector often seems to recover between its spells.
pub fn to_arrivals(readings: [Reading], fault: Fault?, lead_ms: Size) -> List<Arrival> {
  claim result.size == readings.size
  claim every i, arrival in result {
    arrival.at == readings[i].on + lead_ms
      and (arrival.trust is :sound) == (fault is none and readings[i].off is not none)
  }

  claim every at: Time {
    count_at(result, at) == readings.count(each => each.on == at - lead_ms)
      and count_sound_at(result, at)
        == if fault is not none {
          0
        } else {
          readings.count(each => each.on == at - lead_ms and each.off is not none)
        }
  }

  readings.map(reading => Arrival {
    at: reading.on + lead_ms,
    trust: if fault is not none { :stuck } else if reading.off is none { :pending } else { :sound },
  })
}
