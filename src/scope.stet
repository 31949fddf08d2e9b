// What a survey has to find, said in terms of the record alone. Only claims use this module. It
// has its own copy of each limit, so that one slip can't change both it and the code.
import ./cycle { Lamp, Time }
import ./detector { Detector, is_stuck }
import ./record { JunctionRecord, Record }
import ./street { Approach, Street }
import ./survey { Period }

// One approach over one period.
pub spec data Scope { kept: Record, layout: Street, approach: Approach, period: Period }
  where approach.junction < layout.junctions.size, kept.junctions.size == layout.junctions.size

pub spec fn Scope.junction(self) -> JunctionRecord { @kept.junctions[@approach.junction] }

pub spec fn Scope.lamp(self) -> Lamp { @junction().approaches[Int(@approach.direction)].lamp }

spec fn Scope.detectors(self) -> [Detector] {
  @junction().approaches[Int(@approach.direction)].detectors.values()
}

spec fn Scope.lead_ms(self) -> Int {
  @layout.junctions[@approach.junction].detector_seconds * 1000
}

// The instant is in the period, and the junction has reported as far as that.
pub spec fn Scope.includes(self, at: Int) -> Bool {
  @period.from <= at <= @period.to and @junction().latest is some(now) and at <= now
}

// Counts the readings whose vehicles reach the stop line at this instant.
pub spec fn Scope.vehicles_at(self, at: Int) -> Int {
  @detectors().sum(sensor => readings_at(sensor, at - @lead_ms()))
}

// The same, but only those that have ended, and that come from a detector that isn't stuck.
pub spec fn Scope.sound_vehicles_at(self, at: Int) -> Int {
  now = @junction().latest else return 0
  @detectors().sum(
    sensor => sound_readings_at(sensor, at - @lead_ms(), @period.from - @lead_ms(), @period.to, now)
  )
}

pub spec fn readings_at(sensor: Detector, on: Int) -> Int {
  sensor.readings.count(each => each.on == on)
}

pub spec fn sound_readings_at(sensor: Detector, on: Int, from: Int, to: Int, now: Time) -> Int {
  if is_stuck(sensor.near(from, to), now) { return 0 }
  sensor.readings.count(each => each.on == on and each.off is not none)
}
