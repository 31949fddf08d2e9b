// What a survey has to find, said in terms of the record alone. Only claims use this module. It
// has its own copy of each limit, so that one slip can't change both it and the code.
import ./cycle { Cycle, Lamp, Time, is_median }
import ./detector { Detector, is_stuck }
import ./excerpt { Period }
import ./record { JunctionRecord, Record }
import ./street { Approach, Street }
import ./survey { Sample }

// One approach over one period.
pub spec data Scope { kept: Record, layout: Street, approach: Approach, period: Period }
  where approach.junction < layout.junctions.size, kept.junctions.size == layout.junctions.size

pub spec fn Scope.junction(self) -> JunctionRecord { @kept.junctions[@approach.junction] }

pub spec fn Scope.lamp(self) -> Lamp { @junction().approaches[Int(@approach.direction)].lamp }

pub spec fn Scope.detectors(self) -> [Detector] {
  @junction().approaches[Int(@approach.direction)].detectors.values()
}

pub spec fn Scope.lead_ms(self) -> Int {
  @layout.junctions[@approach.junction].detector_seconds * 1000
}

// The instant is in the period, and the junction has reported as far as that.
pub spec fn Scope.includes(self, at: Int) -> Bool {
  @period.from <= at <= @period.to and @junction().latest is some(now) and at <= now
}

// Counts the readings whose vehicles reach the stop line at this instant.
pub spec fn Scope.vehicles_at(self, at: Int) -> Int {
  @detectors().sum(sensor => readings_at(sensor, at - @lead_ms()))
}

// The same, but only those that have ended, and that come from a detector that isn't stuck.
pub spec fn Scope.sound_vehicles_at(self, at: Int) -> Int {
  now = @junction().latest else return 0
  @detectors().sum(
    sensor => sound_readings_at(sensor, at - @lead_ms(), @period.from - @lead_ms(), @period.to, now)
  )
}

pub spec fn readings_at(sensor: Detector, on: Int) -> Int {
  sensor.readings.count(each => each.on == on)
}

pub spec fn sound_readings_at(sensor: Detector, on: Int, from: Int, to: Int, now: Time) -> Int {
  if is_stuck(sensor.near(from, to), now) { return 0 }
  sensor.readings.count(each => each.on == on and each.off is not none)
}

// The detector isn't stuck, and saw a vehicle come and go that arrives in one of these cycles.
pub spec fn is_heard_in(
  sensor: Detector,
  cycles: [Cycle],
  period: Period,
  lead_ms: Int,
  now: Time,
) -> Bool {
  opaque

  not is_stuck(sensor.near(period.from - lead_ms, period.to), now)
    and any reading in sensor.readings {
      reading.off is not none
        and any each in cycles { each.start <= reading.on + lead_ms < each.end }
    }
}

pub spec fn Scope.hears(self, name: Text, cycles: [Cycle]) -> Bool {
  @junction().latest is some(now)
    and @junction().approaches[Int(@approach.direction)].detectors.get(name) is some(sensor)
    and is_heard_in(sensor, cycles, @period, @lead_ms(), now)
}

pub spec fn Scope.has_stuck(self, name: Text) -> Bool {
  opaque

  @junction().latest is some(now)
    and @junction().approaches[Int(@approach.direction)].detectors.get(name) is some(sensor)
    and is_stuck(sensor.near(@period.from - @lead_ms(), @period.to), now)
}

// Returns the first of the approach's listed detectors that isn't heard in these cycles.
pub spec fn Scope.first_out(self, cycles: [Cycle]) -> Text? {
  opaque

  place = @layout.junctions[@approach.junction]
  listed = if @approach.direction is :onward {
    place.onward_detectors
  } else {
    place.back_detectors
  }

  listed.first_where(name => not @hears(name, cycles))
}

// Returns the junction that the traffic comes from, and the drive from there.
spec fn Scope.source(self) -> (JunctionRecord, Int)? {
  here = @approach.junction
  there = if @approach.direction is :onward { here - 1 } else { here + 1 }
  if there < 0 or there >= @layout.junctions.size { return none }
  (@kept.junctions[there], (@layout.junctions[max(here, there)].travel_seconds else 0) * 1000)
}

// The cycle overlaps priority at the junction before, or a cycle that was interrupted there, or the
// drive that follows either.
pub spec fn Scope.is_disturbed(self, subject: Cycle) -> Bool {
  (source, drive_ms) = @source() else return false
  lamp = source.approaches[Int(@approach.direction)].lamp
  source.had_interruption(lamp, subject.start - drive_ms, subject.end)
}

pub spec fn Scope.is_retimed_after(self, start: Int) -> Bool {
  (any at in @junction().timing_changes { start < at <= @period.to })
    or @source() is some((source, drive_ms))
      and any at in source.timing_changes { start - drive_ms < at <= @period.to }
}

pub spec fn Scope.rules_out(self, subject: Cycle) -> Bool {
  @junction().had_priority(subject.start, subject.end)
    or @is_disturbed(subject)
    or @is_retimed_after(subject.start)
}

// Nothing but its length could keep this cycle from counting.
pub spec fn Scope.admits(self, subject: Cycle) -> Bool {
  @period.from <= subject.start < subject.green_at < subject.amber_at
    and subject.end <= @period.to
    and @junction().has_reached(subject.end + 5_000)
    and not @junction().had_priority(subject.start, subject.end)
    and not @is_disturbed(subject)
    and not @is_retimed_after(subject.start)
}

pub spec fn Scope.candidates(self) -> [Cycle] { @lamp().finished().filter(each => @admits(each)) }

// These are all of the candidates that are within 10% of the median length, and nothing else.
pub spec fn Scope.counts_just(self, cycles: [Cycle]) -> Bool {
  @candidates().is_empty() and cycles.is_empty() or any usual in @candidates() {
    is_median(usual.end - usual.start, @candidates())
      and cycles == @candidates().filter(each => is_close(each, usual))
  }
}

// Three or more of the newest six candidates aren't among these cycles.
pub spec fn Scope.length_varies(self, cycles: [Cycle]) -> Bool {
  opaque

  @candidates()[max(@candidates().size - 6, 0)..].count(each => not cycles.has(each)) >= 3
}

pub spec fn is_close(subject: Cycle, usual: Cycle) -> Bool {
  9 * (usual.end - usual.start)
    <= 10 * (subject.end - subject.start)
    <= 11 * (usual.end - usual.start)
}

// The samples are the cycles that count, with their reported colors. Each has every sound vehicle
// that came in it, once, and no other.
pub spec fn Scope.yields(self, samples: [Sample]) -> Bool {
  opaque

  @counts_just(samples.map(sample => sample.cycle)) and every sample in samples {
    sample.cycle.agrees_with(@lamp().reports.items()) and every at: Time {
      sample.times.count(each => each == at)
        == if sample.cycle.start <= at < sample.cycle.end { @sound_vehicles_at(at) } else { 0 }
    }
  }
}
