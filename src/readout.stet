// Judges each of an approach's detectors over a period, once, and says what follows from that.
import ./cycle { Cycle, Time }
import ./detector { Arrival, Detector, Fault, Reading, count_at, count_sound_at, is_stuck }
import ./excerpt { Excerpt }
import ./scope { Scope, is_heard_in, readings_at, sound_readings_at }

// One detector's readings in and near the period, and the fault that they show.
data Readout { name: read Text, readings: [Reading], fault: Fault? }

// It has a readout for each of the approach's detectors.
pub type Readouts { pub readonly excerpt: Excerpt, all: List<Readout> }
  claim are_readouts_of(@all, @excerpt.scope())

pub fn Readouts.new(excerpt: Excerpt) -> Readouts {
  claim identical(result.excerpt.scope(), excerpt.scope())

  now = excerpt.junction().latest else return Readouts { excerpt, all: [] }
  var all = List<Readout>()
  for name, sensor in excerpt.detectors() {
    readings = sensor.readings_near(excerpt.period.from - excerpt.lead_ms(), excerpt.period.to)
    all.push(Readout { name, readings, fault: detector.find_fault(readings, now) })
  }

  Readouts { excerpt, all }
}

// Returns the detectors that are stuck in the period.
pub fn Readouts.faults(self) -> List<(Text, Fault)> {
  claim every name: Text {
    result.any(fault => fault.0 == name) == @excerpt.scope().has_stuck(name)
  }

  var faults = List<(Text, Fault)>()
  for i, each in @all {
    invariant every name: Text {
      faults.any(fault => fault.0 == name)
        == @all[..i].any(done => done.name == name and done.fault is not none)
    }

    if each.fault is some(kind) { faults.push((each.name, kind)) }
  }

  faults
}

// Returns the detectors that have a sound reading in these cycles.
pub fn Readouts.heard_in(self, cycles: [Cycle]) -> List<Text> {
  proved require every each in cycles {
    @excerpt.period.from <= each.start and each.end <= @excerpt.period.to
  }

  claim every name: Text { result.has(name) == @excerpt.scope().hears(name, cycles) }

  var heard = List<Text>()
  for i, each in @all {
    invariant every name: Text {
      heard.has(name)
        == @all[..i].any(done => done.name == name and done.is_heard(cycles, @excerpt.lead_ms()))
    }

    if each.is_heard(cycles, @excerpt.lead_ms()) { heard.push(each.name) }
  }

  heard
}

fn Readout.is_heard(self, cycles: [Cycle], lead_ms: Size) -> Bool {
  claim result
    == (@fault is none and any reading in @readings {
      reading.off is not none
        and any each in cycles { each.start <= reading.on + lead_ms < each.end }
    })

  @fault is none and @readings.any(reading => {
    reading.off is not none and cycles.any(each => each.start <= reading.on + lead_ms < each.end)
  })
}

// Returns the period's arrivals in order of time, as far as the junction has reported.
pub fn Readouts.arrivals(self) -> List<Arrival> {
  claim is_in_order(result)
  claim every at: Time {
    subject = @excerpt.scope()
    count_at(result, at) == (if subject.includes(at) { subject.vehicles_at(at) } else { 0 })
      and count_sound_at(result, at)
        == if subject.includes(at) { subject.sound_vehicles_at(at) } else { 0 }
  }

  known = @excerpt.reported_period() else return []
  var arrivals = List<Arrival>()
  spec subject = @excerpt.scope()
  for i, each in @all {
    invariant every at: Time {
      if subject.includes(at) { are_from(arrivals, subject.detectors()[..i], subject, at) }
    }

    proof has_every_reading(each, subject.detectors()[i], subject)
    arrivals.append(detector.to_arrivals(each.readings, each.fault, @excerpt.lead_ms()))
  }

  arrivals.retain(arrival => known.from <= arrival.at <= known.to)
  arrivals.sort_by(arrival => arrival.at)
  arrivals
}

pub spec fn is_in_order(arrivals: [Arrival]) -> Bool {
  every j in 0..arrivals.size {
    every i in 0..j { arrivals[i].at <= arrivals[j].at }
  }
}

spec fn Readout.is_of(self, sensor: Detector, subject: Scope) -> Bool {
  now = subject.junction().latest else return false
  @readings == sensor.near(subject.period.from - subject.lead_ms(), subject.period.to)
    and (@fault is not none) == is_stuck(@readings, now)
}

spec fn are_readouts_of(all: [Readout], subject: Scope) -> Bool {
  if subject.junction().latest is none { return all.is_empty() }
  sensors = subject.junction().approaches[Int(subject.approach.direction)].detectors.entry_list()
  all.size == sensors.size and every i, each in all {
    each.name == sensors[i].key and each.is_of(sensors[i].value, subject)
  }
}

// At this instant, the arrivals are just the vehicles that these detectors saw.
spec fn are_from(arrivals: [Arrival], sensors: [Detector], subject: Scope, at: Int) -> Bool {
  now = subject.junction().latest else return false
  (on, from) = (at - subject.lead_ms(), subject.period.from - subject.lead_ms())
  count_at(arrivals, at) == sensors.sum(sensor => readings_at(sensor, on))
    and count_sound_at(arrivals, at)
      == sensors.sum(sensor => sound_readings_at(sensor, on, from, subject.period.to, now))
}

// A readout has each of its detector's readings whose vehicle arrives in the period.
proof fn has_every_reading(found: Readout, sensor: Detector, subject: Scope) {
  require found.is_of(sensor, subject)

  claim every at: Time {
    on = at - subject.lead_ms()
    if subject.includes(at) {
      found.readings.count(each => each.on == on) == readings_at(sensor, on)
        and found.readings.count(each => each.on == on and each.off is not none)
          == sensor.readings.count(each => each.on == on and each.off is not none)
    }
  }
}
