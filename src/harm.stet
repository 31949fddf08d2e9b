// What must never reach the advice. These say less than scope.stet does, but don't use its terms,
// so they'd catch a mistake there. Only claims use this module.
import ./advice { Leg }
import ./cycle { Time }
import ./detector { Detector, fault_is_near, is_stuck }
import ./entry { Entry }
import ./excerpt { Period }
import ./record { Record, priority_is_noticed }
import ./scope { Scope, is_heard_in, sound_readings_at }
import ./street { Approach, Street }
import ./survey { Sample }

pub spec fn is_harmless(leg: Leg, kept: Record, layout: Street, period: Period) -> Bool {
  opaque

  junction = kept.junctions.get(leg.approach.junction) else return false
  every sample in leg.samples {
    is_clear_of_priority(junction.entries.items(), sample.cycle.start, sample.cycle.end)
      and every at in sample.times { has_sound_source(kept, layout, leg.approach, period, at) }
  }
}

// No priority line falls in the cycle, or at its end, which priority may have forced. Each earlier
// on has an off before the cycle starts, and each later off has an on after the cycle ends.
pub spec fn is_clear_of_priority(entries: [Entry], start: Int, end: Int) -> Bool {
  every line in entries {
    if line.event is :priority(is_on) {
      if line.at < start {
        not is_on
          or any off in entries { off.event is :priority(false) and line.at <= off.at < start }
      } else {
        any on in entries { on.event is :priority(true) and end < on.at <= line.at }
      }
    }
  }
}

// A detector that had no fault during the period saw this vehicle come, and saw it go.
spec fn has_sound_source(
  kept: Record,
  layout: Street,
  approach: Approach,
  period: Period,
  at: Time,
) -> Bool {
  junction = kept.junctions.get(approach.junction) else return false
  place = layout.junctions.get(approach.junction) else return false
  now = junction.latest else return false
  any sensor in junction.approaches[Int(approach.direction)].detectors.values() {
    not sensor.fails_during(period.from, period.to, now) and any each in sensor.readings {
      each.on + place.detector_seconds * 1000 == at and each.off is not none
    }
  }
}

// Each detector that's listed for the leg had no fault during the period, and saw a vehicle come
// and go in one of the leg's cycles.
pub spec fn has_every_lane(leg: Leg, kept: Record, layout: Street, period: Period) -> Bool {
  opaque

  junction = kept.junctions.get(leg.approach.junction) else return false
  place = layout.junctions.get(leg.approach.junction) else return false
  now = junction.latest else return false
  listed = if leg.approach.direction is :onward {
    place.onward_detectors
  } else {
    place.back_detectors
  }

  every name in listed {
    junction.approaches[Int(leg.approach.direction)].detectors.get(name) is some(sensor)
      and contributes(sensor, leg.samples, period, place.detector_seconds * 1000, now)
  }
}

spec fn contributes(
  sensor: Detector,
  samples: [Sample],
  period: Period,
  lead_ms: Int,
  now: Time,
) -> Bool {
  opaque

  not sensor.fails_during(period.from, period.to, now) and any each in sensor.readings {
    each.off is not none
      and any sample in samples { sample.cycle.start <= each.on + lead_ms < sample.cycle.end }
  }
}

pub proof fn does_no_harm(subject: Scope, leg: Leg) {
  require subject.approach == leg.approach, subject.yields(leg.samples)

  claim is_harmless(leg, subject.kept, subject.layout, subject.period)

  prove every sample in leg.samples {
    is_clear_of_priority(subject.junction().entries.items(), sample.cycle.start, sample.cycle.end)
      and every at in sample.times {
        has_sound_source(subject.kept, subject.layout, subject.approach, subject.period, at)
      }
  } by {
    sample_does_no_harm(subject, leg.samples, sample)
  }
}

proof fn sample_does_no_harm(subject: Scope, samples: [Sample], sample: Sample) {
  require subject.yields(samples), samples.has(sample)

  claim is_clear_of_priority(
    subject.junction().entries.items(),
    sample.cycle.start,
    sample.cycle.end,
  )
  claim every at in sample.times {
    has_sound_source(subject.kept, subject.layout, subject.approach, subject.period, at)
  }

  prove subject.admits(sample.cycle)
  prove is_clear_of_priority(
    subject.junction().entries.items(),
    sample.cycle.start,
    sample.cycle.end,
  ) by {
    priority_is_noticed(subject.junction(), sample.cycle.start, sample.cycle.end)
  }

  prove every at in sample.times {
    has_sound_source(subject.kept, subject.layout, subject.approach, subject.period, at)
  } by {
    prove sample.times.count(each => each == at) > 0
    prove subject.sound_vehicles_at(at) > 0
    if subject.junction().latest is some(now) {
      from = subject.period.from - subject.lead_ms()
      prove any sensor in subject.detectors() {
        sound_readings_at(sensor, at - subject.lead_ms(), from, subject.period.to, now) > 0
      }

      prove every sensor in subject.detectors() {
        if sensor.fails_during(subject.period.from, subject.period.to, now) {
          is_stuck(sensor.near(from, subject.period.to), now)
        }
      } by {
        fault_is_near(sensor, from, subject.period.to, now)
      }
    }
  }
}

pub proof fn lacks_no_lane(subject: Scope, leg: Leg) {
  require subject.approach == leg.approach, leg.is_seen(), subject.yields(leg.samples)
  require subject.first_out(leg.samples.map(sample => sample.cycle)) is none

  claim has_every_lane(leg, subject.kept, subject.layout, subject.period)

  prove subject.admits(leg.samples[0].cycle)

  if subject.junction().latest is some(now) {
    cycles = leg.samples.map(sample => sample.cycle)
    prove every name: Text {
      if subject.junction().approaches[Int(leg.approach.direction)].detectors.get(name)
            is some(sensor)
          and is_heard_in(sensor, cycles, subject.period, subject.lead_ms(), now) {
        contributes(sensor, leg.samples, subject.period, subject.lead_ms(), now)
      }
    } by {
      if subject.junction().approaches[Int(leg.approach.direction)].detectors.get(name)
          is some(found) {
        heard_contributes(found, leg.samples, subject.period, subject.lead_ms(), now)
      }
    }
  }
}

proof fn heard_contributes(
  sensor: Detector,
  samples: [Sample],
  period: Period,
  lead_ms: Int,
  now: Time,
) {
  require lead_ms >= 0

  claim if is_heard_in(sensor, samples.map(sample => sample.cycle), period, lead_ms, now) {
    contributes(sensor, samples, period, lead_ms, now)
  }

  fault_is_near(sensor, period.from - lead_ms, period.to, now)
}
