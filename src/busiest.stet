// Finds the period in which the most vehicles arrived. The period decides the advice, so stuck
// detectors and interrupted cycles have no say in it.
import time
import ./cycle { Lamp, Time }
import ./detector { Detector, fault_is_near, is_stuck }
import ./record { ApproachRecord, JunctionRecord, Record }
import ./street { Street }

// A period ends on a whole five minutes.
const step_ms = 300_000

// One detector, and when its vehicles reached the stop line, in order. Whether it's stuck depends
// on the period, so that's judged later.
type Lane { sensor: read Detector, lead_ms: Size, now: Time, times: List<Int> }
  claim every j in 0..@times.size {
    every i in 0..j { @times[i] <= @times[j] }
  }

// Counts a detector's vehicles that reach the stop line in this period, which leaves out its end.
spec fn arrivals_from(
  sensor: Detector,
  junction: JunctionRecord,
  lamp: Lamp,
  lead_ms: Int,
  from: Int,
  to: Int,
) -> Int {
  opaque

  claim if junction.latest is none { result == 0 }

  now = junction.latest else return 0
  if is_stuck(sensor.near(from - lead_ms, to), now) { return 0 }
  sensor.readings.count(each => {
    each.off is not none
      and from <= each.on + lead_ms < to
      and junction.is_steady_at(lamp, each.on + lead_ms)
  })
}

spec fn arrivals_on(
  approach: ApproachRecord,
  junction: JunctionRecord,
  lead_ms: Int,
  from: Int,
  to: Int,
) -> Int {
  approach.detectors.values()
    .sum(sensor => arrivals_from(sensor, junction, approach.lamp, lead_ms, from, to))
}

spec fn arrivals_at(kept: Record, layout: Street, i: Int, from: Int, to: Int) -> Int {
  junction = kept.junctions.get(i) else return 0
  place = layout.junctions.get(i) else return 0
  junction.approaches.sum(
    approach => arrivals_on(approach, junction, place.detector_seconds * 1000, from, to)
  )
}

spec fn arrivals(kept: Record, layout: Street, from: Int, to: Int) -> Int {
  range_list(0, kept.junctions.size).sum(i => arrivals_at(kept, layout, i, from, to))
}

// The period ends on a whole five minutes, and lies between the first lamp change and the present.
spec fn fits(kept: Record, length_ms: Int, end: Int) -> Bool {
  (end + kept.zone * 60_000).floor_mod(300_000) == 0
    and kept.has_begun(end - length_ms)
    and any junction in kept.junctions { junction.has_reached(end) }
}

// No period that fits has more arrivals than this one, and no later one has as many.
pub spec fn is_busiest(kept: Record, layout: Street, length_ms: Int, end: Int) -> Bool {
  most = arrivals(kept, layout, end - length_ms, end)
  fits(kept, length_ms, end) and most > 0 and every other: Int {
    if fits(kept, length_ms, other) {
      total = arrivals(kept, layout, other - length_ms, other)
      total < most or total == most and other <= end
    }
  }
}

pub spec fn has_no_traffic(kept: Record, layout: Street, length_ms: Int) -> Bool {
  every end: Int {
    if fits(kept, length_ms, end) { arrivals(kept, layout, end - length_ms, end) == 0 }
  }
}

// Returns the end of the busiest period of this length, or none if no period has an arrival.
pub fn find(kept: Record, layout: Street, length_ms: Size) -> Time? {
  require kept.junctions.size == layout.junctions.size

  claim if result is some(end) {
    is_busiest(kept, layout, length_ms, end)
  } else {
    has_no_traffic(kept, layout, length_ms)
  }

  first = try kept.first_change()
  present = try kept.clock()  // Without a clock, every cycle was interrupted.
  lanes = lanes_of(kept, layout)
  var best: Time? = none, most = 0
  var end = round_up(first + length_ms, kept.zone)
  while end <= present {
    invariant (end + kept.zone * 60_000).floor_mod(300_000) == 0 and end >= first + length_ms
    invariant if best is some(at) {
      fits(kept, length_ms, at)
        and at < end
        and most > 0
        and most == tally(lanes, at - length_ms, at)
    } else {
      most == 0
    }

    invariant every other: Int {
      if other < end and fits(kept, length_ms, other) {
        total = tally(lanes, other - length_ms, other)
        total == 0 or total < most or total == most and best is some(at) and other <= at
      }
    }

    from = end - length_ms
    next = next_arrival(lanes, from) else break
    if next >= end {
      // This crosses a gap in one step, however long it is.
      end = round_up(next + 1, kept.zone)
      continue
    }

    total = count(lanes, from, end)
    if total > 0 and total >= most { (best, most) = (end, total) }
    end += step_ms
  }

  best
}

// Returns the first whole five minutes from this time on, as it's shown in this zone.
fn round_up(at: Int, zone: time.Offset) -> Int { at + (-at - zone * 60_000).floor_mod(step_ms) }

spec fn Lane.tally(self, from: Int, to: Int) -> Int {
  opaque

  claim result >= 0

  if is_stuck(@sensor.near(from - @lead_ms, to), @now) { return 0 }
  @times.count(at => from <= at < to)
}

spec fn tally(lanes: [Lane], from: Int, to: Int) -> Int {
  claim result >= 0

  lanes.sum(lane => lane.tally(from, to))
}

fn lanes_of(kept: Record, layout: Street) -> List<Lane> {
  proved require kept.junctions.size == layout.junctions.size

  claim every from: Int {
    every to: Int { tally(result, from, to) == arrivals(kept, layout, from, to) }
  }

  var lanes = List<Lane>()
  for i, junction in kept.junctions {
    invariant every from: Int {
      every to: Int {
        tally(lanes, from, to) == range_list(0, i).sum(j => arrivals_at(kept, layout, j, from, to))
      }
    }

    lead_ms = layout.lead_ms(i)
    [onward, back] = junction.approaches
    lanes.append(approach_lanes(junction, onward, lead_ms))
    lanes.append(approach_lanes(junction, back, lead_ms))
  }

  lanes
}

fn approach_lanes(junction: JunctionRecord, approach: ApproachRecord, lead_ms: Size) -> List<Lane> {
  claim every from: Int {
    every to: Int {
      tally(result, from, to) == arrivals_on(approach, junction, lead_ms, from, to)
    }
  }

  now = junction.latest else return []
  var lanes = List<Lane>()
  for _, sensor in approach.detectors {
    lanes.push(Lane.new(sensor, junction, approach.lamp, lead_ms, now))
  }

  lanes
}

fn Lane.new(
  sensor: Detector,
  junction: JunctionRecord,
  lamp: Lamp,
  lead_ms: Size,
  now: Time,
) -> Lane {
  proved require junction.latest == now

  claim every from: Int {
    every to: Int {
      result.tally(from, to) == arrivals_from(sensor, junction, lamp, lead_ms, from, to)
    }
  }

  times = sensor.readings
    .filter(each => each.off is not none and junction.finds_steady_cycle(lamp, each.on + lead_ms))
    .map(each => each.on + lead_ms)
  Lane { sensor, lead_ms, now, times }
}

// Returns the first arrival from this time on.
fn next_arrival(lanes: [Lane], from: Int) -> Int? {
  claim every start: Int {
    every end: Int {
      if from <= start and end <= (result else end) { tally(lanes, start, end) == 0 }
    }
  }

  lanes.filter_map(lane => lane.times.get(lane.times.partition_point(at => at < from))).min()
}

fn count(lanes: [Lane], from: Int, to: Int) -> Int {
  proved require from <= to

  claim result == tally(lanes, from, to)

  lanes.sum(lane => lane.count(from, to))
}

fn Lane.count(self, from: Int, to: Int) -> Int {
  proved require from <= to

  claim result == @tally(from, to)

  // A detector that fails at any instant of a period adds nothing to it.
  claim if @sensor.fails_during(from, to, @now) { result == 0 } by {
    // The fault shows among the readings that are looked at, even if it's at the period's edge.
    fault_is_near(@sensor, from - @lead_ms, to, @now)
  }

  readings = @sensor.readings_near(from - @lead_ms, to)
  if detector.find_fault(readings, @now) is not none { return 0 }
  @times.partition_point(at => at < to) - @times.partition_point(at => at < from)
}
