// Finds the period in which the most vehicles arrived. The period decides the advice, so stuck
// detectors and interrupted cycles have no say in it.
import time
import ./cycle { Lamp, Time }
import ./detector { Detector }
import ./record { JunctionRecord, Record }
import ./street { Street }

// A period ends on a whole five minutes.
const step_ms = 300_000

// One detector, and when its vehicles reached the stop line, in order. Whether it's stuck depends
// on the period, so that's judged later.
data Lane { sensor: read Detector, lead_ms: Size, now: Time, times: List<Int> }

// Returns the end of the busiest period of this length, or none if no period has an arrival.
pub fn find(kept: Record, layout: Street, length_ms: Size) -> Time? {
  require kept.junctions.size == layout.junctions.size

  first = try kept.first_change()
  present = try kept.clock()  // Without a clock, every cycle was interrupted.
  lanes = lanes_of(kept, layout)
  var best: Time? = none, most = 0
  var end = round_up(first + length_ms, kept.zone)
  while end <= present {
    from = end - length_ms
    next = lanes.filter_map(lane => lane.first_from(from)).min() else break
    if next >= end {
      // This crosses a gap in one step, however long it is.
      end = round_up(next + 1, kept.zone)
      continue
    }

    total = lanes.sum(lane => lane.count(from, end))
    if total > 0 and total >= most { (best, most) = (end, total) }
    end += step_ms
  }

  best
}

// Returns the first whole five minutes from this time on, as it's shown in this zone.
fn round_up(at: Int, zone: time.Offset) -> Int { at + (-at - zone * 60_000).floor_mod(step_ms) }

fn lanes_of(kept: Record, layout: Street) -> List<Lane> {
  var lanes = List<Lane>()
  for i, junction in kept.junctions {
    now = junction.latest else continue
    lead_ms = layout.junctions[i].detector_seconds * 1000
    for approach in junction.approaches {
      for _, sensor in approach.detectors {
        times = arrival_times(junction, approach.lamp, sensor, lead_ms)
        lanes.push(Lane { sensor, lead_ms, now, times })
      }
    }
  }

  lanes
}

fn arrival_times(
  junction: JunctionRecord,
  lamp: Lamp,
  sensor: Detector,
  lead_ms: Size,
) -> List<Int> {
  sensor.readings
    .filter(each => each.off is not none and junction.finds_steady_cycle(lamp, each.on + lead_ms))
    .map(each => each.on + lead_ms)
}

fn Lane.first_from(self, from: Int) -> Int? { @times.get(@times.partition_point(at => at < from)) }

fn Lane.count(self, from: Int, to: Int) -> Int {
  readings = @sensor.readings_near(from - @lead_ms, to)
  if detector.find_fault(readings, @now) is not none { return 0 }
  @times.partition_point(at => at < to) - @times.partition_point(at => at < from)
}
