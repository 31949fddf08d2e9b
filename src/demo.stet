// A simulated street, for trying the program without a controller. Its cars queue at red and leave
// in bunches, and it knows nothing of how advice is worked out, so it can show whether that helps.
import random
import ./advice { Shift }
import ./cycle { Color, Time }
import ./entry { Entry, Event }
import ./record { Record }
import ./street { Approach, Direction, Junction, Street }

pub const layout = Street {
  name: "High Street (simulated)",
  onward: "Eastbound",
  back: "Westbound",
  junctions: [
    Junction { name: "Mill Lane" },
    Junction { name: "Church Road", travel_seconds: 38 },
    Junction { name: "Market Square", travel_seconds: 42 },
    Junction { name: "Park Gate", travel_seconds: 36 },
  ],
}

const start = 1_799_391_600_000  // 07:00 on a Friday
const tick_ms = 250
const hour_ms = 3_600_000

const cycle_ms = 80_000
const red_ms = 38_000
const amber_ms = 3_000

// When each junction's red begins. Church Road's clock has slipped by some 12 s.
const first_offsets = [0, 52_000, 1_000, 40_000]

// In each hour an ambulance holds Market Square on green, and one of Park Gate's detectors sticks.
const ambulance_junction = 2
const ambulance_from = 1_380_000
const ambulance_to = 1_425_000
const sticky_approach = Approach { junction: 3, direction: :onward }
const sticks_from = 1_080_000
const sticks_to = 1_500_000

type Road {
  approach: Approach,
  color: Color? = none,
  // When each car that's on its way will get here.
  coming: List<Time> = [],
  waiting: Size = 0,
  next_departure: Time = 0,
}

pub type Demo {
  pub readonly kept: Record = Record.new(layout),
  now: Time = start,
  offsets: [Int; 4],
  roads: List<Road>,
  // These are separate so that the same cars set out whatever the timing is.
  demand: random.Rng = random.stream(1, 0),
  drivers: random.Rng = random.stream(1, 1),
}

pub fn Demo.new() -> Demo { simulated(first_offsets, 30 * 60_000) }

// Returns the same morning over again, with a shift for each junction.
pub fn Demo.shifted(self, shifts: [Shift]) -> Demo {
  require shifts.size == layout.junctions.size

  var offsets = @offsets
  for junction, shift in shifts { offsets[junction] += shift * 1000 }
  simulated(offsets, @now - start)
}

pub fn Demo.advance(edit self, ms: Size) {
  for _ in 0..ms / tick_ms {
    @report_incidents()
    for road in 0..@roads.size {
      @change_lamp(road)
      @bring_cars(road)
      @release_car(road)
    }

    @now += tick_ms
  }
}

fn simulated(offsets: [Int; 4], ms: Size) -> Demo {
  var roads = List<Road>()
  for junction in 0..offsets.size {
    for direction in Direction.all {
      roads.push(Road { approach: Approach { junction, direction } })
    }
  }

  var demo = Demo { offsets, roads }
  demo.advance(ms)
  demo
}

fn Demo.report(edit self, junction: Size, event: Event) {
  @kept.add(Entry { at: @now, junction, event }) catch _ {
    panic("simulated time only goes forward")
  }
}

fn Demo.report_incidents(edit self) {
  in_hour = @now % hour_ms
  if in_hour == ambulance_from or in_hour == ambulance_to {
    @report(ambulance_junction, :priority(in_hour == ambulance_from))
  }

  if in_hour == sticks_from or in_hour == sticks_to {
    @report(
      sticky_approach.junction,
      :detector(sticky_approach.direction, "2", in_hour == sticks_from),
    )
  }
}

fn Demo.color(self, junction: Size) -> Color {
  in_cycle = (@now - start - @offsets[junction]).floor_mod(cycle_ms)
  planned: Color = if in_cycle < red_ms {
    :red
  } else if in_cycle < cycle_ms - amber_ms {
    :green
  } else {
    :amber
  }

  if junction != ambulance_junction { return planned }

  in_hour = @now % hour_ms
  if ambulance_from <= in_hour < ambulance_to { return :green }
  if ambulance_to <= in_hour < ambulance_to + amber_ms and planned is :red {
    :amber
  } else {
    planned
  }
}

fn Demo.change_lamp(edit self, road: Size) {
  approach = @roads[road].approach
  color = @color(approach.junction)
  if @roads[road].color != color {
    @roads[road].color = color
    @report(approach.junction, :lamp(approach.direction, color))
  }
}

fn Demo.bring_cars(edit self, road: Size) {
  approach = @roads[road].approach
  now = @now

  // Cars come at random to the ends of the street, and a few turn into it between junctions.
  per_hour = if layout.before(approach) is not none {
    90
  } else if approach.direction is :onward {
    800
  } else {
    600
  }

  if @demand.below(hour_ms / tick_ms) < per_hour { @roads[road].coming.push(now) }

  position = @roads[road].coming.find_where(at => at <= now) else return
  _ = @roads[road].coming.swap_remove(position)
  @roads[road].waiting += 1

  lane = "{@drivers.between(1, 2)}"
  if approach == sticky_approach and lane == "2" and sticks_from <= now % hour_ms < sticks_to {
    return
  }

  for is_on in [true, false] {
    @report(approach.junction, :detector(approach.direction, lane, is_on))
  }
}

fn Demo.release_car(edit self, road: Size) {
  edit here = @roads[road]
  if here.color != :green or here.waiting == 0 or @now < here.next_departure { return }
  here.waiting -= 1
  here.next_departure = @now + 1250

  from = here.approach
  next = layout.after(from) else return
  if @drivers.below(100) < 12 { return }  // It turns off.

  drive_ms = layout.travel_ms(from.junction, next.junction) * @drivers.between(94, 112) / 100
  edit ahead =
    @roads.first_where(each => each.approach == next) else panic("each approach has a road")
  ahead.coming.push(@now + drive_ms)
}
