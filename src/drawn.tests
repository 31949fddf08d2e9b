// Untidy mornings, drawn from a seed. Most times are whole seconds, so that ties are common.
import random { Rng }
import ./app { App }
import ./entry { Entry }
import ./samples { at_second, chatter, delayed, held_on, line_of, one_cycle, priority_at, vehicle }
import ./screens { grown_by_text }
import ./street { Approach, DetectorNames, Direction, Junction, Street }

// Each junction's lines reach the log `lags_ms` late.
pub data Morning { layout: Street, entries: List<Entry>, lags_ms: List<Int> }

pub fn pick<T: Copy>(edit rng: Rng, choices: [T]) -> T { choices[rng.below(choices.size)] }

pub fn draw_morning(edit rng: Rng, most_seconds: Int = 1500) -> Morning {
  junctions = List.filled_by(pick(edit rng, [1, 2, 3, 3, 4]), number => Junction {
    name: "J{number}",
    travel_seconds: rng.between(0, 70),
    detector_seconds: pick(edit rng, [0, 0, 4, 20, 70]),
    onward_detectors: draw_list(edit rng),
    back_detectors: draw_list(edit rng),
  })

  seconds = rng.between(600, most_seconds)
  length = rng.between(45, 70)
  var entries = List<Entry>()
  for junction in 0..junctions.size {
    drift = pick(edit rng, [0, 0, 0, 0, 0, 0, 0, rng.between(1, 2)])
    for direction in Direction.all {
      entries += draw_cycles(edit rng, Approach { junction, direction }, length + drift, seconds)
    }
  }

  for _ in 0..rng.below(4) { entries += draw_incident(edit rng, junctions.size, seconds) }

  // The lamps may all fall silent, while the detectors carry on.
  silent_from = seconds - if rng.chance(0.125) { pick(edit rng, [590, 700]) } else { 0 }
  entries.retain(line => line.event is not :lamp(_, _) or line.at <= silent_from * 1000)

  // Some lines are lost, and a late junction's newest ones haven't come yet.
  loss = pick(edit rng, [0.0, 0.005, 0.03])
  lags_ms = junctions.map(_ => pick(edit rng, [0, 0, 7_000, 200_000]))
  Morning {
    layout: Street { name: "Drawn", onward: "East", back: "West", junctions },
    entries: entries.filter(
      line => not rng.chance(loss) and line.at + lags_ms[line.junction] <= seconds * 1000
    ),
    lags_ms,
  }
}

// Detectors 1 and 2 see the traffic, 3 reports only in an incident, and 4 is dead.
fn draw_list(edit rng: Rng) -> DetectorNames {
  match rng.below(48) {
    0 => ["1", "3"]
    1 => ["4", "3", "2"]
    2..=23 => ["2", "1"]
    else => []
  }
}

// Cycles of about this length, each with a bunch of traffic and a stray vehicle.
fn draw_cycles(edit rng: Rng, approach: Approach, length: Int, seconds: Int) -> List<Entry> {
  Approach { junction, direction } = approach
  red = rng.between(15, 30)
  bunch = rng.below(length)
  var entries = List<Entry>(), start = rng.below(length)
  while start < seconds {
    end = start + length + if rng.chance(0.25) { rng.between(-8, 8) } else { 0 }
    lamps = one_cycle(approach, [], red + rng.between(-2, 2), end - start - 3)
    entries += delayed(lamps, start * 1000)
    for car in 0..rng.below(4) { entries += vehicle(start + bunch + car, junction, direction) }
    entries += vehicle(start + rng.between(-length, length), junction, direction, "2")
    start = end
  }

  entries
}

// The faults are close to their limits, on either side.
pub fn draw_incident(edit rng: Rng, junctions: Size, seconds: Int) -> List<Entry> {
  (junction, at) = (rng.below(junctions), rng.below(seconds))
  approach = Approach { junction, direction: pick(edit rng, Direction.all) }
  match rng.below(9) {
    0 => [at_second(at, junction, :timing_change)]
    1 => [at_second(at, junction, :priority(rng.chance(0.5)))]
    2..=4 => priority_at(junction, at, at + rng.below(90))
    5..=6 => held_on(approach, "3", at * 1000, rng.between(179, 182) * 1000)
    else => chatter(approach, "3", at * 1000, rng.between(4999, 5001))
  }
}

// One lamp reports its color again every 50 s, until this time.
pub fn draw_repeats(edit rng: Rng, morning: Morning, until: Int) -> List<Entry> {
  (junction, direction) = (rng.below(morning.layout.junctions.size), pick(edit rng, Direction.all))
  lamp = morning.entries.filter(
    line => line.junction == junction and line.event is :lamp(its, _) and its == direction
  )

  var repeats = List<Entry>()
  for at in rng.below(60_000)..until by 50_000 {
    if lamp.last_where(line => line.at <= at) is some(shown) { repeats.push(Entry { ..shown, at }) }
  }

  repeats
}

pub fn Morning.lines(self) -> List<Text> {
  @entries.sorted_by(line => line.at + @lags_ms[line.junction]).map(line => line_of(line, @layout))
}

// What the technician does after choosing a period of 15 minutes, which most mornings overfill.
pub type Look = live | paused | five_minutes_back | ten_minutes_in

pub fn app_for(layout: Street, lines: [Text], look: Look) -> App {
  var state = App.for_log(layout)
  state.choose_next_length()
  state.choose_next_length()
  state = grown_by_text(state, lines.join(""))
  match look {
    :live => {}
    :paused => state.toggle_pause()
    :five_minutes_back => state.move_period(-5)
    :ten_minutes_in => {
      state.move_period(-60)
      state.move_period(10)
    }
  }

  state
}
