import ./entry { Event }
import ./samples { high_street }

// Adds Mill's events in the order that's given, at these milliseconds.
fn record_at_mill(events: [(Time, Event)]) -> Record {
  var kept = Record.new(high_street())
  for (at, event) in events { kept.add(Entry { at, junction: 0, event }) }
  kept
}

// Returns the spells of priority among the instants from 0 to 100. Each includes both of its ends.
fn priorities_of(switches: [(Time, Bool)]) -> List<(Int, Int)> {
  kept = record_at_mill(switches.map(((at, is_on)) => (at, Event.priority(is_on))))
  var spells = List<(Int, Int)>()
  for at in 0..=100 {
    if not kept.junctions[0].finds_priority(at, at) { continue }
    if edit spells.last() is some(last) and last.1 == at - 1 {
      last.1 = at
    } else {
      spells.push((at, at))
    }
  }

  spells
}

test "different lamps and detectors needn't be in order with each other" {
  kept = record_at_mill([
    (50, :lamp(:onward, :red)),
    (40, :lamp(:back, :red)),
    (30, :detector(:onward, "1", true)),
    (20, :detector(:onward, "2", true)),
  ])
  expect kept.span == (20, 50) and kept.junctions[0].latest == 50
  expect kept.junctions[1].latest is none
}

test "a lamp or a detector that goes back in time is refused" {
  expect record_at_mill([(50, :lamp(:back, :red)), (49, :lamp(:back, :green))]) fails :out_of_order
  expect record_at_mill([
    (50, :detector(:back, "1", true)),
    (49, :detector(:back, "1", false)),
  ]) fails :out_of_order
}

test "priority lasts from its first on to its off" {
  expect priorities_of([(10, true), (20, true), (30, false), (40, true)]) == [(10, 30), (40, 100)]
}

test "priority that's late or unpaired is still kept" {
  expect priorities_of([(30, false)]) == [(0, 30)]
  expect priorities_of([(10, true), (20, false), (30, false)]) == [(10, 30)]
  expect priorities_of([(30, false), (10, true)]) == [(10, 30)]
  expect priorities_of([(90, true), (10, true), (20, false)]) == [(10, 20), (90, 100)]
}

test "only a lamp change outside an interrupted cycle moves the clock" {
  lamps: List<(Time, Event)> = [
    (0, :lamp(:back, :green)),
    (10, :lamp(:back, :red)),
    (20, :lamp(:back, :green)),
  ]
  expect record_at_mill(lamps + [(30, :detector(:back, "1", true)), (40, :timing_change)]).clock()
    == 20

  interrupted = lamps + [(25, :priority(true)), (26, :priority(false))]
  expect record_at_mill(interrupted).clock() == 10
  expect record_at_mill(interrupted + [(30, :lamp(:back, :red))]).clock() == 30
  expect record_at_mill(lamps + [(5, :priority(true))]).clock() is none
}

test "a lamp's first report moves the clock, and a repeat doesn't, though it's kept" {
  repeated: List<(Time, Event)> = [(10, :lamp(:back, :green)), (20, :lamp(:back, :green))]
  expect record_at_mill(repeated).clock() == 10 and record_at_mill(repeated).span == (10, 20)
  expect record_at_mill(repeated + [(30, :lamp(:onward, :green))]).clock() == 30
  expect record_at_mill(repeated + [(19, :lamp(:back, :amber))]) fails :out_of_order
}
