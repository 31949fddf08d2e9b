// These tests look for whole names on both pages.
import random { Rng }
import ./app { App }
import ./drawn { pick }
import ./entry { Entry }
import ./samples { at_second, base_traffic, chatter, log_of, street_of, time_at, with_rush }
import ./screens { app_of, down, frame_after, grown_by_text, screen_after }
import ./street { Approach, Direction, Junction, Street }
import ./words

fn named(first: Str, second: Str, onward: Str = "Northbound", back: Str = "Southbound") -> Street {
  Street { ..street_of([first, second]), onward, back }
}

test "the detector that's out is named in full, even for a junction that's held" {
  var layout = named("Mill Lane", "Station Approach")
  layout.junctions[1].onward_detectors = ["1", "2"]
  keys = each("", "p", "ph") + each("", down)
  expect screen_after(app_of(base_traffic(), layout), keys)
    .contains("detector out: Station Approach Northbound 2")
}

test "every stuck detector is named" {
  stuck = ["2", "3", "4"].map(name => at_second(time_at(8, 40), 1, :detector(:onward, name, true)))
  state = app_of(base_traffic() + stuck, named("Mill", "Church", "Eastbound", "Westbound"))
  screen = screen_after(state, each("", "p") + each("", down))
  expect screen.contains("Church Eastbound leaves out: detector 2 stuck on")
  expect screen.contains("detector 3 stuck on") and screen.contains("detector 4 stuck on")
}

test "a list that's too long for the screen ends in an ellipsis, and hides no other warning" {
  stuck = List.filled_by(60, i => at_second(time_at(8, 40), 1, :detector(:onward, "{i + 2}", true)))
  var state = app_of(base_traffic() + stuck, named("Mill", "Church"))
  state.note_read_error("gone")
  keys = each("", "p")
  screen = screen_after(state, keys)
  expect screen.contains("detector 39 stuck on, …\nCan't read the log: gone\n↑↓ junction")
  expect frame_after(state, keys, (80, 32)).text().contains("detector 61 stuck on")
}

const road = "High Street / Church Road"
const lane = "High Street / Church Lane"

test "the chosen junction's name is whole, and so are the advice and the step" {
  state = app_of(with_rush(), named(road, lane))
  (keys, chosen) = each(("b", road), ("b{down}", lane))
  expect screen_after(state, keys).contains(chosen)
  expect screen_after(state, keys).contains("10 s earlier, +300/h on green")
  expect screen_after(state, keys + "p").contains(chosen)
  expect screen_after(state, keys + "p").contains("step 1: 10 s earlier, +300/h so far")
}

test "the longest name and reason that README.md allows each stay on one line" {
  (name, detector) = ("n".repeat(70), "d".repeat(48))
  var layout = named("Mill", name)
  layout.junctions[0].back_detectors = [detector]
  reason = "detector out: Mill Southbound {detector}"
  screen = screen_after(app_of(base_traffic(), layout), each("", "p") + down)
  expect reason.size == 78 and screen.contains("chosen: {name},\n{reason}\n")
}

test "a wide terminal has whole names in the titles and the rows" {
  state = app_of(with_rush(), named(road, lane, "Toward the station", "Toward the harbor"))
  lines = frame_after(state, each("b", "bp"), (160, 24)).text().lines()
  expect lines[1].contains("Toward the station") and lines[1].contains("Toward the harbor")
  expect lines[2].starts_with(road) and lines[3].starts_with(lane)
}

// Returns a name that takes up to this many columns, and that only its end tells from the others.
fn draw_name(edit rng: Rng, end: Str, columns: Size) -> Text {
  spare = pick(edit rng, [columns - end.size, rng.below(columns - end.size + 1)])
  (if rng.chance(0.2) { "駅".repeat(spare / 2) } else { "x".repeat(spare) }) + end
}

// A paused street with a rush, drawn names, up to four stuck detectors on each approach, and
// perhaps every other warning. The sizes are those that README.md says will fit.
fn draw_street(edit rng: Rng) -> App {
  (name_columns, direction_columns) = pick(edit rng, [(30, 10), (20, 20)])
  junctions = List.filled_by(pick(edit rng, [1, 2, 3, 5, 24]), i => Junction {
    name: draw_name(edit rng, "J{i}.", name_columns),
    travel_seconds: 20,
    onward_detectors: if rng.chance(0.2) { [draw_name(edit rng, "D", 20)] } else { [] },
    held: rng.chance(0.2),
  })

  layout = Street {
    name: "Drawn",
    onward: draw_name(edit rng, "E.", direction_columns),
    back: draw_name(edit rng, "W.", direction_columns),
    junctions,
  }

  church = with_rush().filter(
    line => line.junction == 1 and time_at(7, 43) * 1000 <= line.at <= time_at(7, 50) * 1000
  )
  var entries = List<Entry>()
  for junction in 0..junctions.size {
    entries += church.map(line => Entry { ..line, junction })
    for direction in Direction.all {
      for i in 0..pick(edit rng, [0, 1, 4, 4]) {
        name = draw_name(edit rng, "d{i}", 4)
        entries += chatter(Approach { junction, direction }, name, time_at(7, 45) * 1000, 4000)
      }
    }
  }

  var state = app_of(entries, layout)
  state.toggle_pause()
  if rng.chance(0.5) {
    changes = [time_at(7, 43, 1), time_at(7, 51)].map(at => at_second(at, 0, :timing_change))
    state = grown_by_text(state, log_of(changes, layout) + "nonsense\n")
    state.note_read_error("gone")
  }

  state.select(rng.below(junctions.size))
  if rng.chance(0.5) { state.toggle_plan() }
  state
}

test "80 by 24 gives the chosen junction, its advice or step and its stuck detectors in full" (
  seed: u64,
) {
  set_time_limit(120s)
  var rng = random.new(seed)
  state = draw_street(edit rng)
  current = state.report else panic("the log isn't empty")
  assessment = current.assessments[state.selected]
  screen = screen_after(state)
  expect screen.contains(state.street.junctions[state.selected].name) and screen.contains("q quit")

  if state.page is :plan(some(proposed)) and assessment.advice is :shift(_) | :keep {
    expect state.held[state.selected] or screen.contains(words.for_step(proposed, state.selected))
  } else {
    expect screen.contains(words.for_advice(assessment, state.street, 0))
  }

  for leg in assessment.legs {
    said = current.survey(leg.approach).faults.map(fault => "detector {fault.0} chattering")
    warning = "{words.for_approach(leg.approach, state.street)} leaves out: {said.join(", ")}"
    expect said.is_empty() or screen.replace("\n", " ").contains(warning)
  }
}

test "a terminal that's wide enough cuts nothing" (seed: u64) {
  set_time_limit(120s)
  var rng = random.new(seed)
  expect not frame_after(draw_street(edit rng), "", (200, 30)).text().contains("…")
}
