// These tests look at a period from before a junction was retimed.
import random
import ./app { App }
import ./drawn { Look, app_for, draw_morning }
import ./entry { Entry }
import ./samples { at_second, street_of, time_at, with_rush }
import ./screens { app_of, down, grown, screen_after, warnings_in }

fn change_at(second: Int, junction: Size) -> Entry { at_second(second, junction, :timing_change) }

// Returns what the screen says after `retimed since this period: `.
fn retimed_in(screen: Str) -> Text? {
  screen.lines().filter_map(line => line.strip_prefix("retimed since this period: ")).first()
}

test "a pause keeps its advice for a junction that's been retimed since, and warns of it" {
  state = app_of(with_rush() + [change_at(time_at(8, 30, 5), 1)])
  expect retimed_in(screen_after(state, each("", "p", "b "))) is none

  screen = screen_after(state, "b")
  expect screen.contains("08:10:00 paused") and screen.contains("10 s earlier, +300/h on green")
  expect retimed_in(screen_after(state, each("b", "bp", "b{down}", "bp{down}", "\{"))) == "Church"
}

test "the junctions are listed once each, in the street's order" {
  changes =
    [(30, 1), (35, 1), (40, 0)].map(((minute, junction)) => change_at(time_at(8, minute), junction))
  expect retimed_in(screen_after(app_of(with_rush() + changes), each("b", "bp"))) == "Mill, Church"
}

test "a change at the period's very end is in it" {
  screen = screen_after(app_of(with_rush() + [change_at(time_at(8, 10), 1)]), "b")
  expect retimed_in(screen) is none and screen.count("too little data") >= 2
}

test "logging a paused plan's step adds the warning, and nothing else" {
  var state = app_of(with_rush().filter(line => line.at <= time_at(7, 51) * 1000))
  state.choose_next_length()
  state.toggle_plan()
  state.toggle_pause()
  before = screen_after(state)
  state = grown(state, [change_at(time_at(7, 52), 1)])
  expect retimed_in(screen_after(state)) == "Church"
  expect screen_after(state).replace("retimed since this period: Church", "") == before
}

test "a change of timing that waits as a leap brings no warning until it's kept" {
  var state = app_of(with_rush())
  state.jump_to_busiest()
  before = screen_after(state)
  state = grown(state, [change_at(time_at(9, 20), 1)])
  expect screen_after(state) == before

  red = at_second(time_at(9, 21), 0, :lamp(:onward, :red))
  state = grown(state, [red])
  after = screen_after(state)
  expect warnings_in(after) == ["retimed since this period: Church"]

  // The plots give up their oldest row to the warning.
  expect after.lines().count(line => not before.lines().has(line)) == 1
}

// A street with these names, paused before all of them were retimed.
fn all_retimed(names: [Text]) -> App {
  entries =
    [at_second(0, 0, :lamp(:onward, :red))] + List.filled_by(names.size, i => change_at(1, i))
  var state = app_of(entries, street_of(names))
  state.toggle_pause()
  state
}

test "a list that doesn't fit ends with how many more" {
  names = List.filled_by(40, i => "Junction {i + 1}")
  expect retimed_in(screen_after(all_retimed(names), each("", "p")))
    == "Junction 1, Junction 2, Junction 3 and 37 more"

  // There are 53 columns for the list.
  expect retimed_in(screen_after(all_retimed(["a".repeat(50), "b"]))) == "{"a".repeat(50)}, b"
  expect retimed_in(screen_after(all_retimed(["a".repeat(51), "b"])))
    == "{"a".repeat(41)}… and 1 more"
}

test "no figure rests on a retimed junction's earlier cycles without a warning" (
  seed: u64,
  look: Look,
  shows_plan: Bool,
) {
  set_time_limit(120s)
  var rng = random.new(seed)
  morning = draw_morning(edit rng)
  layout = morning.layout
  var state = app_for(layout, morning.lines(), look)

  // Changes come in one by one, for any time from the log's start to after its end.
  newest = (state.kept().span else panic("the log isn't empty")).1 / 1000
  for _ in 0..3 {
    change = change_at(rng.between(0, newest + 60), rng.below(layout.junctions.size))
    state = grown(state, [change])

    current = state.report else panic("the log isn't empty")
    keys = down.repeat(rng.below(4)) + if shows_plan { "p" } else { "" }
    warning = retimed_in(screen_after(state, keys)) else ""
    for i, junction in layout.junctions {
      last = state.kept().junctions[i].timing_changes.max() else continue
      uses_earlier = current.assessments.any(assessment => assessment.legs.any(leg => {
        leg.approach.junction == i and leg.samples.any(sample => sample.cycle.start < last)
      }))

      if uses_earlier { expect warning.contains(junction.name) }
      expect warning.contains(junction.name) == (last > current.period.to)
    }
  }
}
