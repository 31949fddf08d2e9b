// These tests look for whole names on both pages.
import ./app { App }
import ./entry { Entry }
import ./samples { at_second, even_traffic, line_of, short_street, time_at, with_rush }
import ./screens { app_with, down, frame_after, screen_after }
import ./street { Street }

fn named(first: Str, second: Str, onward: Str = "Northbound", back: Str = "Southbound") -> Street {
  var layout = Street { ..short_street(), onward, back }
  (layout.junctions[0].name, layout.junctions[1].name) = (first, second)
  layout
}

fn app_on(layout: Street, entries: [Entry]) -> App {
  app_with(entries.sorted_by(line => line.at).map(line => line_of(line, layout)).join(""), layout)
}

test "the detector that's out is named in full, even for a junction that's held" {
  var layout = named("Mill Lane", "Station Approach")
  layout.junctions[1].onward_detectors = ["1", "2"]
  keys = each("", "p", "ph") + each("", down)
  expect screen_after(app_on(layout, even_traffic()), keys)
    .contains("detector out: Station Approach Northbound 2")
}

test "every stuck detector is named" {
  stuck = ["2", "3", "4"].map(name => at_second(time_at(8, 40), 1, :detector(:onward, name, true)))
  state = app_on(named("Mill", "Church", "Eastbound", "Westbound"), even_traffic() + stuck)
  screen = screen_after(state, each("", "p") + each("", down))
  expect screen.contains("Church Eastbound leaves out: detector 2 stuck on")
  expect screen.contains("detector 3 stuck on") and screen.contains("detector 4 stuck on")
}

const road = "High Street / Church Road"
const lane = "High Street / Church Lane"

test "the chosen junction's name is whole, and so are the advice and the step" {
  state = app_on(named(road, lane), with_rush())
  (keys, chosen) = each(("b", road), ("b{down}", lane))
  expect screen_after(state, keys).contains(chosen)
  expect screen_after(state, keys).contains("10 s earlier, +300/h on green")
  expect screen_after(state, keys + "p").contains(chosen)
  expect screen_after(state, keys + "p").contains("step 1: 10 s earlier, +300/h so far")
}

test "a wide terminal has whole names in the titles and the rows" {
  state = app_on(named(road, lane, "Toward the station", "Toward the harbor"), with_rush())
  lines = frame_after(state, each("b", "bp"), (160, 24)).text().lines()
  expect lines[1].contains("Toward the station") and lines[1].contains("Toward the harbor")
  expect lines[2].starts_with(road) and lines[3].starts_with(lane)
}
