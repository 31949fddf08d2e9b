import ./entry
import ./samples { high_street, street_json }

fn problem(text: Str) -> Text {
  _ = Street.from_json(text) catch e { return "{e}" }
  "accepted"
}

test "each direction meets the junctions in its own order" {
  high = high_street()
  expect high.after(Approach { junction: 1, direction: :onward })?.junction == 2
  expect high.after(Approach { junction: 1, direction: :back })?.junction == 0
  expect high.before(Approach { junction: 1, direction: :onward })?.junction == 0
  expect high.before(Approach { junction: 1, direction: :back })?.junction == 2
  expect high.after(Approach { junction: 2, direction: :onward }) is none
  expect high.after(Approach { junction: 0, direction: :back }) is none
}

test "a drive takes as long in both directions" {
  high = high_street()
  expect high.travel_ms(0, 1) == 30_000 and high.travel_ms(1, 0) == 30_000
  expect high.travel_ms(2, 1) == 20_000
}

test "a street that the log couldn't refer to is refused" {
  expect problem(street_json.replace("Park", "Mill")).contains("same name")
  expect problem(street_json.replace("West", "East")).contains("different names")
  expect problem(street_json.replace("Park", "Park, North")).contains("comma")
}

test "a street with something missing or misspelled is refused" {
  expect problem(street_json.replace(`, "travel_seconds": 30`, "")).contains("travel_seconds")
  expect problem(street_json.replace("detector_seconds", "detector")).contains("detector")
  expect problem(`{"name":"","onward":"E","back":"W","junctions":[]}`).contains("at least one")
}

// Returns the street's file, with this field added to Church.
fn with_field(field: Str, value: Str) -> Text {
  street_json.replace(`"Church"`, `"Church", "` + field + `": ` + value)
}

test "a junction may list each direction's detectors" {
  high = Street.from_json(with_field("back_detectors", `["2", "lane 1"]`))
  expect high.listed_detectors(Approach { junction: 1, direction: :back }) == ["2", "lane 1"]
  expect high.listed_detectors(Approach { junction: 1, direction: :onward }).is_empty()
  expect high.listed_detectors(Approach { junction: 0, direction: :back }).is_empty()
}

test "a list that repeats a name, or has one that no line could hold, is refused" {
  field = each("onward_detectors", "back_detectors")
  expect problem(with_field(field, `["1", "1"]`)).contains("repeat")
  expect problem(with_field(field, `[""]`)).contains("empty")
  expect problem(with_field(field, `["1\n2"]`)).contains("line break")
}

test "a detector can be listed just if a line of the log can name it" {
  pieces = ["", "a", "é", " ", ",", "#", "\t", "\r", "\n", "\x0c", "\u{a0}"]
  name = "{each(pieces)}{each(pieces)}{each(pieces)}"
  (line, _) = "1970-01-01T00:00:00Z,Church,on,East,{name}".cut('\n')
  read_back = entry.parse(line, high_street()) catch _ { none }
  expect (problem(with_field("onward_detectors", json.encode([name]))) == "accepted")
    == (read_back?.event == :detector(:onward, name, true))
}

test "a junction is held only if its file says true" {
  expect Street.from_json(with_field("held", "true")).junctions.map(each => each.held)
    == [false, true, false]
  expect Street.from_json(with_field("held", "false")) == high_street()
  expect problem(with_field("held", each(`"yes"`, `"true"`, "1", "null"))).contains("held")
}
