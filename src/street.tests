import ./samples { high_street, street_json }

fn problem(text: Str) -> Text {
  _ = Street.from_json(text) catch e { return "{e}" }
  "accepted"
}

test "each direction meets the junctions in its own order" {
  high = high_street()
  expect high.after(Approach { junction: 1, direction: :onward })?.junction == 2
  expect high.after(Approach { junction: 1, direction: :back })?.junction == 0
  expect high.before(Approach { junction: 1, direction: :onward })?.junction == 0
  expect high.before(Approach { junction: 1, direction: :back })?.junction == 2
  expect high.after(Approach { junction: 2, direction: :onward }) is none
  expect high.after(Approach { junction: 0, direction: :back }) is none
}

test "a drive takes as long in both directions" {
  high = high_street()
  expect high.travel_ms(0, 1) == 30_000 and high.travel_ms(1, 0) == 30_000
  expect high.travel_ms(2, 1) == 20_000
}

test "a street that the log couldn't refer to is refused" {
  expect problem(street_json.replace("Park", "Mill")).contains("same name")
  expect problem(street_json.replace("West", "East")).contains("different names")
  expect problem(street_json.replace("Park", "Park, North")).contains("comma")
}

test "a street with something missing or misspelled is refused" {
  expect problem(street_json.replace(`, "travel_seconds": 30`, "")).contains("travel_seconds")
  expect problem(street_json.replace("detector_seconds", "detector")).contains("detector")
  expect problem(`{"name":"","onward":"E","back":"W","junctions":[]}`).contains("at least one")
}
