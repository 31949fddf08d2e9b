import ./samples { high_street }

fn event_of(fields: Str) -> Event? {
  parse("1970-01-01T00:00:00Z,Mill,{fields}", high_street())?.event
}

test "a line gives its time, zone, junction and event" {
  expect parse("1970-01-01T01:00:01.250+01:00, Church, green, West\r", high_street())
    == Entry { at: 1250, zone: 60, junction: 1, event: :lamp(:back, :green) }
}

test "each kind of event is read" {
  expect event_of("red,East") == :lamp(:onward, :red)
  expect event_of("amber,East") == :lamp(:onward, :amber)
  expect event_of("on,East,lane 1") == :detector(:onward, "lane 1", true)
  expect event_of("off,West,2") == :detector(:back, "2", false)
  expect event_of("priority-on") == :priority(true)
  expect event_of("priority-off") == :priority(false)
  expect event_of("timing-change") == :timing_change
}

test "blank lines and comments aren't entries" {
  expect parse(each("", " \r", "# time,junction", "\u{feff}# a note"), high_street()) is none
}

test "a line that can't be used says why" {
  expect parse([255], high_street()) fails :not_text
  expect parse("1970-01-01T00:00:00Z,Mill", high_street()) fails :too_few_fields
  expect parse("08:00,Mill,red,East", high_street()) fails :bad_time
  expect parse("1970-01-01T00:00:00Z,Moor,red,East", high_street()) fails :unknown_junction
  expect event_of("red,North") fails :unknown_direction
  expect event_of(each("blue,East", "red", "on,East", "on,East,", "red,East,1")) fails :bad_event
}

test "the first and last times that can be written are read" {
  written = each("0000-01-01T00:00:00Z", "9999-12-31T23:59:59.999Z")
  expect parse("{written},Mill,red,East", high_street()) is not none
}
