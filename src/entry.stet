// One line of the log, such as `2027-01-09T08:00:04.250Z,Mill,on,Eastbound,1`.
import time
import ./cycle { Color, Time }
import ./street { Direction, Street }

pub type Event =
  | lamp(direction: Direction, color: Color)
  | detector(direction: Direction, name: Text, is_on: Bool)
  | priority(is_on: Bool)
  | timing_change

// `zone` is the offset from UTC that the time was written with.
pub data Entry { at: Time, zone: time.Offset = 0, junction: Size, event: Event }

// Why a line can't be used.
pub table Problem   | description: Str {
  not_text          | "it isn't UTF-8"
  too_few_fields    | "it needs a time, a junction and an event"
  bad_time          | "its time isn't like 2027-01-09T08:00:00Z"
  unknown_junction  | "the street has no such junction"
  unknown_direction | "the street has no such direction"
  bad_event         | "its event is unknown or has the wrong fields"
  out_of_order      | "it's older than the last from its source"
  ahead             | "its time is far ahead of the lines around it"
}

// Returns none for a blank line or a comment.
pub fn parse(line: [u8], layout: Street) -> Entry? {
  text = (line.utf8() else fail Problem.not_text).trim_prefix("\u{feff}").trim()
  if text.is_empty() or text.starts_with("#") { return none }

  fields = text.split(',').map(field => field.trim())
  [written_time, junction_name, _, ..] = fields else fail Problem.too_few_fields
  (timestamp, zone) = time.Timestamp.parse_zoned(written_time) catch _ { fail Problem.bad_time }
  junction = layout.junctions.find_where(each => each.name == junction_name)
    else fail Problem.unknown_junction

  Entry { at: timestamp.moment().ms(), zone, junction, event: parse_event(fields[2..], layout) }
}

fn parse_event(fields: [Str], layout: Street) -> Event {
  match fields {
    ["priority-on"] => :priority(true)
    ["priority-off"] => :priority(false)
    ["timing-change"] => :timing_change
    [word, direction] => {
      color = Color.from_name(word) else fail Problem.bad_event
      :lamp(parse_direction(direction, layout), color)
    }
    ["on" | "off", direction, name] if not name.is_empty() => {
      :detector(parse_direction(direction, layout), name, fields[0] == "on")
    }
    else => fail Problem.bad_event
  }
}

fn parse_direction(name: Str, layout: Street) -> Direction {
  Direction.all.first_where(direction => layout.direction_name(direction) == name)
    else fail Problem.unknown_direction
}
