// The street's layout: its junctions in order, and how long it takes to drive between them.
import json { Json }

// Onward traffic meets the junctions in the order that they're listed.
pub type Direction = onward | back

// The log's fields are separated by commas, and the spaces around them are dropped.
pub type Name = Text where is_name(it), "can't be empty, hold a comma, or begin or end with a space"

pub type DetectorName = Name where not it.has('\n'), "can't hold a line break"

pub type DetectorNames = List<DetectorName> where Set.of(it).size == it.size, "can't repeat a name"

pub type Seconds = Int where 0 <= it <= 3600

pub data Junction {
  name: Name,
  // The drive from the junction that's listed before this one.
  travel_seconds: Seconds? = none,
  // The drive from this junction's detectors to its stop lines.
  detector_seconds: Seconds = 0,
  // The detectors that an estimate can't do without. Others may report too.
  onward_detectors: DetectorNames = [],
  back_detectors: DetectorNames = [],
  // Whether it starts out as one that the plan mustn't move.
  held: Bool = false,
}

pub data Street is Json { name: Text, onward: Name, back: Name, junctions: List<Junction> }
  where onward != back, "the two directions need different names",
    junctions.size > 0, "needs at least one junction",
    has_different_names(junctions), "two junctions have the same name",
    has_travel_times(junctions), "every junction but the first needs travel_seconds"

// One direction of traffic at one junction, which has a lamp and detectors of its own.
pub data Approach { junction: Size, direction: Direction }

fn is_name(text: Str) -> Bool {
  not text.is_empty() and not text.has(',') and text.trim() == text
}

fn has_different_names(junctions: [Junction]) -> Bool {
  junctions.all(one => junctions.count(other => other.name == one.name) == 1)
}

fn has_travel_times(junctions: [Junction]) -> Bool {
  junctions.is_empty() or junctions[1..].all(junction => junction.travel_seconds is not none)
}

pub fn Street.from_json(bytes: [u8]) -> Street { json.decode_strict<Street>(bytes) }

pub fn Street.direction_name(self, direction: Direction) -> Str {
  match direction {
    :onward => @onward
    :back => @back
  }
}

pub fn Street.listed_detectors(self, approach: Approach) -> [DetectorName] {
  junction = @junctions[approach.junction]
  match approach.direction {
    :onward => junction.onward_detectors
    :back => junction.back_detectors
  }
}

// Returns where traffic goes after this approach, or none at the end of the street.
pub fn Street.after(self, approach: Approach) -> Approach? {
  @beside(approach, if approach.direction is :onward { 1 } else { -1 })
}

// Returns where this approach's traffic comes from, or none at the start of the street.
pub fn Street.before(self, approach: Approach) -> Approach? {
  @beside(approach, if approach.direction is :onward { -1 } else { 1 })
}

fn Street.beside(self, approach: Approach, step: Int) -> Approach? {
  junction = approach.junction + step
  if 0 <= junction < @junctions.size { Approach { ..approach, junction } } else { none }
}

// Returns the drive between two junctions that are next to each other, in milliseconds.
pub fn Street.travel_ms(self, one: Size, other: Size) -> Int {
  require (one - other).abs() == 1

  seconds = @junctions[max(one, other)].travel_seconds else panic("only the first may have none")
  seconds * 1000
}

// Returns the drive from a junction's detectors to its stop lines, in milliseconds.
pub fn Street.lead_ms(self, junction: Size) -> Size { @junctions[junction].detector_seconds * 1000 }
