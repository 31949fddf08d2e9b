// Inputs that the tests of several modules share.
import ./street { Street }

pub const street_json = `{"name": "High Street", "onward": "East", "back": "West", "junctions": [`
  + `{"name": "Mill"}, {"name": "Church", "travel_seconds": 30},`
  + `{"name": "Park", "travel_seconds": 20, "detector_seconds": 4}]}`

pub fn high_street() -> Street { Street.from_json(street_json) }
