{
  "name": "High Street",
  "onward": "East",
  "back": "West",
  "junctions": [
    { "name": "Mill", "held": true },
    { "name": "Church", "travel_seconds": 20, "onward_detectors": ["1"] },
    { "name": "Park", "travel_seconds": 20 }
  ]
}
