fn pulses(count: Size, period: Size) -> Detector {
  var detector = Detector.new()
  for i in 0..count {
    expect detector.switch(i * period, true) and detector.switch(i * period + 100, false)
  }

  detector
}

fn trusts(detector: Detector, now: Time) -> List<Trust> {
  to_arrivals(detector.readings, find_fault(detector.readings, now), 0)
    .map(arrival => arrival.trust)
}

test "a reading is pending until the detector turns off" {
  var detector = pulses(1, 0)
  expect detector.switch(1000, true)
  expect trusts(detector, 181_000) == [:sound, :pending]
  expect detector.switch(181_000, false)
  expect trusts(detector, 999_000) == [:sound, :sound]
}

test "a detector that stays on for over three minutes is stuck, even once it has turned off" {
  var detector = pulses(1, 0)
  expect detector.switch(1000, true)
  expect trusts(detector, 181_001) == [:stuck, :stuck]
  expect detector.switch(181_001, false)
  expect find_fault(detector.readings, 999_000) == :stuck_on
}

test "repeating that it's on doesn't hide a stuck detector" {
  var detector = Detector.new()
  for minute in 0..5 { expect detector.switch(minute * 60_000, true) }
  expect trusts(detector, 240_000) == [:stuck]
}

test "an off that reaches the log after the next on doesn't hide a stuck detector" {
  var detector = Detector.new()
  for (at, is_on) in [(0, true), (5000, true), (300, false), (400_000, false)] {
    _ = detector.switch(at, is_on)
  }

  expect find_fault(detector.readings, 400_000) == :stuck_on
}

test "ten readings in five seconds are chatter, and dense traffic isn't" {
  expect find_fault(pulses(10, 555).readings, 9000) == :chattering
  expect find_fault(pulses(10, 556).readings, 9000) is none
  expect find_fault(pulses(9, 200).readings, 9000) is none
  expect find_fault(pulses(100, 1000).readings, 100_000) is none
}

test "a fault that crosses the edge of a period is found" {
  chatter = pulses(10, 500)
  expect find_fault(chatter.readings_near(-9000, 0), 9000) == :chattering
  expect find_fault(chatter.readings_near(4500, 9000), 9000) == :chattering
  expect chatter.readings_near(20_000, 30_000).is_empty()

  var held = Detector.new()
  expect held.switch(0, true)
  expect find_fault(held.readings_near(500_000, 600_000), 600_000) == :stuck_on
}

test "a switch from before the latest one is refused" {
  var detector = pulses(1, 0)
  expect not detector.switch(99, true)
  expect detector == pulses(1, 0)
}
