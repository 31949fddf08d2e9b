import ./cycle { Cycle }

// Cycles that are red for 30 s and then green until a 3 s amber, with vehicles at these seconds.
fn leg_with(seconds: [Int], is_next: Bool = false, cycles: Size = 10, length: Int = 60) -> Leg {
  samples = List.filled_by(cycles, i => {
    start = i * length * 1000
    end = start + length * 1000
    Sample {
      cycle: Cycle { start, green_at: start + 30_000, amber_at: end - 3000, end },
      times: seconds.map(second => start + second * 1000),
    }
  })

  Leg {
    approach: Approach { junction: if is_next { 1 } else { 0 }, direction: :onward },
    is_next,
    samples,
  }
}

fn advice_for(legs: [Leg]) -> Advice { advise(legs, try_shifts(legs)) }

test "the smallest shift that catches a bunch is suggested" {
  expect advice_for([leg_with([24, 26, 28])]) == :shift(-6)
  expect advice_for([leg_with([57, 59, 2])]) == :shift(6)
}

test "traffic that already meets green, or is spread evenly, needs no shift" {
  expect advice_for([leg_with([35, 40, 45])]) == :keep
  expect advice_for([leg_with(List.filled_by(60, second => second))]) == :keep
}

test "a shift isn't suggested if the other direction would lose more" {
  expect advice_for([leg_with([25]), leg_with([55, 56])]) == :keep
}

test "an earlier green sends traffic to the next junction earlier" {
  expect advice_for([leg_with([25]), leg_with([31, 32], is_next: true)]) == :keep
  expect advice_for([leg_with([45]), leg_with([27], is_next: true)]) == :shift(3)
}

test "a gain that chance could explain isn't suggested" {
  expect advice_for([leg_with([29], cycles: 8)]) == :keep
  expect advice_for([leg_with([29], cycles: 9)]) == :shift(-1)
}

test "a leg with fewer cycles weighs as much by the hour" {
  expect effect_on(leg_with([29], cycles: each(5, 20)), -1).hourly_gain() == 60
}

test "a loss that was seen for fewer cycles still puts a gain in doubt" {
  // It's 180 an hour less 120, give or take 43.
  legs = [leg_with([27, 28, 29], cycles: 29), leg_with([30, 30], is_next: true, cycles: 5)]
  expect advice_for(legs) == :keep
}

test "a small loss that was seen for more cycles doesn't hide a clear gain" {
  // It's 360 an hour less 60, give or take 67.
  legs = [leg_with([30], cycles: 29), leg_with(List.filled(6, 29), is_next: true, cycles: 5)]
  expect advice_for(legs) == :shift(1)
}

test "there's no advice if a leg can't be seen" {
  unseen = each(leg_with([40], is_next: true, cycles: 4), leg_with([], is_next: true))
  expect advice_for([leg_with([24, 26, 28]), unseen]) == :too_little_data(unseen.approach)
}

test "there's no advice between junctions whose cycles differ" {
  expect advice_for([leg_with([28]), leg_with([45], is_next: true, length: 62)]) == :out_of_step
  expect advice_for([leg_with([28]), leg_with([45], is_next: true, length: 61)]) == :out_of_step
  expect advice_for([leg_with([28]), leg_with([45], is_next: true, length: 60)]) == :shift(-2)
}

test "a detector that's out ranks after too little data, and before cycles that differ" {
  here = Leg { ..leg_with([28]), detector_out: "b" }
  next = Leg { ..leg_with([45], is_next: true, length: 62), detector_out: "a" }
  expect advice_for([here, next]) == :detector_out(here.approach, "b")
  expect advice_for([leg_with([28]), next]) == :detector_out(next.approach, "a")
  expect advice_for([here, leg_with([], is_next: true)]) == :too_little_data(next.approach)
}

test "a length that varies on any leg stops the advice, and ranks after every other reason" {
  here = leg_with([28])
  next = Leg { ..leg_with([45], is_next: true), length_varies: true }
  expect advice_for([here, next]) == :length_varies
  expect advice_for([leg_with([28], length: 62), next]) == :out_of_step
  expect advice_for([here, Leg { ..next, detector_out: "a" }]) == :detector_out(next.approach, "a")
  expect advice_for([leg_with([]), next]) == :too_little_data(here.approach)
}

type Second = Int where 0 <= it < 60

test "an estimate agrees with turning a dial of the cycle's seconds" (
  seconds: List<Second>,
  shift: Shift,
  is_next: Bool,
) {
  dial = "r".repeat(30) + "g".repeat(27) + "aaa"

  // Here the dial turns under the vehicles. At the next junction, the vehicles move around it.
  turned = if shift >= 0 {
    dial[60 - shift..] + dial[..60 - shift]
  } else {
    dial[-shift..] + dial[..-shift]
  }

  after = seconds.count(second => {
    'g' == if is_next { dial[(second + shift + 60) % 60] } else { turned[second] }
  })

  found = effect_on(leg_with(seconds.map(second => Int(second)), is_next, cycles: 2), shift)
  expect found.vehicles == 2 * seconds.size
  expect found.on_green == 2 * seconds.count(second => dial[second] == 'g')
  expect found.on_green + found.gained - found.lost == 2 * after
}

type Changes = Int where 0 <= it <= 200
type Seconds = Int where 200 <= it <= 3600

test "a gain is clear just when it's three of its own standard deviations" (
  legs: [(Changes, Changes, Seconds); 4],
) {
  effects = legs.map(((gained, lost, seconds)) => Effect {
    vehicles: gained + lost,
    on_green: lost,
    gained,
    lost,
    observed_ms: seconds * 1000,
  })

  // Each vehicle that changes is a coin toss, for a stake of so many vehicles an hour.
  var gain = 0.0, variance = 0.0
  for (gained, lost, seconds) in legs {
    stake = 3600.0 / F64(seconds)
    gain += F64(gained - lost) * stake
    variance += F64(gained + lost) * stake * stake
  }

  // Rounding may decide a tie, and other tests have the exact ones.
  margin = gain - 3.0 * variance.sqrt()
  if margin.abs() > 0.01 {
    expect Trial { shift: 1, effects }.is_clear_gain() == (margin > 0.0)
  }
}

type Excess = Int where 0 <= it <= 1200

test "there's advice just if no two legs drift over 5 s apart in ten cycles" (
  excesses: [Excess; 4],
) {
  legs = excesses.map(ms => {
    var leg = leg_with([28])
    for i, edit sample in leg.samples {
      slid = sample.cycle.shifted(i * ms)
      sample = Sample { cycle: Cycle { ..slid, end: slid.end + ms }, times: [slid.start + 28_000] }
    }

    leg
  })

  ends = legs.map(leg => leg.samples[9].cycle.end).sorted()
  expect advice_for(legs) == if ends[3] - ends[0] > 5000 { :out_of_step } else { :shift(-2) }
}
