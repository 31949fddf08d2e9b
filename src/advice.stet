// Tries each small shift of a junction's timing against the recorded arrivals, and picks one.
import ./cycle { Cycle, Time, is_median }
import ./street { Approach }
import ./survey { Sample }

pub const max_shift = 15

// Seconds by which all of a junction's lamp changes come later, or earlier if it's negative.
pub type Shift = Int where -max_shift <= it <= max_shift

// Seconds by which an approach's lamps change later, against its traffic. They may be shifted one
// way, and the junction that the traffic comes from the other.
pub const max_slide = 2 * max_shift
pub type Slide = Int where -max_slide <= it <= max_slide

// With fewer cycles than this, a bunch of traffic can't be told from chance.
pub const min_cycles = 5

// Junctions whose cycles differ by more than this drift apart, so that no shift would last.
const max_drift_ms = 500

// An approach that a junction's timing affects: one of its own, or the next one along.
pub data Leg {
  approach: Approach,
  is_next: Bool,
  samples: List<Sample>,
  detector_out: Text? = none,
  length_varies: Bool = false,
}

// What a shift would have done on one leg. `gained` vehicles would have met green instead of
// another color, and `lost` ones the reverse.
pub data Effect { vehicles: Size, on_green: Size, gained: Size, lost: Size, observed_ms: Size }

// It has an effect for each leg.
pub data Trial { shift: Shift, effects: List<Effect> }

pub type Advice =
  | shift(Shift)
  | keep
  | too_little_data(Approach)
  | detector_out(Approach, Text)
  | out_of_step
  | length_varies
  | out_of_date(since: Time)

// Legs are compared by the hour, since they may not have the same number of cycles that count.
pub fn Effect.hourly_gain(self) -> Int {
  claim result == @gain()

  if @observed_ms == 0 { 0 } else { (@gained - @lost) * 3_600_000 / @observed_ms }
}

pub fn Trial.hourly_gain(self) -> Int {
  claim result == @total()

  total_gain(@effects)
}

pub fn total_gain(effects: [Effect]) -> Int {
  claim result == total_of(effects)

  effects.sum(effect => effect.hourly_gain())
}

// Returns what one vehicle on this leg adds to the hourly gain, in millionths.
fn Effect.stake(self) -> i128 {
  if @observed_ms == 0 { 0 } else { 3_600_000_000_000 / @observed_ms }
}

pub fn Trial.is_clear_gain(self) -> Bool {
  claim result == @beats_chance()

  is_clear_gain(@effects)
}

// Returns whether the hourly gain is more than chance would give. If the shift made no real
// difference, each vehicle that changed would be a coin toss for its leg's stake, so this asks for
// three standard deviations.
pub fn is_clear_gain(effects: [Effect]) -> Bool {
  claim result == beats_chance(effects)

  net = effects.sum(effect => i128(effect.gained - effect.lost) * effect.stake())
  variance =
    effects.sum(effect => i128(effect.gained + effect.lost) * effect.stake() * effect.stake())
  total_gain(effects) > 0 and net > 0 and net * net >= 9 * variance
}

// The instant is in the green of this cycle, had that run over and over.
spec fn meets_green(subject: Cycle, at: Int) -> Bool {
  subject.start < subject.end
    and subject.green_at
      <= subject.start + (at - subject.start).floor_mod(subject.end - subject.start)
      < subject.amber_at
}

// Counts the vehicles that a delay would bring into green, and those that it would take out of it.
spec fn won(subject: Cycle, times: [Time], delay_ms: Int) -> Int {
  times.count(at => not meets_green(subject, at) and meets_green(subject, at + delay_ms))
}

spec fn lost(subject: Cycle, times: [Time], delay_ms: Int) -> Int {
  times.count(at => meets_green(subject, at) and not meets_green(subject, at + delay_ms))
}

pub spec fn Effect.is_of(self, samples: [Sample], delay_ms: Int) -> Bool {
  @vehicles == samples.sum(each => each.times.size)
    and @on_green == samples.sum(each => each.times.count(at => meets_green(each.cycle, at)))
    and @gained == samples.sum(each => won(each.cycle, each.times, delay_ms))
    and @lost == samples.sum(each => lost(each.cycle, each.times, delay_ms))
    and @observed_ms == samples.sum(each => each.cycle.end - each.cycle.start)
}

// The vehicles an hour that the delay would bring into green, less those that it would take out.
pub spec fn gain_of(samples: [Sample], delay_ms: Int) -> Int {
  opaque

  observed_ms = samples.sum(each => each.cycle.end - each.cycle.start)
  net = samples.sum(each => won(each.cycle, each.times, delay_ms))
    - samples.sum(each => lost(each.cycle, each.times, delay_ms))
  if observed_ms == 0 { 0 } else { net * 3_600_000 / observed_ms }
}

pub proof fn gain_is_of(effect: Effect, samples: [Sample], delay_ms: Int) {
  require effect.is_of(samples, delay_ms)

  claim effect.gain() == gain_of(samples, delay_ms)
}

pub proof fn no_delay_gains_nothing(samples: [Sample]) { claim gain_of(samples, 0) == 0 }

// After a shift, vehicles come earlier in a cycle of that junction, and later in one of the next.
spec fn Leg.delay_ms(self, shift: Int) -> Int {
  if @is_next { 1000 * shift } else { -1000 * shift }
}

// There's a trial of each shift up to 15 s either way, with its effect on each of these legs.
pub spec fn are_trials_of(trials: [Trial], legs: [Leg]) -> Bool {
  trials.size == 31 and every i, trial in trials { trial.shift == i - 15 and trial.is_of(legs) }
}

pub spec fn Trial.is_of(self, legs: [Leg]) -> Bool {
  @effects.size == legs.size
    and every i, leg in legs { @effects[i].is_of(leg.samples, leg.delay_ms(@shift)) }
}

fn effect_on(leg: Leg, shift: Shift) -> Effect {
  claim result.is_of(leg.samples, leg.delay_ms(shift))

  // At the next junction the lamps stay put, and it's the traffic that comes later. That's the same
  // as its lamps changing earlier.
  slide_lamps(leg.samples, if leg.is_next { -shift } else { shift })
}

// Each cycle is slid by itself, and wraps around, so that nothing outside the samples is consulted.
pub fn slide_lamps(samples: [Sample], slide: Slide) -> Effect {
  claim result.is_of(samples, -1000 * slide)

  ms = 1000 * slide
  var total = Effect { vehicles: 0, on_green: 0, gained: 0, lost: 0, observed_ms: 0 }
  for done, sample in samples {
    invariant total.is_of(samples[..done], -ms)

    slid = sample.cycle.shifted(ms)
    total.observed_ms += sample.cycle.length()
    spec before = total
    for i, at in sample.times {
      invariant total.on_green
        == before.on_green + sample.times[..i].count(each => meets_green(sample.cycle, each))
      invariant total.gained == before.gained + won(sample.cycle, sample.times[..i], -ms)
      invariant total.lost == before.lost + lost(sample.cycle, sample.times[..i], -ms)

      was_green = sample.cycle.color_at(at) is :green
      is_green = slid.repeating_color(at) is :green
      prove was_green == meets_green(sample.cycle, at)
      prove is_green == meets_green(sample.cycle, at - ms)
      total.vehicles += 1
      if was_green { total.on_green += 1 }
      if is_green and not was_green { total.gained += 1 }
      if was_green and not is_green { total.lost += 1 }
    }
  }

  total
}

// Returns a trial of each shift, from the earliest to the latest.
pub fn try_shifts(legs: [Leg]) -> List<Trial> {
  claim are_trials_of(result, legs)

  var trials = List<Trial>()
  for shift in -max_shift..=max_shift {
    trials.push(Trial { shift, effects: legs.map(leg => effect_on(leg, shift)) })
  }

  trials
}

pub fn Leg.has_enough_data(self) -> Bool {
  @samples.size >= min_cycles and @samples.any(sample => not sample.times.is_empty())
}

fn Leg.median_cycle_ms(self) -> Int {
  require not @samples.is_empty()

  claim is_median(result, @samples.map(sample => sample.cycle))

  (cycle.median(@samples.map(sample => sample.cycle)) else panic("there's a sample")).length()
}

// The leg has five cycles that count, and a vehicle in them.
pub spec fn Leg.is_seen(self) -> Bool {
  @samples.size >= 5 and any sample in @samples { sample.times.size > 0 }
}

pub spec fn Effect.gain(self) -> Int {
  if @observed_ms == 0 { 0 } else { (@gained - @lost) * 3_600_000 / @observed_ms }
}

// The vehicles an hour that are gained on all of the legs together, less those that are lost.
pub spec fn total_of(effects: [Effect]) -> Int { effects.sum(each => each.gain()) }

pub spec fn Trial.total(self) -> Int { total_of(@effects) }

// One vehicle in the time that was observed is this many in a million hours.
spec fn Effect.weight(self) -> Int {
  if @observed_ms == 0 { 0 } else { 1_000_000 * 3_600_000 / @observed_ms }
}

pub spec fn beats_chance(effects: [Effect]) -> Bool {
  net = effects.sum(each => (each.gained - each.lost) * each.weight())
  variance = effects.sum(each => (each.gained + each.lost) * each.weight() * each.weight())
  total_of(effects) > 0 and net > 0 and net * net >= 9 * variance
}

spec fn Trial.beats_chance(self) -> Bool { beats_chance(@effects) }

// A tie goes to the smaller shift, and then to the earlier.
spec fn Trial.is_best_of(self, trials: [Trial]) -> Bool {
  @beats_chance() and every other in trials {
    if other.beats_chance() {
      other.total() < @total()
        or other.total() == @total() and (@shift.abs(), @shift) <= (other.shift.abs(), other.shift)
    }
  }
}

// The conditions for these kinds of advice never hold together, so a clear gain is never kept back.
// Whether it's out of date doesn't depend on the legs, and is decided afterward.
pub spec fn Advice.is_due(self, legs: [Leg], trials: [Trial]) -> Bool {
  are_seen = every leg in legs { leg.is_seen() }
  are_whole = are_seen and every leg in legs { leg.detector_out is none }
  are_in_step = are_whole and every one in legs {
    every other in legs { one.median_cycle_ms() - other.median_cycle_ms() <= 500 }
  }

  are_steady = are_in_step and every leg in legs { not leg.length_varies }

  match self {
    :too_little_data(approach) => any leg in legs { leg.approach == approach and not leg.is_seen() }
    :detector_out(approach, name) => are_seen
      and legs.first_where(leg => leg.detector_out is not none) is some(first)
      and first.approach == approach
      and first.detector_out == name
    :out_of_step => are_whole and not are_in_step
    :length_varies => are_in_step and not are_steady
    :out_of_date(_) => false
    :keep => are_steady and every trial in trials { not trial.beats_chance() }
    :shift(shift) => are_steady
      and any trial in trials { trial.shift == shift and trial.is_best_of(trials) }
  }
}

pub fn advise(legs: [Leg], trials: [Trial]) -> Advice {
  proved require are_trials_of(trials, legs)

  claim result.is_due(legs, trials)

  // A suggested shift gains vehicles over all of the legs together, and none of them is unseen.
  // This follows from `is_due`, but stays as a second check of the harm that matters most, in case
  // a slip there or in `beats_chance` matched one in the code.
  claim if result is :shift(shift) {
    (any trial in trials { trial.shift == shift and trial.hourly_gain() > 0 })
      and every leg in legs { leg.samples.size >= 5 }
  }

  if legs.first_where(leg => not leg.has_enough_data()) is some(unseen) {
    return :too_little_data(unseen.approach)
  }

  for leg in legs {
    if leg.detector_out is some(name) { return :detector_out(leg.approach, name) }
  }

  lengths = legs.map(leg => leg.median_cycle_ms())
  if lengths.any(one => lengths.any(other => one - other > max_drift_ms)) { return :out_of_step }
  if legs.any(leg => leg.length_varies) { return :length_varies }

  if best_trial(trials) is some(best) { :shift(best.shift) } else { :keep }
}

// Returns the largest clear gain, and of equal ones, the smallest shift.
fn best_trial(trials: [Trial]) -> Trial? {
  proved require every i, trial in trials { trial.shift == i - 15 }

  claim if result is some(best) {
    best.is_best_of(trials)
  } else {
    every trial in trials { not trial.beats_chance() }
  }

  trials
    .filter(trial => trial.is_clear_gain())
    .max_by(trial => (trial.hourly_gain(), -trial.shift.abs()))
}
