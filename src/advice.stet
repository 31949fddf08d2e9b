// Tries each small shift of a junction's timing against the recorded arrivals, and picks one.
import ./street { Approach }
import ./survey { Sample }

pub const max_shift = 15

// Seconds by which all of a junction's lamp changes come later, or earlier if it's negative.
pub type Shift = Int where -max_shift <= it <= max_shift

// With fewer cycles than this, a bunch of traffic can't be told from chance.
pub const min_cycles = 5

// Junctions whose cycles differ by more than this drift apart, so that no shift would last.
const max_drift_ms = 1000

// An approach that a junction's timing affects: one of its own, or the next one along.
pub data Leg { approach: Approach, is_next: Bool, samples: List<Sample> }

// What a shift would have done on one leg. `gained` vehicles would have met green instead of
// another color, and `lost` ones the reverse.
pub data Effect { vehicles: Size, on_green: Size, gained: Size, lost: Size, observed_ms: Size }

// It has an effect for each leg.
pub data Trial { shift: Shift, effects: List<Effect> }

pub type Advice = shift(Shift) | keep | too_little_data(Approach) | out_of_step

// Legs are compared by the hour, since they may not have the same number of cycles that count.
pub fn Effect.hourly_gain(self) -> Int {
  if @observed_ms == 0 { 0 } else { (@gained - @lost) * 3_600_000 / @observed_ms }
}

pub fn Trial.hourly_gain(self) -> Int { @effects.sum(effect => effect.hourly_gain()) }

// Returns whether the gain is more than chance would give. If the shift made no real difference,
// each vehicle that changed would be a coin toss, so this asks for three standard deviations.
pub fn Trial.is_clear_gain(self) -> Bool {
  net = @effects.sum(effect => effect.gained - effect.lost)
  changed = @effects.sum(effect => effect.gained + effect.lost)
  @hourly_gain() > 0 and net > 0 and net * net >= 9 * changed
}

// Each cycle is slid by itself, and wraps around, so that nothing outside the samples is consulted.
fn effect_on(leg: Leg, shift: Shift) -> Effect {
  // At the next junction the lamps stay put, and it's the traffic that comes later. That's the same
  // as its lamps changing earlier.
  ms = 1000 * if leg.is_next { -shift } else { shift }
  var total = Effect { vehicles: 0, on_green: 0, gained: 0, lost: 0, observed_ms: 0 }
  for sample in leg.samples {
    slid = sample.cycle.shifted(ms)
    total.observed_ms += sample.cycle.length()
    for at in sample.times {
      was_green = sample.cycle.color_at(at) is :green
      is_green = slid.repeating_color(at) is :green
      total.vehicles += 1
      if was_green { total.on_green += 1 }
      if is_green and not was_green { total.gained += 1 }
      if was_green and not is_green { total.lost += 1 }
    }
  }

  total
}

// Returns a trial of each shift, from the earliest to the latest.
pub fn try_shifts(legs: [Leg]) -> List<Trial> {
  var trials = List<Trial>()
  for shift in -max_shift..=max_shift {
    trials.push(Trial { shift, effects: legs.map(leg => effect_on(leg, shift)) })
  }

  trials
}

pub fn Leg.has_enough_data(self) -> Bool {
  @samples.size >= min_cycles and @samples.any(sample => not sample.times.is_empty())
}

fn Leg.median_cycle_ms(self) -> Int {
  @samples.map(sample => sample.cycle.length()).sorted()[(@samples.size - 1) / 2]
}

pub fn advise(legs: [Leg], trials: [Trial]) -> Advice {
  // A suggested shift gains vehicles over all of the legs together, and none of them is unseen.
  claim if result is :shift(shift) {
    (any trial in trials { trial.shift == shift and trial.hourly_gain() > 0 })
      and every leg in legs { leg.samples.size >= 5 }
  }

  if legs.first_where(leg => not leg.has_enough_data()) is some(unseen) {
    return :too_little_data(unseen.approach)
  }

  lengths = legs.map(leg => leg.median_cycle_ms())
  if lengths.any(one => lengths.any(other => one - other > max_drift_ms)) { return :out_of_step }

  if best_trial(trials) is some(best) { :shift(best.shift) } else { :keep }
}

// Returns the largest clear gain, and of equal ones, the smallest shift.
fn best_trial(trials: [Trial]) -> Trial? {
  claim if result is some(best) { trials.has(best) and best.hourly_gain() > 0 }
  claim every trial in trials {
    if trial.is_clear_gain() {
      result is some(best) and best.hourly_gain() >= trial.hourly_gain()
    }
  }

  trials
    .filter(trial => trial.is_clear_gain())
    .max_by(trial => (trial.hourly_gain(), -trial.shift.abs()))
}
