// Estimates what shifting several junctions together would do.
import ./advice {
  Effect, Shift, Slide, gain_is_of, gain_of, max_slide, no_delay_gains_nothing, slide_lamps,
  total_of,
}
import ./report { Report, fits_in, samples_at }
import ./street { Direction }
import ./survey { Sample }

// The road that leads onward to a junction, or on from the last one. What its traffic gains, in
// both directions, depends only on the shifts at its two ends. That's listed for each difference
// between them.
pub data Stretch { gains: List<Int> } where gains.size == 2 * max_slide + 1

// Beyond the ends of the street, nothing is shifted.
pub fn shift_at(shifts: [Shift], junction: Int) -> Shift { shifts.get(junction) else 0 }

// An approach's lamps slide by its own junction's shift, less that of the junction before it.
pub spec fn slide_at(shifts: [Shift], junction: Int, direction: Direction) -> Int {
  source = if direction is :onward { junction - 1 } else { junction + 1 }
  (shifts.get(junction) else 0) - (shifts.get(source) else 0)
}

spec fn approach_gain(current: Report, junction: Int, direction: Direction, slide: Int) -> Int {
  if not (0 <= junction < current.assessments.size) { return 0 }
  gain_of(samples_at(current.assessments, junction, direction), -1000 * slide)
}

// Adds every approach's hourly gain, once.
pub spec fn total(current: Report, shifts: [Shift]) -> Int { total_from(current, shifts, 0) }

pub spec fn total_from(current: Report, shifts: [Shift], first: Int) -> Int {
  decreases current.assessments.size - first

  if first >= current.assessments.size { return 0 }
  approach_gain(current, first, :onward, slide_at(shifts, first, :onward))
    + approach_gain(current, first, :back, slide_at(shifts, first, :back))
    + total_from(current, shifts, first + 1)
}

// The hourly gains of these stretches, where `before` is the shift at the start of the first.
pub spec fn along(road: [Stretch], before: Shift, shifts: [Shift]) -> Int {
  stretch = road.first() else return 0
  shift = shifts.first() else return stretch.gains[30 - before]
  stretch.gains[30 + shift - before] + along(road[1..], shift, shifts[1..])
}

pub spec fn are_effects_of(
  found: [Effect],
  current: Report,
  shifts: [Shift],
  direction: Direction,
) -> Bool {
  found.size == current.assessments.size and every junction, effect in found {
    effect.is_of(
      samples_at(current.assessments, junction, direction),
      -1000 * slide_at(shifts, junction, direction),
    )
  }
}

pub spec fn are_stretches_of(road: [Stretch], current: Report) -> Bool {
  road.size == current.assessments.size + 1 and every shifts: [Shift] {
    if shifts.size == current.assessments.size { along(road, 0, shifts) == total(current, shifts) }
  }
}

// Returns the effect of these shifts on one direction, at each junction.
pub fn effects(current: Report, shifts: [Shift], direction: Direction) -> List<Effect> {
  require shifts.size == current.assessments.size

  claim are_effects_of(result, current, shifts, direction)

  List.filled_by(shifts.size, junction => {
    source = if direction is :onward { junction - 1 } else { junction + 1 }
    slide_lamps(samples(current, junction, direction), shifts[junction] - shift_at(shifts, source))
  })
}

// Returns the stretch before each junction, and then the one after the last.
pub fn stretches(current: Report) -> List<Stretch> {
  claim are_stretches_of(result, current) by {
    prove every shifts: [Shift] {
      if shifts.size == current.assessments.size {
        along(result, 0, shifts) == total(current, shifts)
      }
    } by {
      stretches_add_up(result, current, shifts, 0)
    }
  }

  List.filled_by(current.assessments.size + 1, next => Stretch {
    gains: List.filled_by(2 * max_slide + 1, i => {
      gain_at(current, next, :onward, i - max_slide)
        + gain_at(current, next - 1, :back, max_slide - i)
    }),
  })
}

// Returns the hourly gain when the junctions before and after it are shifted by these amounts.
pub fn Stretch.gain(self, before: Shift, after: Shift) -> Int { @gains[after - before + max_slide] }

// Beyond the ends of the street, there's no approach to gain anything.
fn gain_at(current: Report, junction: Int, direction: Direction, slide: Slide) -> Int {
  claim result == approach_gain(current, junction, direction, slide)

  if not (0 <= junction < current.assessments.size) { return 0 }

  // The table has already tried the smaller half of the slides.
  if Shift.of(slide) is some(shift) {
    return current.assessments[junction].trial(shift).effects[Int(direction)].hourly_gain()
  }

  slide_lamps(samples(current, junction, direction), slide).hourly_gain()
}

fn samples(current: Report, junction: Size, direction: Direction) -> [Sample] {
  claim result == samples_at(current.assessments, junction, direction)

  current.assessments[junction].legs[Int(direction)].samples
}

proof fn stretches_add_up(road: [Stretch], current: Report, shifts: [Shift], first: Int) {
  require shifts.size == current.assessments.size,
    road.size == shifts.size + 1,
    0 <= first <= shifts.size
  require every next, stretch in road {
    every i, gain in stretch.gains {
      gain
        == approach_gain(current, next, :onward, i - 30)
          + approach_gain(current, next - 1, :back, 30 - i)
    }
  }

  decreases shifts.size - first

  claim along(road[first..], shifts.get(first - 1) else 0, shifts[first..])
    == total_from(current, shifts, first)
      + approach_gain(current, first - 1, :back, slide_at(shifts, first - 1, :back))

  if first < shifts.size { stretches_add_up(road, current, shifts, first + 1) }
}

pub proof fn effects_add_up(
  onward: [Effect],
  back: [Effect],
  current: Report,
  shifts: [Shift],
  first: Int,
) {
  require are_effects_of(onward, current, shifts, :onward),
    are_effects_of(back, current, shifts, :back)
  require 0 <= first <= onward.size
  decreases onward.size - first

  claim total_of(onward[first..]) + total_of(back[first..]) == total_from(current, shifts, first)

  if first < onward.size {
    effects_add_up(onward, back, current, shifts, first + 1)

    // This junction's onward effect is the gain that the total has for it.
    gain_is_of(
      onward[first],
      samples_at(current.assessments, first, :onward),
      -1000 * slide_at(shifts, first, :onward),
    )

    // The other direction goes the same way.
    gain_is_of(
      back[first],
      samples_at(current.assessments, first, :back),
      -1000 * slide_at(shifts, first, :back),
    )
  }
}

pub spec fn moves_only(shifts: [Shift], junction: Int) -> Bool {
  every other, shift in shifts { other == junction or shift == 0 }
}

// A plan that moves one junction has the total that the table gives for that shift.
pub proof fn agrees_with_table(current: Report, shifts: [Shift], junction: Size) {
  require shifts.size == current.assessments.size,
    junction < shifts.size,
    moves_only(shifts, junction)

  claim total(current, shifts)
    == current.assessments[junction].trials[shifts[junction] + 15].total()

  shift = shifts[junction]
  assessment = current.assessments[junction]
  unfold fits_in(current.assessments, junction)
  effects = assessment.trials[shift + 15].effects
  only_four_slide(current, shifts, junction, 0)
  prove assessment.trials[shift + 15].is_of(assessment.legs)
  prove every i, leg in assessment.legs {
    effects[i].gain() == approach_gain(
      current,
      leg.approach.junction,
      leg.approach.direction,
      if i < 2 { shift } else { -shift },
    )
  } by {
    gain_is_of(effects[i], leg.samples, if i < 2 { -1000 * shift } else { 1000 * shift })
  }

  cases junction > 0, junction + 1 < shifts.size
}

proof fn only_four_slide(current: Report, shifts: [Shift], junction: Size, first: Int) {
  require shifts.size == current.assessments.size,
    junction < shifts.size,
    moves_only(shifts, junction)
  require first >= 0
  decreases shifts.size - first

  spec shift = shifts[junction]
  claim total_from(current, shifts, first)
    == (if first < junction { approach_gain(current, junction - 1, :back, -shift) } else { 0 })
      + (if first <= junction {
        approach_gain(current, junction, :onward, shift)
          + approach_gain(current, junction, :back, shift)
      } else {
        0
      })
      + if first <= junction + 1 {
        approach_gain(current, junction + 1, :onward, -shift)
      } else {
        0
      }

  if first < shifts.size {
    only_four_slide(current, shifts, junction, first + 1)
    no_delay_gains_nothing(samples_at(current.assessments, first, :onward))
    no_delay_gains_nothing(samples_at(current.assessments, first, :back))
  }
}

pub proof fn nothing_gains_nothing(current: Report, shifts: [Shift], first: Int) {
  require every shift in shifts { shift == 0 }
  decreases current.assessments.size - first

  claim total_from(current, shifts, first) == 0

  if first < current.assessments.size {
    nothing_gains_nothing(current, shifts, first + 1)
    no_delay_gains_nothing(samples_at(current.assessments, first, :onward))
    no_delay_gains_nothing(samples_at(current.assessments, first, :back))
  }
}
