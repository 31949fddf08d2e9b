// One plan for the whole street: which junctions to move, and by how much.
import ./advice { Effect, Shift, beats_chance, total_of }
import ./joint {
  Stretch, agrees_with_table, are_effects_of, are_stretches_of, effects_add_up, moves_only,
  nothing_gains_nothing, total,
}
import ./report { Assessment, Report, fits_in }
import ./search { is_allowed, moves_in, wins }
import ./steps { Step, are_steps_to }

// Apart from the steps, each list has an item for each junction.
pub data Plan {
  may_move: List<Bool>,
  shifts: List<Shift>,
  // What the whole plan does to each direction.
  onward: List<Effect>,
  back: List<Effect>,
  steps: List<Step>,
}

spec fn scores_highest(best: [Shift], current: Report, may_move: [Bool]) -> Bool {
  is_allowed(best, may_move) and every other: [Shift] {
    if is_allowed(other, may_move) {
      wins(best, total(current, best), other, total(current, other))
    }
  }
}

// Returns the gain of the table's suggestion, if there is one and the junction may move.
spec fn suggested_gain(assessments: [Assessment], may_move: [Bool], junction: Int) -> Int? {
  assessment = try assessments.get(junction)
  :shift(shift) = assessment.advice else return none
  if may_move.get(junction) == true {
    (try assessment.trials.get(shift + 15)).total()
  } else {
    none
  }
}

// No other suggestion gains more, and no earlier one gains as much.
spec fn suggests_most(assessments: [Assessment], may_move: [Bool], junction: Int) -> Bool {
  suggested_gain(assessments, may_move, junction) is some(gain)
    and every other in 0..assessments.size {
      if suggested_gain(assessments, may_move, other) is some(theirs) {
        theirs < gain or theirs == gain and junction <= other
      }
    }
}

spec fn is_fallback(shifts: [Shift], assessments: [Assessment], may_move: [Bool]) -> Bool {
  (any junction, shift in shifts {
    suggests_most(assessments, may_move, junction)
      and assessments.get(junction)?.advice == :shift(shift)
      and moves_only(shifts, junction)
  })
    or every junction, shift in shifts {
      shift == 0 and suggested_gain(assessments, may_move, junction) is none
    }
}

// These are the shifts with the highest score if their gain is clear, and otherwise the fallback.
spec fn are_due(shifts: [Shift], current: Report, may_move: [Bool]) -> Bool {
  opaque

  any best: [Shift], onward: [Effect], back: [Effect] {
    scores_highest(best, current, may_move)
      and are_effects_of(onward, current, best, :onward)
      and are_effects_of(back, current, best, :back)
      and if beats_chance(onward + back) {
        shifts == best
      } else {
        is_fallback(shifts, current.assessments, may_move)
      }
  }
}

pub spec fn Plan.is_for(self, current: Report, held: [Bool]) -> Bool {
  held.size == current.assessments.size
    and @may_move.size == held.size
    and (every junction, assessment in current.assessments {
      @may_move[junction] == (not held[junction] and assessment.advice is :shift(_) | :keep)
    })
    and are_due(@shifts, current, @may_move)
    and are_effects_of(@onward, current, @shifts, :onward)
    and are_effects_of(@back, current, @shifts, :back)
    and any road: [Stretch] {
      are_stretches_of(road, current) and are_steps_to(@steps, road, @shifts)
    }
}

// What the technician relies on, whatever the rule for choosing is. Nothing moves that's held or
// has no advice. If anything moves, there's a gain, and no free junction's own suggestion gains
// more.
pub spec fn Plan.does_no_harm(self, current: Report, held: [Bool]) -> Bool {
  gain = total_of(@onward + @back)
  held.size == current.assessments.size
    and @shifts.size == held.size
    and every junction, assessment in current.assessments {
      (@shifts[junction] == 0
          or not held[junction] and assessment.advice is :shift(_) | :keep and gain > 0)
        and if assessment.advice is :shift(shift) and not held[junction] {
          assessment.trials.get(shift + 15) is some(trial) and gain >= trial.total()
        }
    }
}

pub fn Plan.new(current: Report, held: [Bool]) -> Plan {
  require held.size == current.assessments.size

  claim result.is_for(current, held)
  claim result.steps.size == moves_in(result.shifts)
  claim (result.steps.last()?.so_far else 0) == total_of(result.onward + result.back) by {
    effects_add_up(result.onward, result.back, current, result.shifts, 0)
  }

  claim result.does_no_harm(current, held) by {
    effects_add_up(result.onward, result.back, current, result.shifts, 0)
    prove every junction, assessment in current.assessments { assessment.trials.size == 31 } by {
      unfold fits_in(current.assessments, junction)
    }
  }

  may_move = List.filled_by(held.size, junction => {
    not held[junction] and current.assessments[junction].advice is :shift(_) | :keep
  })

  stretches = joint.stretches(current)
  shifts = choose_shifts(current, stretches, may_move)
  proof nothing_gains_nothing(current, shifts.map(_ => Shift(0)), 0)
  Plan {
    onward: joint.effects(current, shifts, :onward),
    back: joint.effects(current, shifts, :back),
    steps: steps.in_order(stretches, shifts),
    may_move,
    shifts,
  }
}

pub fn Plan.hourly_gain(self) -> Int {
  claim result == total_of(@onward + @back)

  advice.total_gain(@onward + @back)
}

fn choose_shifts(current: Report, stretches: [Stretch], may_move: [Bool]) -> List<Shift> {
  proved require may_move.size == current.assessments.size, are_stretches_of(stretches, current)

  claim are_due(result, current, may_move)
  claim is_allowed(result, may_move)
  claim total(current, result) > 0 or every shift in result { shift == 0 }
  claim every junction in 0..may_move.size {
    if suggested_gain(current.assessments, may_move, junction) is some(gain) {
      total(current, result) >= gain
    }
  }

  best = search.best_shifts(stretches, may_move)
  prove scores_highest(best, current, may_move)
  (onward, back) = (joint.effects(current, best, :onward), joint.effects(current, best, :back))
  proof effects_add_up(onward, back, current, best, 0)
  if advice.is_clear_gain(onward + back) {
    prove every junction in 0..may_move.size {
      if suggested_gain(current.assessments, may_move, junction) is some(gain) {
        total(current, best) >= gain
      }
    } by {
      beats_suggestion(best, current, may_move, junction)
    }

    return best
  }

  var shifts = List.filled(may_move.size, Shift(0))
  if best_suggestion(current.assessments, may_move) is some((junction, shift)) {
    shifts[junction] = shift
    proof agrees_with_table(current, shifts, junction)
  }

  shifts
}

// Returns the junction whose own suggestion gains the most, or the first of those that do.
fn best_suggestion(assessments: [Assessment], may_move: [Bool]) -> (Size, Shift)? {
  proved require may_move.size == assessments.size,
    every junction in 0..assessments.size { fits_in(assessments, junction) }

  claim if result is some((junction, shift)) {
    suggests_most(assessments, may_move, junction) and assessments[junction].advice == :shift(shift)
  } else {
    every junction in 0..assessments.size {
      suggested_gain(assessments, may_move, junction) is none
    }
  }

  var suggestions = List<(Size, Shift)>()
  for junction, assessment in assessments {
    invariant every (earlier, shift) in suggestions {
      earlier < junction and may_move[earlier] and assessments[earlier].advice == :shift(shift)
    }

    invariant every earlier in 0..junction {
      if may_move[earlier] and assessments[earlier].advice is :shift(shift) {
        suggestions.has((earlier, shift))
      }
    }

    if may_move[junction] and assessment.advice is :shift(shift) {
      suggestions.push((junction, shift))
    }
  }

  suggestions.max_by(
    ((junction, shift)) => (assessments[junction].trial(shift).hourly_gain(), -junction)
  )
}

// A suggestion is a plan that pays for one visit, and any other that gains pays for at least one.
proof fn beats_suggestion(best: [Shift], current: Report, may_move: [Bool], junction: Size) {
  require may_move.size == current.assessments.size, junction < may_move.size
  require scores_highest(best, current, may_move), total(current, best) > 0

  claim if suggested_gain(current.assessments, may_move, junction) is some(gain) {
    total(current, best) >= gain
  }

  if current.assessments[junction].advice is :shift(shift) and may_move[junction] {
    still = best.map(_ => Shift(0))
    alone = still.with_item_at(junction, shift)
    agrees_with_table(current, alone, junction)
    if moves_in(best) == 0 { nothing_gains_nothing(current, best, 0) }
  }
}
