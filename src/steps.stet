// Puts a plan's moves in the order to make them. Junctions are retimed one at a time, and traffic
// has to live with each stage.
import ./advice { Shift }
import ./joint { Stretch, along, shift_at }

// `so_far` is the hourly gain of this step together with those before it, which may be a loss.
pub data Step { junction: Size, so_far: Int }

// Returns the shifts that are in force once these steps have been made.
spec fn stage(shifts: [Shift], steps: [Step]) -> [Shift] {
  claim result.size == shifts.size

  last = steps.last() else return shifts.map(_ => Shift(0))
  with_move(stage(shifts, steps[..steps.size - 1]), shifts, last.junction)
}

spec fn with_move(made: [Shift], shifts: [Shift], junction: Int) -> [Shift] {
  if 0 <= junction < min(made.size, shifts.size) {
    made.with_item_at(junction, shifts[junction])
  } else {
    made
  }
}

// It's a move that remains, and has the total that follows. No other that remains would lead to
// more, and no earlier one to as much.
spec fn Step.is_next(self, road: [Stretch], shifts: [Shift], made: [Shift]) -> Bool {
  opaque

  @junction < shifts.size
    and made.get(@junction) != shifts[@junction]
    and @so_far == along(road, 0, with_move(made, shifts, @junction))
    and every other, shift in shifts {
      if made.get(other) != shift {
        theirs = along(road, 0, with_move(made, shifts, other))
        theirs < @so_far or theirs == @so_far and @junction <= other
      }
    }
}

pub spec fn are_steps_to(steps: [Step], road: [Stretch], shifts: [Shift]) -> Bool {
  stage(shifts, steps) == shifts
    and every i, step in steps { step.is_next(road, shifts, stage(shifts, steps[..i])) }
}

// Each step is the remaining move that gains the most, or the first of those that do.
pub fn in_order(stretches: [Stretch], shifts: [Shift]) -> List<Step> {
  require stretches.size == shifts.size + 1
  proved require along(stretches, 0, shifts.map(_ => Shift(0))) == 0

  claim are_steps_to(result, stretches, shifts)

  // Each junction that moves has one step, and the last step's total is the whole plan's.
  claim every junction, shift in shifts {
    result.count(step => step.junction == junction) == if shift == 0 { 0 } else { 1 }
  }

  claim result.size == shifts.count(shift => shift != 0)
  claim (result.last()?.so_far else 0) == along(stretches, 0, shifts)

  var steps = List<Step>(), made = List.filled(shifts.size, Shift(0)), so_far = 0
  loop {
    invariant made == stage(shifts, steps) and so_far == along(stretches, 0, made)
    invariant so_far == (steps.last()?.so_far else 0)
    invariant steps.size == made.count(shift => shift != 0)
    invariant every each, shift in made {
      (shift == 0 or shift == shifts[each])
        and steps.count(step => step.junction == each) == if shift == 0 { 0 } else { 1 }
    }

    junction = next_move(stretches, shifts, made) else return steps
    so_far += gain_from(stretches, made, junction, shifts[junction])
    made[junction] = shifts[junction]
    steps.push(Step { junction, so_far })
  }
}

fn next_move(stretches: [Stretch], shifts: [Shift], made: [Shift]) -> Size? {
  proved require stretches.size == shifts.size + 1, made.size == shifts.size

  claim if result is some(junction) {
    junction < shifts.size and made[junction] != shifts[junction] and every other, shift in shifts {
      if made[other] != shift {
        mine = along(stretches, 0, with_move(made, shifts, junction))
        theirs = along(stretches, 0, with_move(made, shifts, other))
        theirs < mine or theirs == mine and junction <= other
      }
    }
  } else {
    made == shifts
  }

  junctions = List.filled_by(shifts.size, each => Size(each))
  remaining = junctions.filter(each => made[each] != shifts[each])
  prove every other, shift in shifts {
    if made[other] != shift { remaining.has(junctions[other]) }
  }

  remaining.max_by(each => (gain_from(stretches, made, each, shifts[each]), -each))
}

// Returns what this move adds to those that have been made.
fn gain_from(stretches: [Stretch], made: [Shift], junction: Size, shift: Shift) -> Int {
  proved require stretches.size == made.size + 1, junction < made.size

  claim result
      == along(stretches, 0, made.with_item_at(junction, shift)) - along(stretches, 0, made) by {
    changes_two_stretches(stretches, 0, made, junction, shift)
  }

  (before, after) = (shift_at(made, junction - 1), shift_at(made, junction + 1))
  (leading_in, leading_out) = (stretches[junction], stretches[junction + 1])
  leading_in.gain(before, shift)
    - leading_in.gain(before, made[junction])
    + leading_out.gain(shift, after)
    - leading_out.gain(made[junction], after)
}

proof fn changes_two_stretches(
  road: [Stretch],
  start: Shift,
  made: [Shift],
  junction: Int,
  shift: Shift,
) {
  require road.size == made.size + 1, 0 <= junction < made.size
  decreases junction

  spec before = made.get(junction - 1) else start
  spec after = made.get(junction + 1) else 0
  claim along(road, start, made.with_item_at(junction, shift)) - along(road, start, made)
    == road[junction].gains[30 + shift - before]
      - road[junction].gains[30 + made[junction] - before]
      + road[junction + 1].gains[30 + after - shift]
      - road[junction + 1].gains[30 + after - made[junction]]

  if junction > 0 {
    changes_two_stretches(road[1..], made[0], made[1..], junction - 1, shift)
  }
}
