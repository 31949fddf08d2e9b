// Puts a plan's moves in the order to make them. Junctions are retimed one at a time, and traffic
// has to live with each stage.
import ./advice { Shift }
import ./joint { Stretch, shift_at }

// `so_far` is the hourly gain of this step together with those before it, which may be a loss.
pub data Step { junction: Size, so_far: Int }

// Each step is the remaining move that gains the most, or the first of those that do.
pub fn in_order(stretches: [Stretch], shifts: [Shift]) -> List<Step> {
  require stretches.size == shifts.size + 1

  var steps = List<Step>(), made = List.filled(shifts.size, Shift(0)), so_far = 0
  loop {
    junction = List
        .filled_by(shifts.size, each => Size(each))
        .filter(each => made[each] != shifts[each])
        .max_by(each => gain_from(stretches, made, each, shifts[each]))
      else return steps
    so_far += gain_from(stretches, made, junction, shifts[junction])
    made[junction] = shifts[junction]
    steps.push(Step { junction, so_far })
  }
}

// Returns what this move adds to those that have been made.
fn gain_from(stretches: [Stretch], made: [Shift], junction: Size, shift: Shift) -> Int {
  (before, after) = (shift_at(made, junction - 1), shift_at(made, junction + 1))
  (leading_in, leading_out) = (stretches[junction], stretches[junction + 1])
  leading_in.gain(before, shift)
    - leading_in.gain(before, made[junction])
    + leading_out.gain(shift, after)
    - leading_out.gain(made[junction], after)
}
