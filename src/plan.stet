// One plan for the whole street: which junctions to move, and by how much.
import ./advice { Effect, Shift }
import ./joint { Stretch }
import ./report { Assessment, Report }
import ./search
import ./steps { Step }

// Apart from the steps, each list has an item for each junction.
pub data Plan {
  may_move: List<Bool>,
  shifts: List<Shift>,
  // What the whole plan does to each direction.
  onward: List<Effect>,
  back: List<Effect>,
  steps: List<Step>,
}

pub fn Plan.new(current: Report, held: [Bool]) -> Plan {
  require held.size == current.assessments.size

  may_move = List.filled_by(held.size, junction => {
    not held[junction] and current.assessments[junction].advice is :shift(_) | :keep
  })

  stretches = joint.stretches(current)
  shifts = choose_shifts(current, stretches, may_move)
  Plan {
    onward: joint.effects(current, shifts, :onward),
    back: joint.effects(current, shifts, :back),
    steps: steps.in_order(stretches, shifts),
    may_move,
    shifts,
  }
}

pub fn Plan.hourly_gain(self) -> Int { advice.total_gain(@onward + @back) }

fn choose_shifts(current: Report, stretches: [Stretch], may_move: [Bool]) -> List<Shift> {
  best = search.best_shifts(stretches, may_move)
  effects = joint.effects(current, best, :onward) + joint.effects(current, best, :back)
  if advice.is_clear_gain(effects) { return best }

  var shifts = List.filled(may_move.size, Shift(0))
  if best_suggestion(current.assessments, may_move) is some((junction, shift)) {
    shifts[junction] = shift
  }

  shifts
}

// Returns the junction whose own suggestion gains the most, or the first of those that do.
fn best_suggestion(assessments: [Assessment], may_move: [Bool]) -> (Size, Shift)? {
  var suggestions = List<(Size, Shift)>()
  for junction, assessment in assessments {
    if may_move[junction] and assessment.advice is :shift(shift) {
      suggestions.push((junction, shift))
    }
  }

  suggestions.max_by(((junction, shift)) => assessments[junction].trial(shift).hourly_gain())
}
