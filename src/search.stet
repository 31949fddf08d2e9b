// Finds the shifts with the highest score, out of all that the street could be given. A junction's
// shift matters only to the stretches on either side of it, so this works back from the street's
// end, and keeps the best way to finish for each shift of the junction before.
import ./advice { Shift, max_shift }
import ./joint { Stretch }

// A visit takes time, so a junction is worth moving only for more than this many vehicles an hour.
const visit_cost = 60

// Shifts for the junctions from some point to the end of the street, and how they rank.
data Ending { shifts: List<Shift>, rank: Rank }

data Rank { score: Int, moves: Int, seconds: Int }

pub fn best_shifts(stretches: [Stretch], may_move: [Bool]) -> List<Shift> {
  require stretches.size == may_move.size + 1

  var endings = List.filled_by(2 * max_shift + 1, i => Ending {
    shifts: [],
    rank: Rank { score: stretches[may_move.size].gain(i - max_shift, 0), moves: 0, seconds: 0 },
  })

  for junction in reverse 0..may_move.size {
    endings = List.filled_by(2 * max_shift + 1, i => {
      best_ending(i - max_shift, stretches[junction], may_move[junction], endings)
    })
  }

  endings[max_shift].shifts
}

// Chooses the shift of the junction that this stretch leads to. `rest` has the best ending after
// each shift that it could have.
fn best_ending(before: Shift, stretch: Stretch, may_move: Bool, rest: [Ending]) -> Ending {
  choices: List<Shift> = if may_move {
    List.filled_by(2 * max_shift + 1, i => i - max_shift)
  } else {
    [0]
  }

  shift = choices.min_by(each => {
    rank = rank_with(before, each, stretch, rest)
    (-rank.score, rank.moves, rank.seconds, each)
  }) else panic("a junction can always stay")

  Ending {
    shifts: [shift] + rest[shift + max_shift].shifts,
    rank: rank_with(before, shift, stretch, rest),
  }
}

fn rank_with(before: Shift, shift: Shift, stretch: Stretch, rest: [Ending]) -> Rank {
  later = rest[shift + max_shift].rank
  moves = if shift == 0 { 0 } else { 1 }
  Rank {
    score: later.score + stretch.gain(before, shift) - visit_cost * moves,
    moves: later.moves + moves,
    seconds: later.seconds + shift.abs(),
  }
}
