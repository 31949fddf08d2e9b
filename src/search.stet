// Finds the shifts with the highest score, out of all that the street could be given. A junction's
// shift matters only to the stretches on either side of it, so this works back from the street's
// end, and keeps the best way to finish for each shift of the junction before.
import ./advice { Shift, max_shift }
import ./joint { Stretch, along }

// A visit takes time, so a junction is worth moving only for more than this many vehicles an hour.
const visit_cost = 60

// Shifts for the junctions from some point to the end of the street, and how they rank.
data Ending { shifts: List<Shift>, rank: Rank }

data Rank { score: Int, moves: Int, seconds: Int }

// There's a shift for each junction, and none for one that may not move.
pub spec fn is_allowed(shifts: [Shift], may_move: [Bool]) -> Bool {
  shifts.size == may_move.size
    and every junction, shift in shifts { shift == 0 or may_move[junction] }
}

pub spec fn moves_in(shifts: [Shift]) -> Int { shifts.count(shift => shift != 0) }

spec fn seconds_in(shifts: [Shift]) -> Int { shifts.sum(shift => shift.abs()) }

// At the first junction where they differ, if there is one, this has the earlier shift.
spec fn is_no_later(one: [Shift], other: [Shift]) -> Bool {
  one.size == 0
    or other.size == 0
    or one[0] < other[0]
    or one[0] == other[0] and is_no_later(one[1..], other[1..])
}

// The higher score wins, then fewer junctions moved, then fewer seconds, then the earlier shift.
pub spec fn wins(one: [Shift], total: Int, other: [Shift], other_total: Int) -> Bool {
  score = total - 60 * moves_in(one)
  other_score = other_total - 60 * moves_in(other)
  if score != other_score { return score > other_score }
  if moves_in(one) != moves_in(other) { return moves_in(one) < moves_in(other) }
  if seconds_in(one) != seconds_in(other) { return seconds_in(one) < seconds_in(other) }
  is_no_later(one, other)
}

spec fn Ending.is_best(self, before: Shift, road: [Stretch], may_move: [Bool]) -> Bool {
  opaque

  is_allowed(@shifts, may_move)
    and @rank.moves == moves_in(@shifts)
    and @rank.seconds == seconds_in(@shifts)
    and @rank.score == along(road, before, @shifts) - 60 * moves_in(@shifts)
    and every other: [Shift] {
      if is_allowed(other, may_move) {
        wins(@shifts, along(road, before, @shifts), other, along(road, before, other))
      }
    }
}

spec fn are_best(endings: [Ending], road: [Stretch], may_move: [Bool]) -> Bool {
  endings.size == 31 and every i, ending in endings { ending.is_best(i - 15, road, may_move) }
}

pub fn best_shifts(stretches: [Stretch], may_move: [Bool]) -> List<Shift> {
  require stretches.size == may_move.size + 1

  claim is_allowed(result, may_move)
  claim every other: [Shift] {
    if is_allowed(other, may_move) {
      wins(result, along(stretches, 0, result), other, along(stretches, 0, other))
    }
  }

  var endings = List.filled_by(2 * max_shift + 1, i => Ending {
    shifts: [],
    rank: Rank { score: stretches[may_move.size].gain(i - max_shift, 0), moves: 0, seconds: 0 },
  })

  for junction in reverse 0..may_move.size {
    invariant are_best(endings, stretches[junction..], may_move[junction..])

    endings = List.filled_by(2 * max_shift + 1, i => {
      best_ending(i - max_shift, stretches[junction..], may_move[junction..], endings)
    })
  }

  endings[max_shift].shifts
}

// Chooses the shift of the first junction on this road. `rest` has the best ending after each shift
// that it could have.
fn best_ending(before: Shift, road: [Stretch], may_move: [Bool], rest: [Ending]) -> Ending {
  proved require road.size == may_move.size + 1,
    may_move.size > 0,
    are_best(rest, road[1..], may_move[1..])

  claim result.is_best(before, road, may_move)

  stretch = road[0]
  choices: List<Shift> = if may_move[0] {
    List.filled_by(2 * max_shift + 1, i => i - max_shift)
  } else {
    [0]
  }

  shift = choices.min_by(each => {
    rank = rank_with(before, each, stretch, rest)
    (-rank.score, rank.moves, rank.seconds, each)
  }) else panic("a junction can always stay")

  shifts = [shift] + rest[shift + max_shift].shifts
  prove every other: [Shift] {
    if is_allowed(other, may_move) {
      wins(shifts, along(road, before, shifts), other, along(road, before, other))
    }
  } by {
    // The other's first shift was among the choices, and its rest is no better than the best.
    prove choices[if may_move[0] { other[0] + 15 } else { 0 }] == other[0]
    prove rest[other[0] + 15].is_best(other[0], road[1..], may_move[1..])
    prove rest[shift + 15].is_best(shift, road[1..], may_move[1..])
    splits_at_first(road, before, other)
  }

  Ending { shifts, rank: rank_with(before, shift, stretch, rest) }
}

proof fn splits_at_first(road: [Stretch], before: Shift, shifts: [Shift]) {
  require road.size > 0, shifts.size > 0

  claim along(road, before, shifts)
    == road[0].gains[30 + shifts[0] - before] + along(road[1..], shifts[0], shifts[1..])
  claim moves_in(shifts) == moves_in(shifts[1..]) + if shifts[0] == 0 { 0 } else { 1 }
  claim seconds_in(shifts) == seconds_in(shifts[1..]) + shifts[0].abs()
}

fn rank_with(before: Shift, shift: Shift, stretch: Stretch, rest: [Ending]) -> Rank {
  later = rest[shift + max_shift].rank
  moves = if shift == 0 { 0 } else { 1 }
  Rank {
    score: later.score + stretch.gain(before, shift) - visit_cost * moves,
    moves: later.moves + moves,
    seconds: later.seconds + shift.abs(),
  }
}
