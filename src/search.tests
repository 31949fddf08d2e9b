import random

// A stretch that gains this much at each of these differences, and otherwise nothing.
fn stretch(gains: [(Int, Int)] = []) -> Stretch {
  Stretch { gains: List.filled_by(61, i => gains.first_where(each => each.0 == i - 30)?.1 else 0) }
}

test "a junction moves only for more than 60 vehicles an hour" {
  expect best_shifts([stretch([(4, 60)]), stretch()], [true]) == [0]
  expect best_shifts([stretch([(4, 61)]), stretch()], [true]) == [4]
  expect best_shifts([stretch([(4, 61)]), stretch()], [false]) == [0]
}

test "a tie goes to fewer junctions, then fewer seconds, then the earlier shift" {
  // Shifts of 9 and 0 score 40, and so do 1 and 2.
  one_or_two = [stretch([(9, 50), (1, 50)]), stretch([(-9, 50), (1, 60)]), stretch([(-2, 50)])]
  expect best_shifts(one_or_two, [true, true]) == [9, 0]
  expect best_shifts([stretch([(-9, 100), (4, 100)]), stretch()], [true]) == [4]
  expect best_shifts([stretch([(-4, 100), (4, 100)]), stretch()], [true]) == [-4]
  expect best_shifts([stretch(), stretch([(5, 100)]), stretch()], [true, true]) == [-5, 0]
  expect best_shifts([stretch(), stretch([(-5, 100)]), stretch()], [true, true]) == [0, -5]
}

test "two junctions move apart for a gain that neither could reach alone" {
  expect best_shifts([stretch(), stretch([(30, 121)]), stretch()], [true, true]) == [-15, 15]
}

test "a long street moves as one, if only its end has something to gain" {
  links = List.filled(39, stretch([(0, 3000)]))
  road = [stretch([(7, 2401)])] + links + [stretch()]
  expect best_shifts(road, List.filled(40, true)) == List.filled(40, Shift(7))
  expect best_shifts(road, List.filled(39, true) + [false]) == List.filled(40, Shift(0))
}

// With so few different gains, ties are common.
test "no other shifts rank higher, on a drawn street" (seed: u64, may_move: [Bool; 3]) {
  set_time_limit(120s)
  var rng = random.new(seed)
  rarity = rng.between(1, 20)
  road = List.filled_by(4, _ => Stretch {
    gains: List.filled_by(61, _ => if rng.below(rarity) == 0 {
      60 * rng.between(-2, 3)
    } else {
      0
    }),
  })

  reach = may_move.map(is_free => if is_free { 15 } else { 0 })
  var best = (Int.max_value(), 0, 0, [0, 0, 0])
  for a in -reach[0]..=reach[0] {
    for b in -reach[1]..=reach[1] {
      for c in -reach[2]..=reach[2] {
        total = road[0].gains[30 + a]
          + road[1].gains[30 + b - a]
          + road[2].gains[30 + c - b]
          + road[3].gains[30 - c]
        moves = [a, b, c].count(shift => shift != 0)
        best = min(best, (60 * moves - total, moves, a.abs() + b.abs() + c.abs(), [a, b, c]))
      }
    }
  }

  expect best_shifts(road, may_move).map(shift => Int(shift)) == best.3
}
