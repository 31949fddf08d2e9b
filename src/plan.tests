import ./samples { Traffic, even_report }

const nothing_held = [false, false, false]
const mill_held = [true, false, false]

// Returns each junction's shift, and the total.
fn outcome(traffic: Traffic, held: [Bool]) -> (List<Int>, Int) {
  found = Plan.new(even_report(traffic), held)
  (found.shifts.map(shift => Int(shift)), found.hourly_gain())
}

test "the plan works around the junctions that are held" {
  expect outcome(Traffic {}, nothing_held) == ([10, 0, 0], 300)
  expect outcome(Traffic {}, mill_held) == ([0, -10, -10], 300)
  expect outcome(Traffic {}, [true, false, true]) == ([0, -10, 0], 120)
  expect outcome(Traffic {}, [true, true, true]) == ([0, 0, 0], 0)
}

test "a junction that would add just 60 an hour stays" {
  expect outcome(Traffic { park_east: [30] }, mill_held) == ([0, -10, 0], 240)
}

test "of two equal moves, the plan has the earlier shift at the first junction" {
  expect outcome(Traffic { park_east: [43] }, nothing_held) == ([0, -10, 0], 300)
}

test "if moving nothing scores best, the plan is the table's suggestion" {
  expect outcome(Traffic { church_east: [20] }, nothing_held) == ([10, 0, 0], 60)
  expect outcome(Traffic { church_east: [20] }, mill_held) == ([0, 0, 0], 0)
}

test "of two equal suggestions, it's the first that may move" {
  traffic = Traffic { church_east: [20], park_east: [43] }
  expect outcome(traffic, nothing_held) == ([10, 0, 0], 60)
  expect outcome(traffic, mill_held) == ([0, -10, 0], 60)
}

test "a best total that chance could explain isn't offered" {
  traffic = Traffic {
    church_east: [22, 23, 24, 25, 26, 27, 28, 29],
    mill_west: [30, 31, 32, 33, 34, 35],
  }

  expect search.best_shifts(joint.stretches(even_report(traffic)), [true, true, true]) != [0, 0, 0]
  expect outcome(traffic, nothing_held) == ([0, 0, 0], 0)
}

test "nothing moves once the advice has lapsed" {
  var current = even_report()
  current.lapse(0)
  found = Plan.new(current, nothing_held)
  expect found.shifts == [0, 0, 0] and not found.may_move.has(true)
}

test "two moves may gain where neither does alone, and the first step may lose" {
  traffic = Traffic { church_east: [12, 13, 14, 15, 16], park_east: [43], mill_west: [30, 56] }
  expect outcome(traffic, nothing_held) == ([5, -13, 0], 240)
  expect Plan.new(even_report(traffic), nothing_held).steps
    == [Step { junction: 0, so_far: -60 }, Step { junction: 1, so_far: 240 }]
}
