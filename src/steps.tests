import ./samples { Traffic, even_report }

fn steps_for(traffic: Traffic, shifts: [Shift]) -> List<(Int, Int)> {
  in_order(joint.stretches(even_report(traffic)), shifts)
    .map(step => (Int(step.junction), step.so_far))
}

test "a junction that stays has no step" {
  expect steps_for(Traffic {}, [0, 0, 0]).is_empty()
  expect steps_for(Traffic {}, [0, -10, -10]) == [(1, 120), (2, 300)]
}

test "the move that gains most comes first, wherever it's listed" {
  expect steps_for(Traffic { church_east: [43], park_east: [25] }, [1, 0, -5]) == [(2, 60), (0, 60)]
}

test "a move is judged together with the steps before it" {
  // By itself, Park's move gains nothing, just as Mill's does.
  expect steps_for(Traffic {}, [1, -10, -10]) == [(1, 120), (2, 300), (0, 300)]
}

test "a tie goes to the junction that's listed first" {
  expect steps_for(Traffic { church_east: [43], park_east: [43] }, [3, 1, 2])
    == [(0, 0), (1, 0), (2, 0)]
}
