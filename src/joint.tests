import ./samples { Traffic, even_report }

fn gains(current: Report, shifts: [Shift], direction: Direction) -> List<Int> {
  effects(current, shifts, direction).map(effect => effect.hourly_gain())
}

test "junctions that move together leave the traffic between them as it was" {
  expect gains(even_report(), [0, -10, 0], :onward) == [0, 300, -180]
  expect gains(even_report(), [0, -10, -10], :onward) == [0, 300, 0]
  expect gains(even_report(), [-15, -15, -15], :onward) == [-60, 0, 0]
  expect gains(even_report(), [-15, -15, -15], :back) == [0, 0, -60]
}

test "junctions that move apart slide an approach by up to 30 s" {
  current = even_report(Traffic { church_east: [0, 1], mill_west: [26, 27, 28] })
  expect gains(current, [15, -14, -14], :onward)[1] == 60
  expect gains(current, [15, -15, -15], :onward)[1] == 120
  expect gains(current, [15, -15, -15], :back)[0] == 60
}

test "the stretches add up to every approach's gain, once" (shifts: [Shift; 3]) {
  current = even_report(Traffic { mill_west: [5, 30, 56] })
  road = stretches(current)
  by_stretch =
    List.filled_by(4, next => road[next].gain(shift_at(shifts, next - 1), shift_at(shifts, next)))
  expect by_stretch.sum() == Direction.all.sum(direction => gains(current, shifts, direction).sum())
}
