// These tests change the length of the street's cycles, with no `timing-change` line.
import ./entry { Entry }
import ./samples {
  base_traffic, between, busy_hour, everywhere, one_cycle, priority_at, repeated, time_at, vehicle,
}
import ./screens { app_of, down, left, screen_after }

// Cycles of all four lamps, after the red at `start` and up to the one that ends the last. Each
// approach has a vehicle at `car`, and Church East has more.
fn cycles_after(
  start: Int,
  count: Int,
  length: Int,
  green: Int,
  car: Int,
  more: [Int],
) -> List<Entry> {
  cycle = everywhere(2, approach => one_cycle(approach, [car], green, length - 3))
    + more.flat_map(second => vehicle(second, 1, :onward))
  end = start + count * length
  between(repeated(cycle, start, end, length * 1000), start, end)
}

// The busy hour, and then cycles of 90 s until this time.
fn slowed_until(end: Int) -> List<Entry> {
  count = (end - time_at(8, 0)).ceil_div(90)
  busy_hour() + cycles_after(time_at(8, 0), count, 90, 45, 60, [80, 81, 82, 83, 84, 85])
}

const old_advice = "Church 60 s 17% 100% 10 s earlier, +300/h on green"

test "two cycles of a new length don't stop the advice" {
  expect screen_after(app_of(slowed_until(time_at(8, 4, 30)))).contains(old_advice)
}

test "three cycles of a new length stop the advice, live or paused, and on both pages" {
  state = app_of(slowed_until(time_at(8, each(6, 18))))
  pause = each("", " ")
  screen = screen_after(state, pause + down + left.repeat(10))
  expect screen.count("cycle length varies") == 2
  expect screen.contains("10 s earlier: no estimate of the total")
  expect screen.contains("Here 17% → 100% +300/h") and screen.contains("⠂")

  page = screen_after(state, pause + "p")
  expect page.count("cycle length varies") == 2 and page.contains("no plan")
}

test "advice comes back once the new length is the period's usual one" {
  (minute, keys) = each((30, ""), (18, "ww"))
  screen = screen_after(app_of(slowed_until(time_at(8, minute))), keys)
  expect screen.count("90 s 100% 100% leave as it is") == 2
}

test "interrupted cycles aren't among the newest six" {
  priority = [0, 1].flat_map(junction => priority_at(junction, time_at(8, 0, 1), time_at(8, 4, 20)))
  expect screen_after(app_of(slowed_until(time_at(8, 6)) + priority)).contains(old_advice)
}

test "cycles that have no green aren't among the newest six" {
  entries = busy_hour()
    .filter(line => line.at < time_at(7, 55) * 1000 or line.event is not :lamp(_, :green))

  expect screen_after(app_of(entries)).contains(old_advice)
}

test "cycles of two lengths in turn get no advice" {
  var entries = busy_hour().filter(line => line.at == time_at(7, 0) * 1000)
  for start in time_at(7, 0)..time_at(8, 0) by 120 {
    entries += cycles_after(start, 1, 50, 30, 35, [20, 21, 22, 23, 24])
    entries += cycles_after(start + 50, 1, 70, 30, 35, List.filled_by(10, i => 57 + i))
  }

  expect screen_after(app_of(entries)).count("cycle length varies") == 2
}

type Length = Int where 40 <= it <= 150
type Minutes = Int where 1 <= it <= 40
type Cycles = Int where 3 <= it <= 20

test "after three cycles of any other length, no advice rests on the old ones alone" (
  minutes: Minutes,
  length: Length,
  cycles: Cycles,
  keys: u8,
) {
  if 54 <= length <= 66 { return }  // It's within 10% of the old length.

  // The last of the new cycles is too new to count.
  change = time_at(7, minutes)
  entries = base_traffic(to: change) + cycles_after(change, cycles + 1, length, 20, 15, [])
  var state = app_of(entries)
  for _ in 0..keys % 3 { state.choose_next_length() }
  if keys % 2 == 1 { state.toggle_pause() }

  for assessment in (state.report else panic("the log isn't empty")).assessments {
    if assessment.advice is not :shift(_) | :keep { continue }
    for leg in assessment.legs {
      expect leg.samples.any(sample => sample.cycle.length() == length * 1000)
    }
  }
}
