import ./entry { Entry }
import ./samples { at_second, early_at_church, high_street, priority_at, record_of, vehicle }

fn assessments_of(entries: [Entry]) -> List<Assessment> {
  Report.new(record_of(entries), high_street(), Period { from: 0, to: 630_000 }).assessments
}

test "a junction is assessed with its own approaches and the next ones along" {
  legs = assessments_of([])
    .map(each => each.legs.map(leg => (leg.approach.junction, leg.approach.direction)))
  expect legs[0] == [(0, :onward), (0, :back), (1, :onward)]
  expect legs[1] == [(1, :onward), (1, :back), (2, :onward), (0, :back)]
  expect legs[2] == [(2, :onward), (2, :back), (1, :back)]
}

test "early traffic can be met by an earlier green, or by releasing it later" {
  found = assessments_of(early_at_church())
  expect found.map(each => each.advice) == [:shift(6), :shift(-6), :keep]
  expect found[1].trial(-6).effects.map(effect => effect.hourly_gain()) == [120, 0, 0, 0]
}

type Second = Int where 0 <= it < 60
type Place = Int where 0 <= it < 3

test "nothing that happens in an interrupted cycle changes any estimate" (
  junction: Place,
  traffic: List<(Second, Direction)>,
  green_delay: Second,
) {
  base = early_at_church() + priority_at(junction, 130, 135)

  var changed = copy base
  for edit line in changed {
    if line.junction == junction and line.at == 150_000 { line.at = 120_000 + green_delay * 900 }
  }

  lead = high_street().junctions[junction].detector_seconds
  for lane, (second, direction) in traffic {
    changed += vehicle(120 + second - lead, junction, direction, "extra {lane}")
  }

  expect assessments_of(changed) == assessments_of(base)
}

test "nothing that a stuck detector reports changes any estimate" (
  junction: Place,
  direction: Direction,
  seconds: List<Second>,
  is_chattering: Bool,
) {
  var extra =
    Set.of(seconds).keys().flat_map(second => vehicle(second * 5, junction, direction, "bad"))
  if is_chattering {
    for i in 0..20 {
      extra.push(Entry {
        at: 400_000 + i * 200,
        junction,
        event: :detector(direction, "bad", i % 2 == 0),
      })
    }
  } else {
    extra.push(at_second(400, junction, :detector(direction, "bad", true)))
  }

  expect assessments_of(early_at_church() + extra) == assessments_of(early_at_church())
}
