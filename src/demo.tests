import ./excerpt { Period }
import ./plan { Plan }
import ./report { Report }

fn Demo.latest_report(self) -> Report {
  Report.new(@kept, layout, Period { from: @now - 1_800_000, to: @now })
}

// Vehicles per hour that met green at this junction and at the next ones along.
fn Report.hourly_on_green(self, junction: Size) -> Int {
  @assessments[junction].trial(0).effects.sum(leg => leg.on_green * hour_ms / leg.observed_ms)
}

test "following the advice gains about what was estimated" {
  before = Demo.new()
  assessment = before.latest_report().assessments[1]
  :shift(shift) = assessment.advice else panic("Church Road needs a shift")
  expect -15 <= shift <= -8

  after = before.shifted([0, shift, 0, 0]).latest_report()
  estimate = assessment.trial(shift).hourly_gain()
  gain = after.hourly_on_green(1) - before.latest_report().hourly_on_green(1)
  expect estimate > 300 and estimate * 3 / 4 <= gain <= estimate * 5 / 4

  // Park Gate has a small gain of its own, which doesn't depend on Church Road.
  expect after.assessments.map(each => each.advice) == [:keep, :keep, :keep, :shift(5)]
}

// The same, over the whole street.
fn Report.hourly_on_green_in_all(self) -> Int {
  @assessments.sum(each => {
    each.trial(0).effects[..2].sum(leg => leg.on_green * hour_ms / leg.observed_ms)
  })
}

test "following the plan gains about what was estimated" {
  before = Demo.new().latest_report()
  proposed = Plan.new(before, [false; 4])
  after = Demo.new().shifted(proposed.shifts).latest_report()
  :shift(shift) = before.assessments[1].advice else panic("Church Road needs a shift")
  estimate = proposed.hourly_gain()
  expect estimate >= before.assessments[1].trial(shift).hourly_gain()

  gain = after.hourly_on_green_in_all() - before.hourly_on_green_in_all()
  expect estimate > 300 and estimate * 3 / 4 <= gain <= estimate * 5 / 4
}

test "a shift leaves the length and order of the phases unchanged" {
  shift = each(-15, 1, 15)
  approach = Approach { junction: 1, direction: each(Direction.all) }
  before = Demo.new().latest_report().survey(approach).rows
  after = Demo.new().shifted([0, shift, 0, 0]).latest_report().survey(approach).rows
  for i in 2..20 {
    expect after.any(row => row.cycle == before[i].cycle.shifted(shift * 1000))
  }
}

test "the ambulance and the stuck detector are noticed" {
  found = Demo.new().latest_report()
  rows = found.survey(Approach { junction: ambulance_junction, direction: :back }).rows
  expect rows.any(row => row.status is :priority)
  expect found.survey(sticky_approach).faults == [("2", :stuck_on)]
}
