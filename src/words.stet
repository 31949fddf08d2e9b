// How times, numbers and advice are put into words.
import time
import ./advice { Advice, Effect, Shift }
import ./cycle { Time }
import ./plan { Plan }
import ./report { Assessment }
import ./street { Approach, Street }

// Returns the time as the log writes it, which is `zone` minutes ahead of UTC.
fn local(at: Time, zone: time.Offset) -> Moment { Moment.from_ms(at + zone * 60_000) }

pub fn hour_and_minute(at: Time, zone: time.Offset) -> Text {
  clock = time.time_of_day(local(at, zone))
  "{clock.hour.zero_pad(2)}:{clock.minute.zero_pad(2)}"
}

pub fn date_and_time(at: Time, zone: time.Offset) -> Text {
  second = time.time_of_day(local(at, zone)).second
  "{time.date(local(at, zone))} {hour_and_minute(at, zone)}:{second.zero_pad(2)}"
}

pub fn seconds(ms: Int) -> Text { "{(ms + 500) / 1000} s" }

fn percent(part: Int, whole: Size) -> Text {
  if whole == 0 { "-" } else { "{(200 * part + whole) / (2 * whole)}%" }
}

pub fn share_on_green(effect: Effect) -> Text { percent(effect.on_green, effect.vehicles) }

// Returns the share on green before the shift and after it.
pub fn shares(effect: Effect) -> Text {
  after = percent(effect.on_green + effect.gained - effect.lost, effect.vehicles)
  "{share_on_green(effect)} → {after}"
}

pub fn signed(number: Int) -> Text {
  if number > 0 { "+{number}" } else { "{number}" }
}

pub fn hourly(gain: Int) -> Text { "{signed(gain)}/h" }

pub fn for_shift(shift: Shift) -> Text {
  if shift == 0 { "no shift" } else if shift < 0 { "{-shift} s earlier" } else { "{shift} s later" }
}

pub fn for_advice(assessment: Assessment, layout: Street, zone: time.Offset) -> Text {
  match assessment.advice {
    :shift(shift) => "{for_shift(shift)}, {hourly(assessment.trial(shift).hourly_gain())} on green"
    :keep => "leave as it is"
    :out_of_step => "cycle lengths don't match"
    :length_varies => "cycle length varies"
    :out_of_date(since) => "out of date since {hour_and_minute(since, zone)}"
    :too_little_data(approach) => "too little data: {for_approach(approach, layout)}"
    :detector_out(approach, name) => "detector out: {for_approach(approach, layout)} {name}"
  }
}

// Returns why a junction has no advice, if it has none.
pub fn for_reason(assessment: Assessment, layout: Street, zone: time.Offset) -> Text? {
  if assessment.advice is :shift(_) | :keep { none } else { for_advice(assessment, layout, zone) }
}

pub fn for_step(proposed: Plan, junction: Size) -> Text {
  i = proposed.steps.find_where(step => step.junction == junction) else return "stays"
  "step {i + 1}: {for_shift(proposed.shifts[junction])}, {hourly(proposed.steps[i].so_far)} so far"
}

pub fn for_plan(proposed: Plan) -> Text {
  if not proposed.may_move.has(true) { return "no plan" }
  if proposed.steps.is_empty() { return "plan: leave as it is" }

  junctions = proposed.steps.size.with_noun("junction", "junctions")
  "plan: {hourly(proposed.hourly_gain())} on green, moving {junctions}"
}

pub fn for_approach(approach: Approach, layout: Street) -> Text {
  "{layout.junctions[approach.junction].name} {layout.direction_name(approach.direction)}"
}
