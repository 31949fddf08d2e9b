// These tests go from a log's text to the advice, and let the log set the period.
import random { Rng }
import ./advice { Advice }
import ./drawn { Look, Morning, app_for, draw_incident, draw_morning, draw_repeats, pick }
import ./entry { Entry }
import ./model { Seen }
import ./samples { chatter, held_on, line_of }
import ./screens { grown_by_text, screen_after }
import ./street { Approach, Direction }

// Repeats some lines, delays some, cuts some short and gives some runs the wrong year.
fn damage(edit rng: Rng, edit lines: List<Text>) {
  for _ in 0..pick(edit rng, [0, 3, 30]) {
    i = rng.below(lines.size)
    line = copy lines[i]
    later = min(i + rng.below(100), lines.size - 1)
    match rng.below(4) {
      0 => lines.insert(later, line)
      1 => lines.insert(later, lines.remove(i))
      2 => lines[i] = "{line.first_bytes(rng.between(1, 22)).trim()}\n"
      else => for edit wrong in lines[i..min(i + pick(edit rng, [1, 1, 2, 5]), lines.size)] {
        wrong = wrong.replace("1970", "1971")
      }
    }
  }
}

// Compares the program with the model, and returns each junction's advice.
fn check_against_model(seed: u64, look: Look) -> List<Advice> {
  var rng = random.new(seed)
  var morning = draw_morning(edit rng)
  var repeats_rng = random.stream(seed, 1)
  newest = morning.entries.map(line => line.at).max() else 0
  morning.entries += draw_repeats(edit repeats_rng, morning, newest)
  layout = morning.layout
  var lines = morning.lines()
  damage(edit rng, edit lines)

  state = app_for(layout, lines, look)
  found = state.report else panic("the log isn't empty")
  log = model.read_log(lines.join(""), layout)
  (period, stale_since) = log.period(layout, look)
  expect state.source is :log(reader) and reader.skipped == log.skipped
  expect (found.period.from, found.period.to) == period
  expect found.is_stale == (stale_since is not none)

  var seen = List<Seen>()
  for junction in 0..layout.junctions.size {
    for direction in Direction.all {
      approach = Approach { junction, direction }
      seen.push(log.see(layout, approach, period))
      dots = found.survey(approach)
        .samples()
        .map(sample => sample.times.map(at => (Int(at), "{sample.cycle.color_at(at).name}")))
      expect dots == seen[seen.size - 1].dots()
    }
  }

  for junction, assessment in found.assessments {
    gains = assessment.trials.map(trial => trial.hourly_gain())
    (model_gains, due) = model.advise(seen, junction)
    expect gains == model_gains
    expect assessment.advice == if stale_since is some(since) { :out_of_date(since) } else { due }
  }

  found.assessments.map(assessment => assessment.advice)
}

test "the advice for a drawn log is the plain model's" (seed: u64, look: Look) {
  set_time_limit(120s)
  _ = check_against_model(seed, look)
}

test "the drawn logs lead to every kind of advice" {
  set_time_limit(120s)
  given = List.filled_by(60, seed => check_against_model(u64(seed), :live)).join([])
  expect given.count(each => each is :shift(_)) >= 30
  expect given.has(:keep) and given.has(:out_of_step) and given.has(:length_varies)
  expect given.any(each => each is :too_little_data(_))
  expect given.any(each => each is :detector_out(_, _))
  expect given.any(each => each is :out_of_date(_))
}

// Compares the plan with the model's, and returns its steps.
fn check_plan_against_model(seed: u64, look: Look) -> List<(Int, Int)> {
  var rng = random.new(seed)
  var morning = draw_morning(edit rng)
  count = morning.layout.junctions.size
  for edit junction in morning.layout.junctions { junction.held = rng.chance(0.15) }

  // The model tries every plan, and four free junctions would have nearly a million.
  if count == 4 { morning.layout.junctions[rng.below(4)].held = true }

  layout = morning.layout
  var state = app_for(layout, morning.lines(), look)
  state.toggle_plan()
  :plan(some(found)) = state.page else panic("the log isn't empty")
  log = model.read_log(morning.lines().join(""), layout)
  (period, stale_since) = log.period(layout, look)
  seen = log.see_street(layout, period)
  held = layout.junctions.map(junction => junction.held)
  (shifts, steps) = model.plan(seen, held, stale_since is not none)
  expect found.shifts.map(shift => Int(shift)) == shifts
  expect found.steps.map(step => (Int(step.junction), step.so_far)) == steps
  expect found.hourly_gain() == (steps.last()?.1 else 0)
  steps
}

test "the plan for a drawn log is the plain model's" (seed: u64, look: Look) {
  set_time_limit(120s)
  _ = check_plan_against_model(seed, look)
}

test "the drawn logs lead to plans of every size" {
  set_time_limit(120s)
  sizes = List.filled_by(60, seed => check_plan_against_model(u64(seed), :live).size)
  expect Set.of(sizes) == Set.of([0, 1, 2, 3])
}

fn Morning.report(self, look: Look) -> Report {
  app_for(@layout, @lines(), look).report else panic("the log isn't empty")
}

// Any later line could show that a detector which was left on is stuck, so this leaves none on.
fn draw_quiet_morning(edit rng: Rng, most_seconds: Int = 1500) -> Morning {
  var morning = draw_morning(edit rng, most_seconds)
  for junction in 0..morning.layout.junctions.size {
    at = morning.entries.filter(line => line.junction == junction).map(line => line.at).max() else 0
    for direction in Direction.all {
      for lane in ["1", "2", "3"] {
        morning.entries.push(Entry { at, junction, event: :detector(direction, lane, false) })
      }
    }
  }

  morning
}

fn draw_approach(edit rng: Rng, layout: Street) -> Approach {
  Approach { junction: rng.below(layout.junctions.size), direction: pick(edit rng, Direction.all) }
}

// A line that's left out may still tell the time, and so decide whether advice has lapsed.
fn expect_same_estimates(before: Report, after: Report) {
  expect after.assessments.map(each => (each.legs, each.trials))
    == before.assessments.map(each => (each.legs, each.trials))
  if after.is_stale == before.is_stale { expect after.assessments == before.assessments }
}

test "a lamp's repeats of its color do just what a detector's idle lines would" (
  seed: u64,
  look: Look,
) {
  set_time_limit(120s)
  var rng = random.new(seed)
  morning = draw_morning(edit rng)
  var with_repeats = copy morning, with_idle = copy morning
  for _ in 0..3 {
    until = rng.below(2_400_000)
    for line in draw_repeats(edit rng, morning, until) {
      :lamp(direction, _) = line.event else panic("only lamps repeat")
      with_repeats.entries.push(line)
      with_idle.entries.push(Entry { ..line, event: :detector(direction, "idle", false) })
    }
  }

  expect with_repeats.report(look) == with_idle.report(look)
}

type Spot = first | middle | last

test "a stuck detector changes no estimate, wherever its fault touches the period" (
  seed: u64,
  look: Look,
  spot: Spot,
  is_chattering: Bool,
) {
  set_time_limit(120s)
  var rng = random.new(seed)
  var morning = draw_quiet_morning(edit rng)
  before = morning.report(look)
  approach = draw_approach(edit rng, morning.layout)

  // At either end of the period, the fault may share just one instant with it.
  ms = if is_chattering { 5000 } else { pick(edit rng, [180_001, 300_000]) }
  overlap = pick(edit rng, [0, 1, ms / 2])
  start = match spot {
    :first => before.period.from + overlap - ms
    :middle => rng.between(before.period.from, before.period.to)
    :last => before.period.to - overlap
  }

  morning.entries += if is_chattering {
    chatter(approach, "bad", start, ms)
  } else {
    held_on(approach, "bad", start, ms)
  }

  // Before and after, it seems to work.
  for at in before.period.from..before.period.to + 30_000 by 17_000 {
    if not (start - 300 <= at <= start + ms + 100) {
      morning.entries += held_on(approach, "bad", at, 300)
    }
  }

  after = morning.report(look)
  expect_same_estimates(before, after)

  // If no cycle can count, the period goes by the log's ends, and may have moved off the fault.
  expect after.survey(approach).faults.any(fault => fault.0 == "bad")
    or after.assessments.all(each => each.legs.all(leg => leg.samples.is_empty()))
}

test "an interrupted cycle changes no estimate, even as the period's first or its last" (
  seed: u64,
  look: Look,
  spot: Spot,
) {
  set_time_limit(120s)
  var rng = random.new(seed)
  var morning = draw_quiet_morning(edit rng)
  approach = draw_approach(edit rng, morning.layout)
  Approach { junction, direction } = approach
  rows = morning.report(look).survey(approach).rows.filter(row => row.cycle.length() > 1)
  choices = match spot {
    :first => rows.first_items(2)
    :middle => rows[..]
    :last => rows.last_items(2)
  }

  if choices.is_empty() { return }

  // If the cycle is still running, its new lines may be the newest in the log.
  start = pick(edit rng, choices).cycle.start
  cycles = app_for(morning.layout, morning.lines(), look).kept().approach(approach).lamp.cycles
  next = cycles.first_where(each => each.start > start)
  end = next?.start else start + 240_000
  for is_on in [true, false] {
    morning.entries.push(Entry { at: end - 1, junction, event: :priority(is_on) })
  }

  before = morning.report(look)

  // Its lamp changes at other times, in the same order, and it has a bunch of new vehicles.
  morning.entries.sort_by(line => line.at)
  var at = start + 1
  for edit line in morning.entries {
    is_its_lamp = line.junction == junction and line.event is :lamp(own, _) and own == direction
    if is_its_lamp and start < line.at < end {
      at = rng.between(at, end - 1)
      line.at = at
    }
  }

  lead_ms = morning.layout.junctions[junction].detector_seconds * 1000
  for lane, arrival in [start, rng.between(start, end - 1), end - 1] {
    morning.entries += held_on(approach, "extra {lane}", arrival - lead_ms, 300)
  }

  expect_same_estimates(before, morning.report(look))
}

// Compares where b pauses with the model's busiest period, and returns that period's end.
fn check_busiest_against_model(seed: u64, look: Look) -> Int? {
  var rng = random.new(seed)
  var morning = draw_morning(edit rng, 4500)
  for edit junction in morning.layout.junctions { junction.held = rng.chance(0.3) }

  // The log may have a gap that's longer than a period.
  (gap_at, gap_ms) = (rng.below(4500) * 1000, pick(edit rng, [0, 0, 1_000_000, 4_000_000]))
  for edit line in morning.entries {
    if line.at >= gap_at { line.at += gap_ms }
  }

  layout = morning.layout
  lines = morning.lines()
  var state = app_for(layout, lines, look)
  (presses, minutes) = pick(edit rng, [(0, 15), (0, 15), (1, 30), (2, 60)])
  for _ in 0..presses { state.choose_next_length() }
  state.select(rng.below(layout.junctions.size))
  if rng.chance(0.5) { state.toggle_plan() }

  before = state.paused_at()
  state.jump_to_busiest()
  end = model.read_log(lines.join(""), layout).busiest(layout, minutes)
  expect state.paused_at().map(at => Int(at)) == (end else before.map(at => Int(at)))
  end
}

test "b pauses on the plain model's busiest period, wherever the screen was" (
  seed: u64,
  look: Look,
) {
  set_time_limit(120s)
  _ = check_busiest_against_model(seed, look)
}

test "the drawn logs have their busiest periods at many times, or have none" {
  set_time_limit(120s)
  ends = List.filled_by(60, seed => check_busiest_against_model(u64(seed), :live))
  expect ends.has(none) and Set.of(ends.filter_map(end => end)).size >= 10
}

fn Morning.busiest(self) -> Time? {
  var state = app_for(@layout, @lines(), :live)
  state.jump_to_busiest()
  state.paused_at()
}

test "a stuck detector doesn't change where b pauses" (seed: u64, is_chattering: Bool) {
  set_time_limit(120s)
  var rng = random.new(seed)
  var morning = draw_quiet_morning(edit rng, 3000)
  before = morning.busiest()
  approach = draw_approach(edit rng, morning.layout)
  start = pick(edit rng, morning.entries).at
  for i in 0..30 {
    morning.entries += if is_chattering {
      chatter(approach, "bad {i}", start, 5000)
    } else {
      held_on(approach, "bad {i}", start, 180_001)
    }
  }

  expect morning.busiest() == before
}

test "the vehicles of an interrupted cycle don't change where b pauses" (seed: u64) {
  set_time_limit(120s)
  var rng = random.new(seed)
  var morning = draw_quiet_morning(edit rng, 3000)
  approach = draw_approach(edit rng, morning.layout)
  cycles = app_for(morning.layout, morning.lines(), :live).kept().approach(approach).lamp.cycles
  choices = cycles.filter(each => each.length() > 0)
  if choices.is_empty() { return }

  interrupted = pick(edit rng, choices)
  for is_on in [true, false] {
    morning.entries.push(Entry {
      at: interrupted.end,
      junction: approach.junction,
      event: :priority(is_on),
    })
  }

  before = morning.busiest()
  lead_ms = morning.layout.junctions[approach.junction].detector_seconds * 1000
  for i in 0..100 {
    arrival = pick(edit rng, [interrupted.start, interrupted.end - 1])
    morning.entries += held_on(approach, "extra {i}", arrival - lead_ms, 300)
  }

  expect morning.busiest() == before
}

// Pauses partway through a log, and adds the rest in pieces, some with a late incident. Returns
// whether the figures had to be worked out again.
fn check_pause_against_model(seed: u64, is_moved_back: Bool) -> Bool {
  var rng = random.new(seed)
  morning = draw_morning(edit rng)
  layout = morning.layout
  all = morning.lines()
  cut = rng.between(all.size / 2, all.size)
  var lines = copy all[..cut]
  var state = app_for(layout, lines, if is_moved_back { :five_minutes_back } else { :paused })
  state.toggle_plan()

  end = state.paused_at() else panic("it's paused")
  period = (end - 900_000, Int(end))
  var seen = model.read_log(lines.join(""), layout).see_street(layout, period)
  var is_reworked = false
  for piece in all[cut..].chunks((all.size - cut) / 3 + 1) {
    incident: List<Entry> = match rng.below(6) {
      0 | 1 => draw_incident(edit rng, layout.junctions.size, max(end / 1000, 0) + 60)
      2 => held_on(draw_approach(edit rng, layout), "2", end + rng.below(9) * 1000, 181_000)
      else => []
    }

    added = incident.map(line => line_of(line, layout)) + piece
    before = (state.report, state.page)
    state = grown_by_text(state, added.join(""))
    lines += added

    log = model.read_log(lines.join(""), layout)
    if seen.any(each => log.overturns(layout, each, period)) {
      (seen, is_reworked) = (log.see_street(layout, period), true)
      fresh = Report.new(state.kept(), layout, Period { from: period.0, to: end })
      expect state.report == fresh and state.page == :plan(Plan.new(fresh, state.held))
    } else {
      expect (state.report, state.page) == before
    }

    expect screen_after(state).contains("worked out again since the pause") == is_reworked
  }

  is_reworked
}

test "paused figures change just when the model rules some out, and then the screen says so" (
  seed: u64,
  is_moved_back: Bool,
) {
  set_time_limit(120s)
  _ = check_pause_against_model(seed, is_moved_back)
}

test "the drawn pauses are often worked out again, and often not" {
  set_time_limit(120s)
  expect 15
    <= List.filled_by(60, seed => check_pause_against_model(u64(seed), false)).count(each => each)
    <= 45
}
