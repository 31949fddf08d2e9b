// These tests go from a log's text to the advice, and let the log set the period.
import random { Rng }
import ./advice { Advice }
import ./drawn { Look, app_for, draw_morning, pick }
import ./model { Seen }
import ./street { Approach, Direction }

// Repeats some lines, delays some, cuts some short and gives some the wrong year.
fn damage(edit rng: Rng, edit lines: List<Text>) {
  for _ in 0..pick(edit rng, [0, 3, 30]) {
    i = rng.below(lines.size)
    line = copy lines[i]
    later = min(i + rng.below(100), lines.size - 1)
    match rng.below(4) {
      0 => lines.insert(later, line)
      1 => lines.insert(later, lines.remove(i))
      2 => lines[i] = "{line.first_bytes(rng.between(1, 22)).trim()}\n"
      else => lines[i] = line.replace("1970", "1971")
    }
  }
}

// Compares the program with the model, and returns each junction's advice.
fn check_against_model(seed: u64, look: Look) -> List<Advice> {
  var rng = random.new(seed)
  morning = draw_morning(edit rng)
  layout = morning.layout
  var lines = morning.lines()
  damage(edit rng, edit lines)

  state = app_for(layout, lines, look)
  found = state.report else panic("the log isn't empty")
  log = model.read_log(lines.join(""), layout)
  period = log.period(layout, look)
  expect state.source is :log(reader) and reader.skipped == log.skipped
  expect (found.period.from, found.period.to) == period

  var seen = List<Seen>()
  for junction in 0..layout.junctions.size {
    for direction in Direction.all {
      approach = Approach { junction, direction }
      seen.push(log.see(layout, approach, period))
      dots = found.survey(approach)
        .samples()
        .map(sample => sample.times.map(at => (Int(at), "{sample.cycle.color_at(at).name}")))
      expect dots == seen[seen.size - 1].dots()
    }
  }

  for junction, assessment in found.assessments {
    gains = assessment.trials.map(trial => trial.hourly_gain())
    expect (gains, assessment.advice) == model.advise(seen, junction)
  }

  found.assessments.map(assessment => assessment.advice)
}

test "the advice for a drawn log is the plain model's" (seed: u64, look: Look) {
  set_time_limit(120s)
  _ = check_against_model(seed, look)
}

test "the drawn logs lead to every kind of advice" {
  set_time_limit(120s)
  given = List.filled_by(20, seed => check_against_model(u64(seed), :live)).join([])
  expect given.count(each => each is :shift(_)) >= 10
  expect given.has(:keep) and given.has(:out_of_step)
  expect given.any(each => each is :too_little_data(_))
}
