// A slow, plain version of the whole way from a log's text to the advice. It follows NOTES.md, and
// shares no logic with the program, so that one slip can't change both.
import time
import ./advice { Advice }
import ./drawn { Look }
import ./street { Approach, Direction, Street }

// `source` is "East" for a lamp, "East,1" for a detector, and otherwise empty.
pub data Line { at: Int, junction: Int, word: Text, source: Text }

pub data Log { lines: List<Line> = [], skipped: Int = 0 }

const colors = ["red", "green", "amber"]
const never_ends = 1 << 60

pub fn read_log(text: Str, layout: Street) -> Log {
  parsed = text.lines().map(line => parse(line, layout))
  lines = parsed.filter_map(line => line)
  var log = Log { skipped: parsed.size - lines.size }, newest = -never_ends
  var latest = Map<(Int, Text), Int>()
  var first = 0
  while first < lines.size {
    // The lines from `first` up to `end` share one fate.
    var end = first + 1, is_far_ahead = false
    at = lines[first].at
    if at > newest + 600_000 {
      is_against = lines.map(line => line.at <= newest + 600_000 or line.at < at - 600_000)
      while end < lines.size
          and not (log.lines.is_empty() or is_against[end] or lines[end].at >= at + 60_000) {
        end += 1
      }

      is_far_ahead = is_against.get(end) else break
    }

    for line in lines[first..end] {
      if is_far_ahead or line.at < (latest.get((line.junction, line.source)) else line.at) {
        log.skipped += 1
        continue
      }

      if not line.source.is_empty() { latest[(line.junction, line.source)] = line.at }
      newest = max(newest, line.at)
      log.lines.push(line)
    }

    first = end
  }

  log
}

fn parse(text: Str, layout: Street) -> Line? {
  fields = text.split(',').map(field => "{field}")
  if fields.size < 3 { return none }

  at = try time.parse(fields[0])
  junction = try layout.junctions.find_where(each => each.name == fields[1])
  Line { at: at.ms(), junction, word: fields[2], source: fields[3..].join(",") }
}

fn Log.from(self, junction: Int, source: Str) -> List<Line> {
  @lines.filter(line => line.junction == junction and line.source == source)
}

fn name_of(direction: Direction) -> Str {
  if direction is :onward { "East" } else { "West" }
}

// One cycle of a lamp, as the lines that reported it.
data Round { start: Int, end: Int, lines: List<Line> }

fn Round.length(self) -> Int { @end - @start }

fn Round.color(self, at: Int) -> Text {
  (@lines.last_where(line => line.at <= at) else panic("a round begins with a line")).word
}

fn Round.shows(self, color: Str) -> Bool {
  @lines.any(line => @color(line.at) == color and line.at < @end)
}

fn Log.rounds(self, approach: Approach) -> List<Round> {
  var rounds = List<Round>(), rank = colors.size
  for line in @from(approach.junction, name_of(approach.direction)) {
    new_rank = colors.find(line.word) else panic("a lamp has a color")
    if new_rank == rank { continue }
    if new_rank < rank {
      if edit rounds.last() is some(last) { last.end = line.at }
      rounds.push(Round { start: line.at, end: never_ends, lines: [] })
    }

    rounds[rounds.size - 1].lines.push(line)
    rank = new_rank
  }

  rounds
}

// `events` are a junction's lines that have no source.
fn had_priority(events: [Line], start: Int, end: Int) -> Bool {
  switches = events.filter(line => line.word != "timing-change").sorted_by(line => line.at)
  switches.any(line => start <= line.at <= end)
    or switches.last_where(line => line.at < start)?.word == "priority-on"
    or switches.first_where(line => line.at > end)?.word == "priority-off"
}

fn Log.clock(self, junction: Int) -> Int? {
  events = @from(junction, "")
  Direction.all
    .flat_map(direction => @rounds(Approach { junction, direction }))
    .filter(round => not had_priority(events, round.start, round.end))
    .map(round => if round.end < never_ends { round.end } else { round.lines.last()?.at else 0 })
    .max()
}

// Returns both ends of the period, and the present if the screen is stale.
pub fn Log.period(self, layout: Street, look: Look) -> ((Int, Int), Int?) {
  times = @lines.map(line => line.at).sorted()
  newest = times[times.size - 1]
  present =
    List.filled_by(layout.junctions.size, i => @clock(i)).filter_map(at => at).max() else newest
  first = @lines.filter(line => colors.has(line.word)).map(line => line.at).min() else times[0]
  end = match look {
    :live | :paused => present
    :five_minutes_back => max(present - 300_000, first)
    :ten_minutes_in => min(max(present - 3_600_000, first) + 600_000, present)
  }

  is_live = look is :live or look is :ten_minutes_in and end == present
  stale_since = if is_live and newest - present > 600_000 { present } else { none }
  ((end - 900_000, if is_live { newest } else { end }), stale_since)
}

// Returns when each vehicle that a sound detector saw reached the stop line, and the line's source.
fn Log.vehicles(self, layout: Street, approach: Approach, period: (Int, Int)) -> List<(Int, Text)> {
  lead = layout.junctions[approach.junction].detector_seconds * 1000
  here = @lines.filter(line => line.junction == approach.junction)
  now = here.map(line => line.at).max() else 0
  var vehicles = List<(Int, Text)>()
  for source in Set.of(here.map(line => line.source)) {
    if not source.starts_with("{name_of(approach.direction)},") { continue }

    var readings = List<(Int, Int)>(), since: Int? = none
    for line in @from(approach.junction, source) {
      if line.word == "on" {
        since = since else line.at
      } else if since.take() is some(on) {
        readings.push((on, line.at))
      }
    }

    if since is some(on) { readings.push((on, never_ends)) }
    near = readings.filter(((on, off)) => off >= period.0 - lead - 5000 and on <= period.1 + 5000)
    is_stuck = near.any(((on, off)) => {
      min(off, now) - on > 180_000 or near.count(other => on <= other.0 <= on + 5000) >= 10
    })

    if not is_stuck {
      vehicles += near.filter(each => each.1 < never_ends).map(each => (each.0 + lead, source))
    }
  }

  vehicles.sorted()
}

// Counts the arrivals of every period that fits, and returns the end of the busiest. The log has to
// be in UTC.
pub fn Log.busiest(self, layout: Street, minutes: Int) -> Int? {
  first = try @lines.filter(line => colors.has(line.word)).map(line => line.at).min()
  present = List.filled_by(layout.junctions.size, i => @clock(i)).filter_map(at => at).max()
    else try @lines.map(line => line.at).max()

  var totals = List<(Int, Int)>()
  for end in first.floor_div(300_000) * 300_000..=present by 300_000 {
    start = end - minutes * 60_000
    if start < first { continue }

    var total = 0
    for junction in 0..layout.junctions.size {
      events = @from(junction, "")
      for direction in Direction.all {
        approach = Approach { junction, direction }
        rounds = @rounds(approach).filter(round => not had_priority(events, round.start, round.end))
        total += @vehicles(layout, approach, (start, end)).count(
          ((at, _)) => start <= at < end and rounds.any(round => round.start <= at < round.end)
        )
      }
    }

    if total > 0 { totals.push((total, end)) }
  }

  totals.max()?.1
}

// Returns the rounds that could count but for their length.
fn Log.possible_rounds(
  self,
  layout: Street,
  approach: Approach,
  period: (Int, Int),
) -> List<Round> {
  clock = @clock(approach.junction) else return []
  settled = @rounds(approach).filter(round => {
    period.0 <= round.start
      and round.end <= min(period.1, clock - 5000)
      and round.shows("red")
      and round.shows("green")
  })

  @undisturbed(layout, approach, period, settled)
}

// Takes out the rounds that priority or a change of timing reaches.
fn Log.undisturbed(
  self,
  layout: Street,
  approach: Approach,
  period: (Int, Int),
  take all: List<Round>,
) -> List<Round> {
  var rounds = all
  before = approach.junction + if approach.direction is :onward { -1 } else { 1 }
  for junction in [approach.junction, before] {
    if not (0 <= junction < layout.junctions.size) { continue }

    seconds = layout.junctions[max(junction, approach.junction)].travel_seconds else 0
    drive = if junction == before { seconds * 1000 } else { 0 }
    events = @from(junction, "")
    rounds.retain(round => not had_priority(events, round.start - drive, round.end))
    for line in events.filter(line => line.word == "timing-change" and line.at <= period.1) {
      rounds.retain(round => round.start >= line.at + drive)
    }

    if junction == before {
      for source in @rounds(Approach { ..approach, junction }) {
        if had_priority(events, source.start, source.end) {
          rounds.retain(round => round.end <= source.start or round.start >= source.end + drive)
        }
      }
    }
  }

  rounds
}

fn of_usual_length(rounds: [Round]) -> List<Round> {
  usual = median_length(rounds)
  rounds.filter(round => 9 * usual <= 10 * round.length() <= 11 * usual)
}

fn varies(possible: [Round]) -> Bool {
  usual = median_length(possible)
  newest = possible.reversed().first_items(6).map(round => round.length())
  newest.count(length => 10 * length < 9 * usual or 10 * length > 11 * usual) > 2
}

fn median_length(rounds: [Round]) -> Int {
  rounds.map(round => round.length()).sorted().get((rounds.size - 1) / 2) else 0
}

// The cycles that count on one approach, each with its vehicles, and the listed detectors that saw
// none of those.
pub data Seen {
  approach: Approach,
  rounds: List<Round>,
  vehicles: List<List<Int>>,
  out: List<Text>,
  possible: List<Round>,
  sources: List<Text>,
}

pub fn Log.see(self, layout: Street, approach: Approach, period: (Int, Int)) -> Seen {
  possible = @possible_rounds(layout, approach, period)
  rounds = of_usual_length(possible)
  all = @vehicles(layout, approach, period)
  counted = rounds.map(round => all.filter(each => round.start <= each.0 < round.end))
  sources = counted.join([]).map(each => each.1)
  junction = layout.junctions[approach.junction]
  listed = if approach.direction is :onward {
    junction.onward_detectors
  } else {
    junction.back_detectors
  }

  Seen {
    approach,
    vehicles: counted.map(vehicles => vehicles.map(each => each.0)),
    out: listed
      .map(name => "{name}")
      .filter(name => not sources.has("{name_of(approach.direction)},{name}")),
    rounds,
    possible,
    sources,
  }
}

// Returns whether this log rules out something that was counted when it was shorter.
pub fn Log.overturns(self, layout: Street, seen: Seen, period: (Int, Int)) -> Bool {
  left = @undisturbed(layout, seen.approach, period, seen.possible)
  sound = @vehicles(layout, seen.approach, period).map(each => each.1)
  of_usual_length(left) != seen.rounds
    or varies(left) != varies(seen.possible)
    or seen.sources.any(source => not sound.has(source))
}

pub fn Log.see_street(self, layout: Street, period: (Int, Int)) -> List<Seen> {
  List
    .filled_by(layout.junctions.size, junction => {
      Direction.all.map(direction => @see(layout, Approach { junction, direction }, period))
    })
    .join([])
}

// Returns the time and the color of each vehicle, cycle by cycle.
pub fn Seen.dots(self) -> List<List<(Int, Text)>> {
  List.filled_by(@rounds.size, i => @vehicles[i].map(at => (at, @rounds[i].color(at))))
}

// Returns how many vehicles would be won and lost if they all came this much later in their cycles.
fn Seen.changes(self, ms: Int) -> (Int, Int) {
  var won = 0, lost = 0
  for i, round in @rounds {
    for at in @vehicles[i] {
      moved = round.start + (at + ms - round.start).floor_mod(round.length())
      if round.color(at) != "green" and round.color(moved) == "green" { won += 1 }
      if round.color(at) == "green" and round.color(moved) != "green" { lost += 1 }
    }
  }

  (won, lost)
}

// Returns the hourly gain if each approach's lamps were so many seconds later, and whether it's
// clear.
fn judge(approaches: [Seen], slides: [Int]) -> (Int, Bool) {
  var gain = 0, net: i128 = 0, variance: i128 = 0
  for i, seen in approaches {
    (won, lost) = seen.changes(-1000 * slides[i])
    ms = seen.rounds.sum(round => round.length())
    if ms == 0 { continue }

    gain += (won - lost) * 3_600_000 / ms
    millionths = i128(3_600_000_000_000 / ms)
    net += millionths * (won - lost)
    variance += millionths * millionths * (won + lost)
  }

  (gain, gain > 0 and net * net.abs() >= 9 * variance)
}

// Returns the hourly gain of each shift from -15 s to 15 s, and the advice.
pub fn advise(street: [Seen], junction: Int) -> (List<Int>, Advice) {
  legs = [(0, Direction.onward), (0, :back), (1, :onward), (-1, :back)].filter_map(
    ((step, direction)) => street.first_where(
      seen => seen.approach.junction == junction + step and seen.approach.direction == direction
    )
  )

  var gains = List<Int>(), best: (Int, Int)? = none
  for shift in -15..=15 {
    slides = legs.map(leg => if leg.approach.junction == junction { shift } else { -shift })
    (gain, is_clear) = judge(legs, slides)
    gains.push(gain)
    (most, smallest) = best else (0, 0)
    if is_clear and (gain > most or gain == most and shift.abs() < smallest.abs()) {
      best = (gain, shift)
    }
  }

  for leg in legs {
    if leg.rounds.size < 5 or leg.vehicles.join([]).is_empty() {
      return (gains, :too_little_data(leg.approach))
    }
  }

  for leg in legs {
    if leg.out.first() is some(name) { return (gains, :detector_out(leg.approach, name)) }
  }

  lengths = legs.map(leg => median_length(leg.rounds)).sorted()
  if lengths[lengths.size - 1] - lengths[0] > 500 { return (gains, :out_of_step) }
  if legs.any(leg => varies(leg.possible)) { return (gains, :length_varies) }
  (gains, if best is some((_, shift)) { :shift(shift) } else { :keep })
}

fn Seen.slide(self, shifts: [Int]) -> Int {
  Approach { junction, direction } = @approach
  shifts[junction]
    - (shifts.get(if direction is :onward { junction - 1 } else { junction + 1 }) else 0)
}

fn judge_plan(street: [Seen], shifts: [Int]) -> (Int, Bool) {
  judge(street, street.map(seen => seen.slide(shifts)))
}

// Scores every plan there is.
fn highest_scoring(street: [Seen], may_move: [Bool]) -> List<Int> {
  gains = street.map(seen => List.filled_by(61, i => judge([seen], [i - 30]).0))
  var shifts = may_move.map(is_free => if is_free { -15 } else { 0 })
  var best = (never_ends, 0, 0), best_shifts = List<Int>()
  loop {
    var total = 0
    for i, seen in street { total += gains[i][seen.slide(shifts) + 30] }

    // The plans come with the earliest shifts first, so the first of a tie stands.
    moves = shifts.count(shift => shift != 0)
    rank = (60 * moves - total, moves, shifts.sum(shift => shift.abs()))
    if rank < best { (best, best_shifts) = (rank, shifts) }

    var wheel = shifts.size - 1
    while wheel >= 0 and (not may_move[wheel] or shifts[wheel] == 15) {
      if may_move[wheel] { shifts[wheel] = -15 }
      wheel -= 1
    }

    if wheel < 0 { return best_shifts }
    shifts[wheel] += 1
  }
}

// Returns each junction's shift, and each step's junction and total.
pub fn plan(street: [Seen], held: [Bool], is_stale: Bool) -> (List<Int>, List<(Int, Int)>) {
  table_rows = List.filled_by(held.size, junction => advise(street, junction))
  may_move = List.filled_by(held.size, junction => {
    not held[junction] and not is_stale and table_rows[junction].1 is :shift(_) | :keep
  })

  var shifts = highest_scoring(street, may_move)
  if not judge_plan(street, shifts).1 {
    var most = 0
    shifts = held.map(_ => 0)
    for junction, (gains, due) in table_rows {
      if may_move[junction] and due is :shift(shift) and gains[shift + 15] > most {
        most = gains[shift + 15]
        shifts = List.filled_by(held.size, each => if each == junction { shift } else { 0 })
      }
    }
  }

  var made = held.map(_ => 0), steps = List<(Int, Int)>()
  while made != shifts {
    var next = (0, -never_ends)
    for junction, shift in shifts {
      var stage = copy made
      stage[junction] = shift
      total = judge_plan(street, stage).0
      if stage != made and total > next.1 { next = (junction, total) }
    }

    made[next.0] = shifts[next.0]
    steps.push(next)
  }

  (shifts, steps)
}
