// Signal cycles, and how a lamp's reports are cut into them.
import ./history { History }

// Milliseconds since 1970. The range is far wider than the years that a log can name.
pub type Time = Int where -(1 << 50) <= it <= 1 << 50

// These are in the order that a cycle shows them.
pub type Color = red | green | amber

// One round of a lamp. A phase includes its first instant and not its last, so a vehicle that
// arrives just as the lamp changes meets the new color. A phase that wasn't shown has no length.
pub data Cycle { start: Time, green_at: Time, amber_at: Time, end: Time }
  where start <= green_at <= amber_at <= end

pub fn Cycle.length(self) -> Int { @end - @start }

pub fn Cycle.contains(self, at: Time) -> Bool { @start <= at < @end }

// Returns when the phase begins and ends.
pub fn Cycle.phase(self, color: Color) -> (Time, Time) {
  match color {
    :red => (@start, @green_at)
    :green => (@green_at, @amber_at)
    :amber => (@amber_at, @end)
  }
}

pub fn Cycle.color_at(self, at: Time) -> Color {
  require @contains(at)

  // The instant is in the phase of that color, and in no other.
  claim every color: Color {
    (@phase(color).0 <= at < @phase(color).1) == (color == result)
  }

  if at < @green_at { :red } else if at < @amber_at { :green } else { :amber }
}

// Returns the same cycle, this many milliseconds later.
pub fn Cycle.shifted(self, ms: Int) -> Cycle {
  // Every phase moves by the same amount, so each keeps its length and its place in the order.
  claim every color: Color {
    result.phase(color).0 == @phase(color).0 + ms and result.phase(color).1 == @phase(color).1 + ms
  }

  Cycle { start: @start + ms, green_at: @green_at + ms, amber_at: @amber_at + ms, end: @end + ms }
}

// Returns the color at any time, had the lamp run this one cycle over and over.
pub fn Cycle.repeating_color(self, at: Time) -> Color {
  require @start < @end

  claim if @contains(at) { result == @color_at(at) }

  @color_at(@start + (at - @start).floor_mod(@length()))
}

// Whatever the lamp showed, the shifted lamp shows just that much later.
pub proof fn shift_only_delays(cycle: Cycle, ms: Time, at: Time, later: Time) {
  require cycle.start < cycle.end, later == at + ms
  require -(1 << 50) <= cycle.start + ms, cycle.end + ms <= 1 << 50

  claim cycle.shifted(ms).repeating_color(later) == cycle.repeating_color(at)
}

fn Cycle.empty(at: Time) -> Cycle { Cycle { start: at, green_at: at, amber_at: at, end: at } }

// Returns the cycle as it is once its last phase, of this color, has lasted until `end`.
fn Cycle.continued(self, color: Color, end: Time) -> Cycle {
  require @end <= end

  match color {
    :red => Cycle { start: @start, green_at: end, amber_at: end, end }
    :green => Cycle { ..self, amber_at: end, end }
    :amber => Cycle { ..self, end }
  }
}

// It's the middle one of these cycles' lengths, or the shorter of two in the middle.
pub spec fn is_median(length: Int, cycles: [Cycle]) -> Bool {
  cycles.count(each => each.end - each.start < length) <= (cycles.size - 1) / 2
    and cycles.count(each => each.end - each.start <= length) > (cycles.size - 1) / 2
}

pub fn median(cycles: [Cycle]) -> Cycle? {
  claim (result is none) == cycles.is_empty()
  claim if result is some(middle) {
    cycles.has(middle) and is_median(middle.end - middle.start, cycles)
  }

  sorted = cycles.sorted_by(each => (each.length(), each.green_at - each.start))
  sorted.get((sorted.size - 1) / 2)
}

// Each cycle begins where the one before it ends, and no two overlap.
pub spec fn is_chain(cycles: [Cycle]) -> Bool {
  (every i in 1..cycles.size { cycles[i - 1].end == cycles[i].start })
    and every j in 0..cycles.size {
      every i in 0..j { cycles[i].end <= cycles[j].start }
    }
}

// Returns the color of the last report that's no later than this instant.
pub spec fn reported_color(reports: [(Time, Color)], at: Int) -> Color? {
  last = try reports.last()
  if last.0 <= at { last.1 } else { reported_color(reports[..reports.size - 1], at) }
}

// At every instant of the cycle, its color is the one that was last reported.
pub spec fn Cycle.agrees_with(self, reports: [(Time, Color)]) -> Bool {
  every at in @start..@end {
    reported_color(reports, at)
      == if at < @green_at { Color.red } else if at < @amber_at { Color.green } else { Color.amber }
  }
}

// Returns the times of a lamp's first report, and of each that gave another color than the last.
pub spec fn changes(reports: [(Time, Color)]) -> [Time] {
  last = reports.last() else return []
  before = reports[..reports.size - 1]
  changes(before) + if before.last()?.1 == last.1 { [] } else { [last.0] }
}

// All that one lamp has shown. The last cycle is still running, and is filled in only as far as the
// change to `color`.
pub type Lamp {
  pub readonly cycles: List<Cycle> = [],
  color: Color = :red,
  // The time of its newest report, which may only have repeated its color.
  latest: Time? = none,
  // The reports that it has accepted.
  pub readonly reports: History<(Time, Color)> = History.new(),
}
  claim is_chain(@cycles)
  claim every cycle in @cycles { cycle.agrees_with(@reports.items()) }
  // Clocks go by where cycles end, so each has to end where the lamp really changed.
  claim every cycle in @cycles { changes(@reports.items()).has(cycle.end) }
  claim @cycles.last()?.end == changes(@reports.items()).last()
  claim @cycles.is_empty() == @reports.items().is_empty()
  claim @latest == @reports.items().last()?.0
  claim if @cycles.last() is some(running) {
    @cycles[0].start == @reports.items()[0].0
      and @reports.items().last() is some(last)
      and last.1 == @color
      and running.end <= last.0
      and (every at in running.end..last.0 { reported_color(@reports.items(), at) == @color })
      and running.phase(@color).1 == running.end
  }

pub spec fn Lamp.finished(self) -> [Cycle] { @cycles[..max(@cycles.size - 1, 0)] }

pub fn Lamp.new() -> Lamp { Lamp {} }

// Returns false, and does nothing, if the lamp has reported since that time. A report of the color
// that it already shows isn't a change.
pub fn Lamp.add_report(edit self, at: Time, color: Color) -> Bool {
  claim result == not ((old @reports).items().last() is some(last) and at < last.0)
  claim if result {
    @reports.items() == (old @reports).items() + [(at, color)]
  } else {
    identical(self, old self)
  }

  // Only a return to an earlier color ends a cycle.
  claim if result and (old @reports).items().last() is some(last) {
    @cycles.size == (old @cycles).size + if Int(color) < Int(last.1) { 1 } else { 0 }
  }

  if at < (@latest else at) { return false }

  @latest = at
  @reports.add((at, color))
  if @cycles.last() is some(running) {
    if color == @color { return true }
    @cycles[@cycles.size - 1] = running.continued(@color, at)
  }

  // A cycle normally begins with red, but it begins with green if the log has missed the red.
  if @cycles.is_empty() or Int(color) < Int(@color) { @cycles.push(Cycle.empty(at)) }
  @color = color
  true
}

// Returns the cycles that cover the instants from `from` to `to`. If the running cycle is one of
// them, it's taken to last through `to`.
pub fn Lamp.cycles_between(self, from: Time, to: Time) -> List<Cycle> {
  claim is_chain(result)
  claim every cycle in result { cycle.agrees_with(@reports.items()) }

  // A finished cycle is there, unchanged, if it touches those instants. Only the running one isn't
  // finished, and it outlasts them.
  claim every i in 0..@cycles.size - 1 {
    if from <= to and @cycles[i].start <= to and from < @cycles[i].end { result.has(@cycles[i]) }
  }

  claim every cycle in result {
    @finished().has(cycle) or cycle.start == @cycles[@cycles.size - 1].start and cycle.end > to
  }

  claim result.filter(each => from < each.end <= to)
    == @finished().filter(each => from < each.end <= to)

  // Nothing is left uncovered, apart from the time before the lamp's first report.
  claim if from <= to and @cycles.size > 0 and @cycles[0].start <= to {
    result.size > 0
      and result[0].start <= max(from, @cycles[0].start)
      and result[result.size - 1].end > to
  }

  end = @cycles.partition_point(cycle => cycle.start <= to)
  if end == 0 or to < from { return [] }

  first = @cycles[..end - 1].partition_point(cycle => cycle.end <= from)
  var found = copy @cycles[first..end]
  last = @cycles[end - 1]
  if last.end <= to { found[found.size - 1] = last.continued(@color, to + 1) }
  prove found.filter(each => from < each.end <= to)
    == @cycles[first..end - 1].filter(each => from < each.end <= to)

  prove @finished().filter(each => from < each.end <= to)
      == @cycles[first..end - 1].filter(each => from < each.end <= to) by {
    // The finished cycles are the earlier ones, those that were found and the later ones.
    prove @finished() == @cycles[..first] + @cycles[first..end - 1] + @finished()[end - 1..]
    prove @cycles[..first].filter(each => from < each.end <= to).is_empty()

    // Nor does any of the later ones end in that time.
    prove @finished()[end - 1..].filter(each => from < each.end <= to).is_empty()
  }

  found
}

// An instant that a chain covers is in exactly one of its cycles.
pub proof fn is_in_one_cycle(cycles: [Cycle], at: Time) {
  require is_chain(cycles), cycles.size > 0

  claim cycles.count(cycle => cycle.start <= at < cycle.end)
    == if cycles[0].start <= at < cycles[cycles.size - 1].end { 1 } else { 0 }

  if cycles.size > 1 { is_in_one_cycle(cycles[..cycles.size - 1], at) }
}
