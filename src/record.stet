// Everything that the street's junctions have reported.
import time
import ./cycle { Color, Lamp, Time }
import ./detector { Detector }
import ./entry { Entry, Problem }
import ./harm { is_clear_of_priority }
import ./history { History }
import ./street { Approach, Direction, Street }

pub data ApproachRecord { lamp: Lamp = Lamp.new(), detectors: Map<Text, Detector> = Map() }

pub type JunctionRecord {
  pub readonly approaches: [ApproachRecord; 2] = [ApproachRecord {}, ApproachRecord {}],
  // When priority was turned on or off, in order of time.
  priority_switches: List<(Time, Bool)> = [],
  pub readonly timing_changes: List<Time> = [],
  // The time of its newest entry. One junction's lines may reach the log later than another's.
  pub readonly latest: Time? = none,
  // The entries that it has accepted, in the log's order.
  pub readonly entries: History<Entry> = History.new(),
}
  // Every entry goes to its own lamp, detector or list, and nothing else does.
  claim every direction: Direction {
    @approaches[Int(direction)].lamp.reports.items() == lamp_lines(@entries.items(), direction)
  }

  claim every direction: Direction {
    every name: Text {
      @approaches[Int(direction)].reports_of(name)
        == detector_lines(@entries.items(), direction, name)
    }
  }

  claim @priority_switches == priority_lines(@entries.items())
  claim @timing_changes
    == @entries.items().filter(line => line.event is :timing_change).map(line => line.at)
  claim every line in @entries.items() { @latest is some(at) and line.at <= at }
  claim if @latest is some(at) {
    any line in @entries.items() { line.at == at }
  }

  claim every approach in @approaches {
    if approach.lamp.cycles.last() is some(running) { @latest is some(at) and running.end <= at }
  }

spec fn ApproachRecord.reports_of(self, name: Text) -> [(Time, Bool)] {
  if @detectors.get(name) is some(sensor) { sensor.reports.items() } else { [] }
}

spec fn lamp_lines(entries: [Entry], direction: Direction) -> [(Time, Color)] {
  last = entries.last() else return []
  lamp_lines(entries[..entries.size - 1], direction)
    + if last.event is :lamp(its, color) and its == direction { [(last.at, color)] } else { [] }
}

spec fn detector_lines(entries: [Entry], direction: Direction, name: Text) -> [(Time, Bool)] {
  last = entries.last() else return []
  before = detector_lines(entries[..entries.size - 1], direction, name)
  if last.event is :detector(its, its_name, is_on) and its == direction and its_name == name {
    before + [(last.at, is_on)]
  } else {
    before
  }
}

// These are in order of time, and those with the same time are in the log's order.
spec fn priority_lines(entries: [Entry]) -> [(Time, Bool)] {
  claim every j in 0..result.size {
    every i in 0..j { result[i].0 <= result[j].0 }
  }

  claim every line in entries {
    if line.event is :priority(is_on) { result.has((line.at, is_on)) }
  }

  claim every switch in result {
    any line in entries {
      line.at == switch.0 and line.event is :priority(is_on) and is_on == switch.1
    }
  }

  last = entries.last() else return []
  before = priority_lines(entries[..entries.size - 1])
  :priority(is_on) = last.event else return before
  before.filter(line => line.0 <= last.at)
    + [(last.at, is_on)]
    + before.filter(line => line.0 > last.at)
}

pub type Record {
  pub readonly junctions: List<JunctionRecord>,
  // The times of the oldest and newest entries, and the newest one's offset from UTC.
  pub readonly span: (Time, Time)? = none,
  pub readonly zone: time.Offset = 0,
}
  claim every junction in @junctions {
    every line in junction.entries.items() { @span is some((_, newest)) and line.at <= newest }
  }

  claim if @span is some((_, newest)) {
    any junction in @junctions {
      any line in junction.entries.items() { line.at == newest }
    }
  }

pub fn Record.new(layout: Street) -> Record {
  claim result.junctions.size == layout.junctions.size
  claim every junction in result.junctions { junction.entries.items().is_empty() }

  Record { junctions: layout.junctions.map(_ => JunctionRecord {}) }
}

pub fn Record.approach(self, approach: Approach) -> read ApproachRecord {
  @junctions[approach.junction].approaches[Int(approach.direction)]
}

// The entry is older than the last from its own lamp or detector. No other line has a say.
pub spec fn JunctionRecord.has_passed(self, new: Entry) -> Bool {
  match new.event {
    :lamp(direction, _) =>
      lamp_lines(@entries.items(), direction).last() is some(last) and new.at < last.0
    :detector(direction, name, _) =>
      detector_lines(@entries.items(), direction, name).last() is some(last) and new.at < last.0
    :priority(_) | :timing_change => false
  }
}

// Each lamp and each detector has to report in order, but they needn't be in order with each other.
pub fn Record.add(edit self, new: Entry) {
  claim @junctions.size == (old @junctions).size
  claim every i, junction in @junctions {
    junction.entries.items()
      == (old @junctions)[i].entries.items()
        + if succeeds and i == new.junction { [new] } else { [] }
  }

  claim fails == (old @junctions)[new.junction].has_passed(new)

  if not @junctions[new.junction].add(new) { fail Problem.out_of_order }

  (earliest, latest) = @span else (new.at, new.at)
  if new.at >= latest { @zone = new.zone }
  @span = (min(earliest, new.at), max(latest, new.at))
}

fn JunctionRecord.add(edit self, new: Entry) -> Bool {
  claim @entries.items() == (old @entries).items() + if result { [new] } else { [] }
  claim result == not (old self).has_passed(new)

  match new.event {
    :lamp(direction, color) => {
      if not @approaches[Int(direction)].lamp.add_report(new.at, color) { return false }
    }
    :detector(direction, name, is_on) => {
      edit sensor = @approaches[Int(direction)].detectors.get_or_insert(name, Detector.new())
      if not sensor.switch(new.at, is_on) { return false }
    }
    // This is never refused, however late it is, or its cycle would go on to be counted.
    :priority(is_on) => {
      position = @priority_switches.partition_point(switch => switch.0 <= new.at)
      prove @priority_switches[..position] == @priority_switches.filter(line => line.0 <= new.at)
      prove @priority_switches[position..] == @priority_switches.filter(line => line.0 > new.at)
      @priority_switches.insert(position, (new.at, is_on))
    }
    :timing_change => @timing_changes.push(new.at)
  }

  @entries.add(new)
  @latest = max(@latest else new.at, new.at)
  true
}

// Priority was switched at some instant from `start` to `end`, or the last switch before that
// turned it on, or the first one after that turned it off. The end is included, since a switch at
// that instant may be what ended a cycle.
spec fn is_on_during(switches: [(Time, Bool)], start: Int, end: Int) -> Bool {
  any i, switch in switches {
    start <= switch.0 <= end
      or switch.1 and switch.0 < start and (i == switches.size - 1 or switches[i + 1].0 >= start)
      or not switch.1 and switch.0 > end and (i == 0 or switches[i - 1].0 <= end)
  }
}

pub spec fn JunctionRecord.had_priority(self, start: Int, end: Int) -> Bool {
  is_on_during(priority_lines(@entries.items()), start, end)
}

// Whatever order the log's lines came in, a priority line is never overlooked. An on lasts at least
// until there's an off, and an off goes back at least to an on.
pub proof fn priority_is_noticed(junction: JunctionRecord, start: Int, end: Int) {
  require start <= end, not junction.had_priority(start, end)

  claim is_clear_of_priority(junction.entries.items(), start, end)

  switches = priority_lines(junction.entries.items())
  if switches.find_last_where(switch => switch.0 < start) is some(i) {
    prove if switches[i].1 { is_on_during(switches, start, end) }
  }

  if switches.find_where(switch => switch.0 > end) is some(i) {
    prove if not switches[i].1 { is_on_during(switches, start, end) }
  }
}

// This searches, since it's asked about every cycle, and a faulty input may switch all day.
pub fn JunctionRecord.finds_priority(self, start: Int, end: Int) -> Bool {
  proved require start <= end

  claim result == @had_priority(start, end)

  earlier = @priority_switches.partition_point(switch => switch.0 < start)
  (@priority_switches[..earlier].last() is some((_, is_on)) and is_on)
    or @priority_switches.get(earlier) is some((at, is_on)) and (at <= end or not is_on)
}

// Priority touched this one of the lamp's cycles. The running cycle has no end yet.
pub spec fn JunctionRecord.interrupts(self, lamp: Lamp, i: Int) -> Bool {
  lamp.cycles.get(i) is some(its)
    and @had_priority(its.start, if i == lamp.cycles.size - 1 { 1 << 51 } else { its.end })
}

fn JunctionRecord.finds_priority_in(self, lamp: Lamp, i: Size) -> Bool {
  require i < lamp.cycles.size

  claim result == @interrupts(lamp, i)

  its = lamp.cycles[i]
  @finds_priority(its.start, if i == lamp.cycles.size - 1 { Int.max_value() } else { its.end })
}

// This instant is in one of the lamp's cycles, and priority didn't interrupt that.
pub spec fn JunctionRecord.is_steady_at(self, lamp: Lamp, at: Int) -> Bool {
  any i, its in lamp.cycles {
    its.start <= at and (i == lamp.cycles.size - 1 or at < its.end) and not @interrupts(lamp, i)
  }
}

pub fn JunctionRecord.finds_steady_cycle(self, lamp: Lamp, at: Int) -> Bool {
  claim result == @is_steady_at(lamp, at)

  // Whatever order the lines came in, no priority touches the cycle of an instant that passes.
  claim every its in lamp.cycles {
    if result and its.start <= at < its.end {
      is_clear_of_priority(@entries.items(), its.start, its.end)
    }
  }

  begun = lamp.cycles.partition_point(each => each.start <= at)
  begun > 0 and not @finds_priority_in(lamp, begun - 1)
}

// There was priority from `start` to `end`, or that time overlaps a cycle that it interrupted.
pub spec fn JunctionRecord.had_interruption(self, lamp: Lamp, start: Int, end: Int) -> Bool {
  @had_priority(start, end) or any i, its in lamp.cycles {
    @interrupts(lamp, i) and its.start < end and (i == lamp.cycles.size - 1 or start < its.end)
  }
}

pub fn JunctionRecord.finds_interruption(self, lamp: Lamp, start: Int, end: Int) -> Bool {
  proved require start <= end

  claim result == @had_interruption(lamp, start, end)

  begun = lamp.cycles.partition_point(each => each.start < end)
  finished = lamp.cycles[..max(lamp.cycles.size - 1, 0)]
  for i in finished.partition_point(each => each.end <= start)..begun {
    if @finds_priority_in(lamp, i) { return true }
  }

  @finds_priority(start, end)
}

// The lamp has changed at this time or later, in or at the end of an uninterrupted cycle.
pub spec fn JunctionRecord.lamp_has_reached(self, lamp: Lamp, at: Int) -> Bool {
  any i, its in lamp.cycles { its.end >= at and not @interrupts(lamp, i) }
}

pub spec fn JunctionRecord.has_reached(self, at: Int) -> Bool {
  any approach in @approaches { @lamp_has_reached(approach.lamp, at) }
}

// Some lamp has reported by this time.
pub spec fn Record.has_begun(self, at: Int) -> Bool {
  any junction in @junctions {
    any approach in junction.approaches {
      approach.lamp.reports.items().first() is some(first) and first.0 <= at
    }
  }
}

// Returns when the first of the street's lamps reported.
pub fn Record.first_change(self) -> Time? {
  claim every at: Int { (result is some(first) and first <= at) == @has_begun(at) }

  @junctions
    .flat_map(
      junction => junction.approaches.filter_map(approach => approach.lamp.cycles.first()?.start)
    )
    .min()
}

// Returns the time by which advice goes: the newest lamp change outside an interrupted cycle. If
// any line could move it, a stuck detector or an interrupted cycle would decide which cycles count.
pub fn Record.clock(self) -> Time? {
  claim every at: Int {
    (result is some(now) and now >= at) == any junction in @junctions { junction.has_reached(at) }
  }

  @junctions.filter_map(junction => junction.clock()).max()
}

pub fn JunctionRecord.clock(self) -> Time? {
  claim every at: Int { (result is some(now) and now >= at) == @has_reached(at) }

  @approaches.filter_map(approach => @last_steady_change(approach.lamp)).max()
}

fn JunctionRecord.last_steady_change(self, lamp: Lamp) -> Time? {
  claim every at: Int {
    (result is some(now) and now >= at) == @lamp_has_reached(lamp, at)
  }

  for i in reverse 0..lamp.cycles.size {
    if not @finds_priority_in(lamp, i) { return lamp.cycles[i].end }
  }

  none
}
