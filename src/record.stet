// Everything that the street's junctions have reported.
import time
import ./cycle { Cycle, Lamp, Time }
import ./detector { Detector }
import ./entry { Entry, Problem }
import ./street { Approach, Direction, Street }

// A spell of emergency priority. It includes both ends, and `to` is none while it lasts.
pub data Priority { from: Time, to: Time? }

pub fn Priority.overlaps(self, subject: Cycle) -> Bool {
  @from < subject.end and @lasts_until(subject.start)
}

pub fn Priority.lasts_until(self, at: Time) -> Bool { (@to else at) >= at }

pub data ApproachRecord { lamp: Lamp = Lamp.new(), detectors: Map<Text, Detector> = Map() }

pub data JunctionRecord {
  approaches: [ApproachRecord; 2] = [ApproachRecord {}, ApproachRecord {}],
  // When priority was turned on or off, in order of time.
  priority_switches: List<(Time, Bool)> = [],
  timing_changes: List<Time> = [],
  // The time of its newest entry. One junction's lines may reach the log later than another's.
  latest: Time? = none,
}

pub type Record {
  pub readonly junctions: List<JunctionRecord>,
  // The times of the oldest and newest entries, and the newest one's offset from UTC.
  pub readonly span: (Time, Time)? = none,
  pub readonly zone: time.Offset = 0,
}

pub fn Record.new(layout: Street) -> Record {
  Record { junctions: layout.junctions.map(_ => JunctionRecord {}) }
}

pub fn Record.approach(self, approach: Approach) -> read ApproachRecord {
  @junctions[approach.junction].approaches[Int(approach.direction)]
}

// Each lamp and each detector has to report in order, but they needn't be in order with each other.
pub fn Record.add(edit self, new: Entry) {
  if not @junctions[new.junction].add(new) { fail Problem.out_of_order }

  (earliest, latest) = @span else (new.at, new.at)
  if new.at >= latest { @zone = new.zone }
  @span = (min(earliest, new.at), max(latest, new.at))
}

fn JunctionRecord.add(edit self, new: Entry) -> Bool {
  match new.event {
    :lamp(direction, color) => {
      if not @approaches[Int(direction)].lamp.change(new.at, color) { return false }
    }
    :detector(direction, name, is_on) => {
      edit sensor = @approaches[Int(direction)].detectors.get_or_insert(name, Detector.new())
      if not sensor.switch(new.at, is_on) { return false }
    }
    // This is never refused, however late it is, or its cycle would go on to be counted.
    :priority(is_on) => {
      position = @priority_switches.partition_point(switch => switch.0 <= new.at)
      @priority_switches.insert(position, (new.at, is_on))
    }
    :timing_change => @timing_changes.push(new.at)
  }

  @latest = max(@latest else new.at, new.at)
  true
}

// An off that has no on is a spell of one instant, so that at least its own cycle is left out.
pub fn JunctionRecord.priorities(self) -> List<Priority> {
  var spells = List<Priority>()
  for (at, is_on) in @priority_switches {
    if edit spells.last() is some(last) and last.to is none {
      if not is_on { last.to = at }
    } else {
      spells.push(Priority { from: at, to: if is_on { none } else { at } })
    }
  }

  spells
}

// Returns the time by which advice goes: the newest lamp change outside an interrupted cycle. If
// any line could move it, a stuck detector or an interrupted cycle would decide which cycles count.
pub fn Record.clock(self) -> Time? { @junctions.filter_map(junction => junction.clock()).max() }

pub fn JunctionRecord.clock(self) -> Time? {
  spells = @priorities()
  @approaches.filter_map(approach => last_steady_change(approach.lamp, spells)).max()
}

fn last_steady_change(lamp: Lamp, spells: [Priority]) -> Time? {
  running = try lamp.cycles.last()
  if not spells.any(spell => spell.lasts_until(running.start)) { return running.end }

  finished = lamp.cycles[..lamp.cycles.size - 1]
  finished.last_where(each => not spells.any(spell => spell.overlaps(each)))?.end
}
