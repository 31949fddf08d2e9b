// Places an approach's arrivals in its cycles. counting.stet says which of the cycles count, and
// readout.stet which of the arrivals are sound.
import ./counting { Conditions, Selection, Status }
import ./cycle { Cycle, Time, is_chain, is_in_one_cycle }
import ./detector { Arrival, Fault, count_at, count_sound_at }
import ./excerpt { Excerpt, Period }
import ./readout { Readouts, is_in_order }
import ./scope { Scope, is_close }

pub data Row { cycle: Cycle, status: Status, arrivals: List<Arrival> }

pub data Survey {
  rows: List<Row>,
  selection: Selection,
  faults: List<(Text, Fault)>,
  // Vehicles that came before the lamp's first report, and so met no known color.
  unplaced: Size,
  // The detectors that have a sound reading in the cycles that count.
  heard: List<Text>,
  // The first listed detector that has no sound reading in the cycles that count.
  detector_out: Text?,
}

// A cycle that counts, and when its vehicles arrived. Advice is worked out from these alone.
pub data Sample { cycle: Cycle, times: List<Time> }

pub fn of_approach(excerpt: Excerpt) -> Survey {
  claim result.is_of(excerpt.scope())

  // An arrival is within its row's cycle, and no other row's cycle overlaps that. These stay as a
  // second check that it's in just one cycle, since they don't use scope.stet, and harm.stet
  // doesn't cover that rule. Only they say that the rows are in order.
  claim every row in result.rows {
    every arrival in row.arrivals { row.cycle.start <= arrival.at < row.cycle.end }
  }

  claim every j in 0..result.rows.size {
    every i in 0..j { result.rows[i].cycle.end <= result.rows[j].cycle.start }
  }

  conditions = Conditions.new(excerpt)
  cycles = cycles_of(excerpt)
  selection = conditions.select(cycles)
  readouts = Readouts.new(excerpt)
  arrivals = readouts.arrivals()
  heard = readouts.heard_in(selection.counted)
  Survey {
    rows: place(cycles, arrivals, conditions, selection.usual),
    selection,
    faults: readouts.faults(),
    unplaced: arrivals.count(arrival => cycles.is_empty() or arrival.at < cycles[0].start),
    detector_out: first_out(excerpt, heard),
    heard,
  }
}

// Returns the cycles that cover the period, as far as the junction has reported.
fn cycles_of(excerpt: Excerpt) -> List<Cycle> {
  spec subject = excerpt.scope()
  claim is_chain(result)
  claim every each in result { each.agrees_with(subject.lamp().reports.items()) }
  claim result.filter(each => subject.admits(each)) == subject.candidates()
  claim every at: Time {
    if subject.includes(at)
        and subject.lamp().reports.items().first() is some(first)
        and first.0 <= at {
      result.count(each => each.start <= at < each.end) == 1
    }
  } by {
    is_in_one_cycle(result, at)
  }

  known = excerpt.reported_period() else return []
  cycles = excerpt.lamp().cycles_between(known.from, known.to)
  proof finds_candidates(cycles, subject, known)
  cycles
}

fn place(cycles: [Cycle], arrivals: [Arrival], conditions: Conditions, usual: Cycle?) -> List<Row> {
  proved require is_chain(cycles), is_in_order(arrivals)

  // Each cycle has a row, with just the arrivals that fall in it. By `is_in_one_cycle`, that puts
  // each arrival in one row.
  claim result.size == cycles.size
  claim every at: Time {
    result.count(row => row.cycle.start <= at < row.cycle.end)
      == cycles.count(each => each.start <= at < each.end)
  }

  claim every row in result {
    (row.status is :counted)
      == (conditions.admit(row.cycle) and usual is some(typical) and is_close(row.cycle, typical))
  }

  claim counted_cycles(result)
    == if usual is some(typical) {
      cycles.filter(each => conditions.admit(each)).filter(each => is_close(each, typical))
    } else {
      []
    }

  claim every i, row in result {
    row.cycle == cycles[i]
      and row.arrivals == arrivals.filter(each => cycles[i].start <= each.at < cycles[i].end)
  }

  claim every row in result {
    every at: Time {
      is_here = row.cycle.start <= at < row.cycle.end
      count_at(row.arrivals, at) == (if is_here { count_at(arrivals, at) } else { 0 })
        and count_sound_at(row.arrivals, at)
          == if is_here { count_sound_at(arrivals, at) } else { 0 }
    }
  }

  cycles.map(each => Row {
    cycle: each,
    status: conditions.status(each, usual),
    arrivals: arrivals_in(each, arrivals),
  })
}

// This searches, since a flashing lamp and a chattering detector make thousands of each.
fn arrivals_in(subject: Cycle, arrivals: [Arrival]) -> [Arrival] {
  proved require is_in_order(arrivals)

  claim result == arrivals.filter(each => subject.start <= each.at < subject.end)

  first = arrivals.partition_point(each => each.at < subject.start)
  end = arrivals.partition_point(each => each.at < subject.end)
  arrivals[first..end]
}

// Returns the first of the approach's listed detectors that wasn't heard.
fn first_out(excerpt: Excerpt, heard: [Text]) -> Text? {
  claim every cycles: [Cycle] {
    if every name: Text { heard.has(name) == excerpt.scope().hears(name, cycles) } {
      result == excerpt.scope().first_out(cycles)
    }
  }

  excerpt.layout.listed_detectors(excerpt.approach).first_where(name => not heard.has(name))
}

pub fn Survey.samples(self) -> List<Sample> {
  claim every subject: Scope {
    if @is_of(subject) { subject.yields(result) }
  }

  claim every subject: Scope {
    if @is_of(subject) {
      @detector_out == subject.first_out(result.map(sample => sample.cycle))
        and @selection.length_varies == subject.length_varies(result.map(sample => sample.cycle))
    }
  }

  counted = @rows.filter(row => row.status is :counted)
  samples = counted.map(row => Sample { cycle: row.cycle, times: sound_times(row.arrivals) })
  prove samples.map(sample => sample.cycle) == counted_cycles(@rows)
  prove every subject: Scope {
    if @is_of(subject) { subject.yields(samples) }
  } by {
    prove every i, sample in samples { subject.admits(sample.cycle) and @rows.has(counted[i]) }
    prove every i, sample in samples {
      every at: Time {
        if sample.cycle.start <= at < sample.cycle.end { subject.includes(at) }
      }
    }
  }

  samples
}

fn sound_times(arrivals: [Arrival]) -> List<Time> {
  claim every at: Time {
    result.count(each => each == at) == count_sound_at(arrivals, at)
  }

  arrivals.filter(arrival => arrival.trust is :sound).map(arrival => arrival.at)
}

// Each row has every vehicle that came in its cycle, once, and knows the color that it met.
spec fn Survey.has_arrivals_of(self, subject: Scope) -> Bool {
  every row in @rows {
    row.cycle.agrees_with(subject.lamp().reports.items()) and every at: Time {
      is_here = row.cycle.start <= at < row.cycle.end and subject.includes(at)
      count_at(row.arrivals, at) == (if is_here { subject.vehicles_at(at) } else { 0 })
        and count_sound_at(row.arrivals, at)
          == if is_here { subject.sound_vehicles_at(at) } else { 0 }
    }
  }
}

// Each instant of the period since the lamp's first report is in exactly one row.
spec fn Survey.covers(self, subject: Scope) -> Bool {
  every at: Time {
    if subject.includes(at)
        and subject.lamp().reports.items().first() is some(first)
        and first.0 <= at {
      @rows.count(row => row.cycle.start <= at < row.cycle.end) == 1
    }
  }
}

spec fn counted_cycles(rows: [Row]) -> [Cycle] {
  rows.filter(row => row.status is :counted).map(row => row.cycle)
}

pub spec fn Survey.is_of(self, subject: Scope) -> Bool {
  opaque

  @covers(subject)
    and @has_arrivals_of(subject)
    and @selection.counted == counted_cycles(@rows)
    and subject.counts_just(@selection.counted)
    and @detector_out == subject.first_out(@selection.counted)
    and @selection.length_varies == subject.length_varies(@selection.counted)
    and every name: Text { @heard.has(name) == subject.hears(name, @selection.counted) }
}

// Every candidate ends within the part of the period that's known, so none lies outside its cycles.
proof fn finds_candidates(cycles: [Cycle], subject: Scope, known: Period) {
  require subject.junction().latest is some(now)
    and known.from == subject.period.from
    and known.to == min(subject.period.to, now)
  require cycles.filter(each => known.from < each.end <= known.to)
    == subject.lamp().finished().filter(each => known.from < each.end <= known.to)

  claim cycles.filter(each => subject.admits(each)) == subject.candidates()

  filter_twice(cycles, each => known.from < each.end <= known.to, each => subject.admits(each))
  filter_twice(
    subject.lamp().finished(),
    each => known.from < each.end <= known.to,
    each => subject.admits(each),
  )
}

proof fn filter_twice(cycles: [Cycle], wide: fn(Cycle) -> Bool, narrow: fn(Cycle) -> Bool) {
  require every each in cycles {
    if narrow(each) { wide(each) }
  }

  claim cycles.filter(wide).filter(narrow) == cycles.filter(narrow)
}
