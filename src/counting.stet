// Decides which of an approach's cycles count toward advice.
import ./cycle { Cycle, Lamp, Time, is_median }
import ./detector
import ./excerpt { Excerpt, Period }
import ./record { JunctionRecord }
import ./scope { Scope, is_close }

// A cycle is irregular if its length is further than this from the usual one.
const tolerance_percent = 10

// The length varies if this many of the newest cycles that could count are irregular.
const newest_cycles = 6
const too_many_irregular = 3

// Whether a cycle counts, or why it doesn't.
pub type Status = counted | priority | after_priority | unfinished | old_timing | irregular

// The cycles that count, and those that they were picked from.
pub data Selection {
  // The cycles that could count but for their length. No other has a say in the usual one.
  candidates: List<Cycle> = [],
  // A cycle of the usual length, if any cycle could count.
  usual: Cycle? = none,
  counted: List<Cycle> = [],
  // The cycles that count don't stand for the timing that the lamp is running at the period's end.
  length_varies: Bool = false,
}

// What a cycle is judged by.
pub type Conditions {
  period: Period,
  // This has to be far enough past a cycle's end for its readings to have been checked for chatter.
  clock: Time?,
  junction: read JunctionRecord,
  upstream: Upstream?,
  timing_since: Time?,
}

// The junction that the traffic comes from, the lamp that releases it, and the drive from there.
data Upstream { junction: read JunctionRecord, lamp: read Lamp, travel_ms: Size }

pub fn Conditions.new(excerpt: Excerpt) -> Conditions {
  claim every each: Cycle { result.admit(each) == excerpt.scope().admits(each) }

  junction = excerpt.junction()
  Conditions {
    period: excerpt.period,
    clock: junction.clock(),
    junction,
    upstream: upstream(excerpt),
    timing_since: timing_since(excerpt),
  }
}

pub spec fn Conditions.admit(self, subject: Cycle) -> Bool {
  @period.from <= subject.start < subject.green_at < subject.amber_at
    and subject.end <= @period.to
    and (@clock is some(now) and now >= subject.end + 5_000)
    and not @junction.had_priority(subject.start, subject.end)
    and not (@upstream is some(source)
      and source.junction.had_interruption(
        source.lamp,
        subject.start - source.travel_ms,
        subject.end,
      ))
    and not (@timing_since is some(since) and subject.start < since)
}

// The same conditions for cycles that have settled already, even if priority has since set the
// junction's clock back.
pub fn Conditions.ignoring_clock(self) -> Conditions {
  Conditions { ..self, clock: @period.to + detector.chatter_ms }
}

pub fn Conditions.select(self, cycles: [Cycle]) -> Selection {
  claim result.candidates == cycles.filter(each => @admit(each))
  claim if result.usual is some(typical) {
    result.candidates.has(typical)
      and is_median(typical.end - typical.start, result.candidates)
      and result.counted == result.candidates.filter(each => is_close(each, typical))
  } else {
    result.candidates.is_empty() and result.counted.is_empty()
  }

  claim every subject: Scope {
    if subject.candidates() == result.candidates {
      result.length_varies == subject.length_varies(result.counted)
    }
  }

  candidates = cycles.filter(each => @obstacle(each) is none)
  usual = cycle.median(candidates)
  counted = candidates.filter(each => is_usual(each, usual))
  Selection { length_varies: length_varies(candidates, counted), candidates, usual, counted }
}

pub fn Conditions.status(self, subject: Cycle, usual: Cycle?) -> Status {
  claim (result is :counted)
    == (@admit(subject) and usual is some(typical) and is_close(subject, typical))

  @obstacle(subject) else (if is_usual(subject, usual) { :counted } else { :irregular })
}

// Returns what keeps a cycle from counting, apart from its length.
fn Conditions.obstacle(self, subject: Cycle) -> Status? {
  claim (result == :priority) == @junction.had_priority(subject.start, subject.end)
  claim (result is none) == @admit(subject)
  claim result != :counted

  if @junction.finds_priority(subject.start, subject.end) {
    :priority
  } else if @upstream is some(source) and source.disturbs(subject) {
    :after_priority
  } else if not @is_settled(subject) {
    :unfinished
  } else if @timing_since is some(since) and subject.start < since {
    :old_timing
  } else if not (subject.start < subject.green_at < subject.amber_at) {
    :irregular
  } else {
    none
  }
}

fn Conditions.is_settled(self, subject: Cycle) -> Bool {
  @period.from <= subject.start
    and subject.end <= @period.to
    and @clock is some(now)
    and subject.end <= now - detector.chatter_ms
}

fn length_varies(candidates: [Cycle], counted: [Cycle]) -> Bool {
  claim every subject: Scope {
    if subject.candidates() == candidates { result == subject.length_varies(counted) }
  }

  // Unless it says so, the lamp ran a cycle that counts no more than three cycles ago.
  claim if not result and candidates.size >= 3 {
    any each in candidates[candidates.size - 3..] { counted.has(each) }
  }

  candidates.last_items(newest_cycles).count(each => not counted.has(each)) >= too_many_irregular
}

// This leaves out a controller's recovery from priority, and a cycle that spans a gap in the log.
fn is_usual(subject: Cycle, usual: Cycle?) -> Bool {
  usual is some(typical)
    and (subject.length() - typical.length()).abs() * 100 <= typical.length() * tolerance_percent
}

fn upstream(excerpt: Excerpt) -> Upstream? {
  Excerpt { kept, layout, approach, .. } = excerpt
  source = try layout.before(approach)
  Upstream {
    junction: kept.junctions[source.junction],
    lamp: kept.approach(source).lamp,
    travel_ms: layout.travel_ms(source.junction, approach.junction),
  }
}

// Returns whether traffic from a cycle that priority interrupted there may arrive in this one.
fn Upstream.disturbs(self, subject: Cycle) -> Bool {
  @junction.finds_interruption(@lamp, subject.start - @travel_ms, subject.end)
}

// Returns when the timing last changed, here or for the traffic that comes from the junction
// before.
fn timing_since(excerpt: Excerpt) -> Time? {
  claim every start: Time {
    (result is some(since) and start < since) == excerpt.scope().is_retimed_after(start)
  }

  Excerpt { kept, layout, approach, period } = excerpt
  var changes = excerpt.junction().timing_changes.filter(at => at <= period.to)
  if layout.before(approach) is some(source) {
    travel_ms = layout.travel_ms(source.junction, approach.junction)
    theirs = kept.junctions[source.junction].timing_changes.filter(at => at <= period.to)
    if theirs.max() is some(at) { changes.push(at + travel_ms) }
  }

  changes.max()
}
