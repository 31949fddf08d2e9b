// Turns the bytes of a log, in whatever pieces they come, into a record.
import ./entry { Entry, Problem }
import ./record { Record }
import ./street { Street }

// One mistyped year would move the screen into the future, and make every later line from its
// source look out of order. So a line that leaps further than this waits for the next to agree.
const max_leap_ms = 600_000

pub data Skip { line_number: Size, problem: Problem }

pub type Feed {
  pub readonly kept: Record,
  pub readonly skipped: Size = 0,
  pub readonly last_skip: Skip? = none,
  unfinished_line: List<u8> = [],
  line_count: Size = 0,
  leap: (Size, Entry)? = none,
}

pub fn Feed.new(layout: Street) -> Feed { Feed { kept: Record.new(layout) } }

// A line isn't read until its line break has come, since the writer may be partway through it.
pub fn Feed.push(edit self, bytes: [u8], layout: Street) {
  var rest = bytes
  while rest.cut('\n') is (piece, some(after)) {
    @unfinished_line.extend(piece)
    @read_line(replace(edit @unfinished_line, []), layout)
    rest = after
  }

  @unfinished_line.extend(rest)
}

// Counts the lines that have been kept or reported, or that wait for the next.
spec fn Feed.accounted(self) -> Int {
  @kept.junctions.sum(junction => junction.entries.items().size) + @skipped + Int(@leap is not none)
}

spec fn Feed.holds(self, new: Entry) -> Bool {
  @kept.junctions.get(new.junction) is some(junction) and junction.entries.items().has(new)
}

spec fn Feed.has_passed(self, new: Entry) -> Bool {
  @kept.junctions.get(new.junction) is some(junction) and junction.has_passed(new)
}

fn Feed.read_line(edit self, line: [u8], layout: Street) {
  // Only a blank line or a comment is passed over in silence.
  claim @accounted()
    == (old self).accounted() + if entry.parse(line, layout) returns none { 0 } else { 1 }

  // An entry is kept, or waits for the next, unless its own lamp or detector has passed its time.
  claim if entry.parse(line, layout) returns some(new) {
    @holds(new)
      or @leap == (@line_count, new)
      or @has_passed(new)
        and @last_skip == Skip { line_number: @line_count, problem: :out_of_order }
  }

  @line_count += 1
  parsed = entry.parse(line, layout) catch problem { return @skip(@line_count, problem) }
  new = parsed else return
  if @leap.take() is some((line_number, leap)) {
    if new.at >= leap.at - max_leap_ms {
      @keep(line_number, leap)
    } else {
      @skip(line_number, :ahead)
    }
  }

  if @kept.span is some((_, latest)) and new.at <= latest + max_leap_ms {
    @keep(@line_count, new)
  } else {
    @leap = (@line_count, new)
  }
}

fn Feed.keep(edit self, line_number: Size, new: Entry) {
  claim @accounted() == (old self).accounted() + 1
  claim @holds(new)
    or @has_passed(new) and @last_skip == Skip { line_number, problem: :out_of_order }

  @kept.add(new) catch problem { @skip(line_number, problem) }
}

fn Feed.skip(edit self, line_number: Size, problem: Problem) {
  @skipped += 1
  @last_skip = Skip { line_number, problem }
}
