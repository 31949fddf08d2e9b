// Turns the bytes of a log, in whatever pieces they come, into a record.
import ./cycle { Time }
import ./entry { Entry, Problem }
import ./record { Record }
import ./street { Street }

// One mistyped year would move the screen into the future, and make every later line from its
// source look out of order. So a line that leaps further than this waits, with those after it.
const max_leap_ms = 600_000

// A wrong date may be on several lines in a row, so a leap is believed only once it lasts this
// long.
const confirming_ms = 60_000

// What a new line says about the lines that wait.
type Verdict = believed | mistaken | undecided

pub data Skip { line_number: Size, problem: Problem }

pub type Feed {
  pub readonly kept: Record,
  pub readonly skipped: Size = 0,
  pub readonly last_skip: Skip? = none,
  unfinished_line: List<u8> = [],
  line_count: Size = 0,
  // A line that leaps and those that have followed it, each with its number.
  waiting: List<(Size, Entry)> = [],
}

pub fn Feed.new(layout: Street) -> Feed { Feed { kept: Record.new(layout) } }

// A line isn't read until its line break has come, since the writer may be partway through it.
pub fn Feed.push(edit self, bytes: [u8], layout: Street) {
  var rest = bytes
  while rest.cut('\n') is (piece, some(after)) {
    @unfinished_line.extend(piece)
    @read_line(replace(edit @unfinished_line, []), layout)
    rest = after
  }

  @unfinished_line.extend(rest)
}

// Counts the lines that have been kept or reported, or that still wait.
spec fn Feed.accounted(self) -> Int {
  @kept.junctions.sum(junction => junction.entries.items().size) + @skipped + @waiting.size
}

spec fn Feed.holds(self, new: Entry) -> Bool {
  @kept.junctions.get(new.junction) is some(junction) and junction.entries.items().has(new)
}

spec fn Feed.has_passed(self, new: Entry) -> Bool {
  @kept.junctions.get(new.junction) is some(junction) and junction.has_passed(new)
}

fn Feed.read_line(edit self, line: [u8], layout: Street) {
  // Only a blank line or a comment is passed over in silence.
  claim @accounted()
    == (old self).accounted() + if entry.parse(line, layout) returns none { 0 } else { 1 }

  // An entry is kept, or waits, unless its own lamp or detector has passed its time.
  claim if entry.parse(line, layout) returns some(new) {
    @holds(new)
      or @waiting.last() == (@line_count, new)
      or @has_passed(new)
        and @last_skip == Skip { line_number: @line_count, problem: :out_of_order }
  }

  @line_count += 1
  parsed = entry.parse(line, layout) catch problem { return @skip(@line_count, problem) }
  new = parsed else return
  if @waiting.first() is some((_, leap)) {
    match @judge_leap(leap.at, new.at) {
      :believed => @keep_waiting()
      :mistaken => @skip_waiting()
      :undecided => {}
    }
  }

  if @is_leap(new.at) { @waiting.push((@line_count, new)) } else { @keep(@line_count, new) }
}

// Until a line has been kept, there's nothing to compare one with, so it's treated as a leap.
fn Feed.is_leap(self, at: Time) -> Bool {
  (_, latest) = @kept.span else return true
  at > latest + max_leap_ms
}

// The log's first line waits only for the next.
fn Feed.judge_leap(self, leap_at: Time, new_at: Time) -> Verdict {
  if not @is_leap(new_at) or new_at < leap_at - max_leap_ms {
    :mistaken
  } else if new_at >= leap_at + confirming_ms or @kept.span is none {
    :believed
  } else {
    :undecided
  }
}

fn Feed.keep_waiting(edit self) {
  claim @accounted() == (old self).accounted()

  for (line_number, line) in replace(edit @waiting, []) { @keep(line_number, line) }
}

fn Feed.skip_waiting(edit self) {
  claim @accounted() == (old self).accounted()

  for (line_number, _) in replace(edit @waiting, []) { @skip(line_number, :ahead) }
}

fn Feed.keep(edit self, line_number: Size, new: Entry) {
  claim @accounted() == (old self).accounted() + 1
  claim @holds(new)
    or @has_passed(new) and @last_skip == Skip { line_number, problem: :out_of_order }

  @kept.add(new) catch problem { @skip(line_number, problem) }
}

fn Feed.skip(edit self, line_number: Size, problem: Problem) {
  @skipped += 1
  @last_skip = Skip { line_number, problem }
}
