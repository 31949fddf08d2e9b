import random
import ./drawn { draw_morning, pick }
import ./model
import ./samples { delayed, high_street, line_of, log_of }

const good = """
  1970-01-01T00:00:00Z,Mill,red,East
  1970-01-01T00:00:10Z,Mill,on,East,1
  1970-01-01T00:00:11Z,Mill,off,East,1

  """

const green = "1970-01-01T00:00:30Z,Mill,green,East\n"
const far_ahead = "2970-01-01T00:00:20Z,Mill,green,East\n"

fn feed_of(pieces: [[u8]]) -> Feed {
  var reader = Feed.new(high_street())
  for piece in pieces { reader.push(piece, high_street()) }
  reader
}

test "it doesn't matter where the bytes are cut" {
  at = each(0..good.size)
  expect feed_of([good[..at], good[at..]]) == feed_of([good])
}

test "a line waits for its line break" {
  expect feed_of([good, green.trim()]).kept.span == (0, 11_000)
  expect feed_of([good, green]).kept.span == (0, 30_000)
}

test "a line that can't be used is counted, and the rest are still read" {
  reader = feed_of([good, "nonsense\n", "1970-01-01T00:00:05Z,Mill,on,East,1\n", green])
  expect reader.skipped == 2
  expect reader.last_skip == Skip { line_number: 5, problem: :out_of_order }
  expect reader.kept == feed_of([good, green]).kept
}

test "one line from the far future is skipped, even if it's the first" {
  expect feed_of([good, far_ahead, green]).last_skip == Skip { line_number: 4, problem: :ahead }
  expect feed_of([good, far_ahead, green]).kept == feed_of([good, green]).kept
  expect feed_of([far_ahead, good]).kept == feed_of([good]).kept
}

test "no run of lines from under a minute of a later date leaves a trace in the record" (
  seed: u64,
) {
  set_time_limit(120s)
  var rng = random.new(seed)
  morning = draw_morning(edit rng)
  layout = morning.layout
  lines = morning.lines()
  start = pick(edit rng, morning.entries).at
  run = morning.entries.filter(line => start <= line.at < start + 60_000).sorted_by(line => line.at)
  hours = pick(edit rng, [1, 24, 365 * 24])
  wrong = delayed(run.first_items(pick(edit rng, [1, 2, 3, run.size])), hours * 3_600_000)

  var right = Feed.new(layout), misdated = Feed.new(layout)
  position = rng.between(1, lines.size - 1)
  right.push(lines.join(""), layout)
  misdated.push(
    lines[..position].join("") + log_of(wrong, layout) + lines[position..].join(""),
    layout,
  )
  expect misdated.kept == right.kept and misdated.skipped == right.skipped + wrong.size
}

test "a log may resume after a long gap" {
  resumed = good + good.replace("T00", "T05")
  expect feed_of([resumed, "1970-01-01T05:00:59.999Z,Mill,green,East\n"]).kept.span == (0, 11_000)

  reader = feed_of([resumed, "1970-01-01T05:01:00Z,Mill,green,East\n"])
  expect reader.skipped == 0 and reader.kept.span == (0, 18_060_000)
}

// Changes of timing are never out of order, so only a leap can keep one out.
fn timing_log(times: [Int]) -> Text {
  times.map(at => line_of(Entry { at, junction: 0, event: :timing_change }, high_street())).join("")
}

// Returns the seconds that are kept, and how many are skipped.
fn fate_of(seconds: [Int]) -> (List<Int>, Int) {
  reader = feed_of([timing_log(seconds.map(second => second * 1000))])
  (reader.kept.junctions[0].timing_changes.map(at => at / 1000), reader.skipped)
}

test "the lines that wait are taken in the log's order, and the one that frees them may wait too" {
  expect fate_of([0, 0, 5000, 5030, 4400, 5060]) == ([0, 0, 5000, 5030, 4400, 5060], 0)
  expect fate_of([0, 0, 5000, 5030, 9000]) == ([0, 0, 5000, 5030], 0)
  expect fate_of([0, 0, 5000, 5030, 9000, 5040]) == ([0, 0, 5000, 5030, 5040], 1)
}

test "the lines that wait are all skipped at one that doesn't leap, or is far behind their first" {
  expect fate_of([0, 0, 601, 602, 600]) == ([0, 0, 600], 2)
  expect fate_of([0, 0, 5000, 5030, 4399, 4459]) == ([0, 0, 4399, 4459], 2)
}

test "the log's first line waits only for the next" {
  expect fate_of([9000]) == ([], 0)
  expect fate_of([9000, 9000, 0]) == ([9000, 9000, 0], 0)
  expect fate_of([9000, 0, 1]) == ([0, 1], 1)
}

table Step    | ms: Int {
  same        | 0
  instant     | 1
  half_minute | 30_000
  minute      | 60_000
  ten_minutes | 600_000
  hour        | 3_600_000
}

test "leaps are decided as in the plain model, however time jumps about" (
  jumps: List<(Step, Step, Bool)>,
) {
  var times = List<Int>()
  for (one, other, is_back) in jumps {
    times.push((times.last() else 0) + one.ms + if is_back { -other.ms } else { other.ms })
  }

  reader = feed_of([timing_log(times)])
  log = model.read_log(timing_log(times), high_street())
  expect reader.kept.junctions[0].timing_changes.map(at => Int(at))
    == log.lines.map(line => line.at)
  expect reader.skipped == log.skipped
}

test "a line from the distant past is kept, and doesn't move the present" {
  reader = feed_of([good, "0000-01-01T00:00:00Z,Mill,on,East,\x00\n", green])
  expect reader.skipped == 0 and reader.kept.span == (-62_167_219_200_000, 30_000)
}

fn is_entry(line: [u8]) -> Bool {
  (entry.parse(line, high_street()) catch _ { none }) is not none
}

test "no bytes keep the lines after them from being read" (noise: List<u8>) {
  reader = feed_of([good, noise, "\n", green])
  if not noise.split('\n').any(line => is_entry(line)) {
    expect reader.kept == feed_of([good, green]).kept
    return
  }

  // The noise holds real entries, which may have changed the same lamp at a later time.
  lamp = reader.kept.junctions[0].approaches[0].lamp
  expect lamp.cycles_between(30_000, 30_000).last()?.color_at(30_000) == :green
    or reader.last_skip == Skip { line_number: reader.line_count, problem: :out_of_order }
}
