import ./entry { Entry }
import ./samples { at_second, priority_at, steady_lamps, survey_of, vehicle }

fn plot_of(entries: [Entry], rows: Size) -> List<Text> {
  var frame = Frame.new((27, rows))
  draw(edit frame, survey_of(entries, 0), -6, 0)
  frame.text().lines().map(line => "{line.trim_end()}")
}

test "each arrival is a dot in its own cycle, and the total shows those that count" {
  cars = [1, 481, 510, 545, 569, 570, 571, 572].flat_map(second => vehicle(second, 0, :onward))
  priority = priority_at(0, 490, 495)
  expect plot_of(steady_lamps() + cars + priority, 6) == [
    "now    ░red 30 s░         ▒",
    "00:08P ⠂░░░░░░░░░⠂        ▒",
    "00:09  ░⠂░░░░░░░⠂⠲        ▒",
    "00:10~ ░░░░░░░░░",  // Its green has just begun, and takes the last of its ten cells.
    "all    ▃▃░░░░░░░▃█        ▒",
    "-6 s   red 30 s         ▒░░",
  ]
}

test "the total keeps arrivals on amber if the median cycle's amber line was lost" {
  lamps = steady_lamps().filter(line => line.at != 297_000)
  expect plot_of(lamps + vehicle(58, 0, :onward), 6).has("all    ░░░░░░░░░░         █")
}

test "a stuck detector's readings aren't drawn as vehicles" {
  stuck = [at_second(400, 0, :detector(:onward, "1", true))]
  lines = plot_of(steady_lamps() + stuck, 8)
  expect lines.has("00:06  ░░░░░░░░░░   ×     ▒") and lines.has("all    ░░░░░░░░░░         ▒")
}

test "an approach with no lamp changes says so" {
  expect plot_of([], 8)[0].starts_with("No lamp changes")
}

type Second = Int where 0 <= it < 600
type Fate = kept | kept_late | lost

test "the total shows a vehicle just if it counts, whichever lamp lines were lost" (
  second: Second,
  fates: [Fate; 10],
  color: Color,
) {
  var entries = vehicle(second, 0, :onward)
  for line in steady_lamps() {
    is_chosen = line.event == :lamp(:onward, color) and line.at < 600_000
    match if is_chosen { fates[line.at / 60_000] } else { Fate.kept } {
      :kept => entries.push(line)
      :kept_late => entries.push(Entry { ..line, at: line.at + 1000 })
      :lost => {}
    }
  }

  counts = survey_of(entries, 0).samples().any(sample => not sample.times.is_empty())
  expect plot_of(entries, 6).any(line => line.starts_with("all") and line.contains("█")) == counts
}

type Columns = Int where 11 <= it <= 100

test "without color, the three phases look different, and nothing on amber looks like another" (
  seconds: List<Second>,
  columns: Columns,
) {
  stuck = [at_second(58, 0, :detector(:onward, "bad", true))]
  cars = Set.of(seconds).keys().flat_map(second => vehicle(second, 0, :onward))
  var frame = Frame.new((columns, 14))
  draw(edit frame, survey_of(steady_lamps() + stuck + cars, 0), 0, 0)

  // Each cell of the eleven cycles, as NO_COLOR leaves it.
  var cells = List<(Color, (Char, Style))>()
  for run in frame.runs()[1..12].join([]) {
    color = Color.all.first_where(each => background(each) == run.style.background) else continue
    plain = Style { ..run.style, color: :usual, background: :usual }
    for character in run.text.chars { cells.push_unique((color, (character, plain))) }
  }

  for (color, look) in cells {
    is_dot = look.0 is '\u{2800}'..='⣿' | '×'
    if color is :amber or not is_dot { expect cells.count(other => other.1 == look) == 1 }
  }

  expect cells.any(cell => cell.0 is :amber)
}
