// What the screen shows, and what each key does.
import extra/term_ui as ui
import extra/tui { Style }
import ./app { App }
import ./estimate
import ./excerpt { Excerpt }
import ./fit
import ./help
import ./junction_table { JunctionTable, Row }
import ./plan_page
import ./plot
import ./readout { Readouts }
import ./report { Report }
import ./street { Approach, Direction }
import ./words

const bold = Style { bold: true }
const muted = Style { dim: true }
const warning = Style { color: :yellow }

// The warnings leave room for the heading, the table, the chosen junction, the total and the keys.
const reserved_rows = 10

// This runs again after every key or timer, so the state changes only inside a handler.
pub fn show(edit state: App) {
  ui.with_size((columns, rows) => screen(edit state, columns, rows))
}

fn screen(edit state: App, columns: Size, rows: Size) {
  heading(state)
  if state.report is some(current) and state.plan is some(proposed) {
    state.select(plan_page.show(state, current, proposed))
  } else if state.report is some(current) {
    table_rows =
      List.filled_by(state.street.junctions.size, junction => row_for(state, current, junction))
    junctions = JunctionTable.new(:advice, table_rows, state, current, columns)
    chosen = junctions.show(state, 5)
    for line in junctions.chosen_lines { ui.label(line) }
    ui.row(height: :fill, gap: 2, () => {
      for direction in Direction.all {
        ui.column(width: :fill, () => approach_pane(state, current, direction))
      }
    })

    estimate.summary(current.assessments[state.selected], state.tried_shift())
    state.select(chosen)
  } else {
    ui.label("Waiting for the log's first lines.")
    if state.shows_plan { ui.label("no plan", bold) }
    ui.spacer()
  }

  notices(state, columns, rows)
  handle_keys(edit state)
  if state.shows_help and help.show() { state.shows_help = false }
}

fn handle_keys(edit state: App) {
  if state.shows_plan {
    if ui.is_pressed(:escape) { state.toggle_plan() }
    if state.plan is not none and ui.is_pressed(:char('h')) { state.toggle_hold() }
  } else {
    if ui.is_pressed(:left) { state.slide(-1) }
    if ui.is_pressed(:right) { state.slide(1) }
    if ui.is_pressed(:char('s')) { state.try_suggestion() }
  }

  if ui.is_pressed(:char('a')) { state.apply_shifts() }
  if ui.is_pressed(:char('p')) { state.toggle_plan() }
  if ui.is_pressed(:char('[')) { state.move_period(-5) }
  if ui.is_pressed(:char(']')) { state.move_period(5) }
  if ui.is_pressed(:char('{')) { state.move_period(-60) }
  if ui.is_pressed(:char('}')) { state.move_period(60) }
  if ui.is_pressed(:char(' ')) { state.toggle_pause() }
  if ui.is_pressed(:char('b')) { state.jump_to_busiest() }
  if ui.is_pressed(:char('w')) { state.choose_next_length() }
  if ui.is_pressed(:char('?')) { state.shows_help = true }
  if ui.is_pressed(:char('q')) { ui.quit() }

  applying = if state.source is :demo(_) { "  a apply" } else { "" }
  page_keys = if state.shows_plan {
    "h hold or free{applying}  p back"
  } else {
    "←→ shift  s suggested{applying}  p plan"
  }

  ui.label("↑↓ junction  {page_keys}  [ ] time  ? help  q quit", muted)
}

fn heading(state: App) {
  ui.row(gap: 2, () => {
    ui.label(state.street.name, style: bold, width: :fill)
    if state.report is some(current) {
      minutes = (current.period.to - current.period.from) / 60_000
      ui.label("{minutes} min to {words.date_and_time(current.period.to, state.kept().zone)}")
    }

    mode = if state.is_loading {
      "loading"
    } else if state.report is some(current) and current.is_stale {
      "stale"
    } else if state.paused_at is none {
      "live"
    } else {
      "paused"
    }

    ui.label(mode, style: bold)
  })
}

fn row_for(state: App, current: Report, junction: Size) -> Row {
  assessment = current.assessments[junction]
  effects = assessment.trial(0).effects
  Row {
    figures: [
      cycle_length(current, junction),
      words.share_on_green(effects[0]),
      words.share_on_green(effects[1]),
    ],
    text: words.for_advice(assessment, state.street, state.kept().zone),
    is_move: assessment.advice is :shift(_),
  }
}

fn cycle_length(current: Report, junction: Size) -> Text {
  usual = Direction.all.filter_map(
    direction => current.survey(Approach { junction, direction }).selection.usual
  )
  if usual.first() is some(cycle) { words.seconds(cycle.length()) } else { "-" }
}

fn approach_pane(state: App, current: Report, direction: Direction) {
  found = current.survey(Approach { junction: state.selected, direction })
  ui.row(gap: 2, () => {
    ui.label(state.street.direction_name(direction), style: bold)
    ui.label(
      "{found.selection.counted.size} of {found.rows.size} cycles count",
      style: muted,
      align: :right,
      width: :fill,
    )
  })

  ui.canvas((edit frame) => plot.draw(edit frame, found, state.tried_shift(), state.kept().zone))
  estimate.for_direction(
    current.assessments[state.selected],
    state.tried_shift(),
    direction,
    state.street,
  )
}

// Returns what's been left out of an approach, other than cycles.
fn omissions(state: App, current: Report, approach: Approach) -> List<Text> {
  found = current.survey(approach)

  // During a pause, a detector that had no reading counted may have stuck since.
  newer = Readouts.new(Excerpt {
    kept: state.kept(),
    layout: state.street,
    approach,
    period: current.period,
  })
    .faults()
    .filter(fault => found.faults.all(known => known.0 != fault.0))

  var said = (found.faults + newer).map(((name, fault)) => "detector {name} {fault.description}")
  if found.unplaced > 0 {
    said.push("{found.unplaced.with_noun("vehicle", "vehicles")} before the first lamp change")
  }

  said
}

fn notices(state: App, columns: Size, rows: Size) {
  others = one_line_warnings(state, columns)
  if state.report is some(current) {
    legs = current.assessments[state.selected].legs
    ui.column(height: :at_most(max(rows - reserved_rows - others.size, legs.size)), () => {
      for leg in legs {
        said = omissions(state, current, leg.approach)
        if said.is_empty() { continue }

        title = "{words.for_approach(leg.approach, state.street)} leaves out:"
        for line in fit.all_on_lines(title, said, columns) { ui.label(line, warning) }
      }
    })
  }

  for line in others { ui.label(line, warning) }
}

fn one_line_warnings(state: App, columns: Size) -> List<Text> {
  var said = List<Text>()
  retimed = state.retimed_junctions().map(junction => state.street.junctions[junction].name[..])
  if not retimed.is_empty() {
    title = "retimed since this period: "
    said.push(title + fit.some_on_one_line(retimed, columns - title.size))
  }

  if state.is_reworked { said.push("worked out again since the pause") }
  if state.read_error is some(message) { said.push("Can't read the log: {message}") }
  if state.source is :log(log) and log.last_skip is some(last) {
    lines = log.skipped.with_noun("line", "lines")
    said.push("{lines} skipped. Line {last.line_number}: {last.problem.description}")
  }

  said
}
