// The page that shows each junction's advice, and the plots and estimates for the chosen one.
import extra/term_ui as ui
import extra/tui { Style }
import ./app { App }
import ./estimate
import ./junction_table { JunctionTable, Row }
import ./plot
import ./report { Report }
import ./street { Approach, Direction }
import ./words

// The titles and four junctions, which leaves room for the plots.
const table_lines = 5

// Returns the junction that's selected.
pub fn show(state: App, current: Report, columns: Size) -> Size {
  rows = List.filled_by(state.street.junctions.size, junction => row_for(state, current, junction))
  junctions = JunctionTable.new(:advice, rows, state, current, columns)
  chosen = junctions.show(state, table_lines)
  for line in junctions.chosen_lines { ui.label(line) }

  ui.row(height: :fill, gap: 2, () => {
    for direction in Direction.all {
      ui.column(width: :fill, () => approach_pane(state, current, direction))
    }
  })

  estimate.summary(current.assessments[state.selected], state.tried_shift())
  chosen
}

fn row_for(state: App, current: Report, junction: Size) -> Row {
  assessment = current.assessments[junction]
  effects = assessment.trial(0).effects
  Row {
    figures: [
      cycle_length(current, junction),
      words.share_on_green(effects[0]),
      words.share_on_green(effects[1]),
    ],
    text: words.for_advice(assessment, state.street, state.kept().zone),
    is_move: assessment.advice is :shift(_),
  }
}

fn cycle_length(current: Report, junction: Size) -> Text {
  usual = Direction.all.filter_map(
    direction => current.survey(Approach { junction, direction }).selection.usual
  )
  if usual.first() is some(cycle) { words.seconds(cycle.length()) } else { "-" }
}

fn approach_pane(state: App, current: Report, direction: Direction) {
  found = current.survey(Approach { junction: state.selected, direction })
  ui.row(gap: 2, () => {
    ui.label(state.street.direction_name(direction), style: Style { bold: true })
    ui.label(
      "{found.selection.counted.size} of {found.rows.size} cycles count",
      style: Style { dim: true },
      align: :right,
      width: :fill,
    )
  })

  ui.canvas((edit frame) => plot.draw(edit frame, found, state.tried_shift(), state.kept().zone))
  estimate.for_direction(
    current.assessments[state.selected],
    state.tried_shift(),
    direction,
    state.street,
  )
}
