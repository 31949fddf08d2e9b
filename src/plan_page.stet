// The page that shows the plan for the whole street.
import extra/term_ui as ui
import extra/tui { Style }
import ./app { App }
import ./junction_table { JunctionTable, Row }
import ./plan { Plan }
import ./report { Report }
import ./words

// Returns the junction that's selected.
pub fn show(state: App, current: Report, proposed: Plan) -> Size {
  var chosen = state.selected
  ui.with_size((columns, lines) => {
    rows = List.filled_by(state.street.junctions.size, junction => Row {
      figures: [words.shares(proposed.onward[junction]), words.shares(proposed.back[junction])],
      text: part_in_plan(state, current, proposed, junction),
      is_move: proposed.shifts[junction] != 0,
    })

    junctions = JunctionTable.new(:plan, rows, state, current, columns)
    chosen = junctions.show(state, max(lines - 1 - junctions.chosen_lines.size, 0))
    ui.label(words.for_plan(proposed), Style { bold: true })
    for line in junctions.chosen_lines { ui.label(line) }
  })

  chosen
}

fn part_in_plan(state: App, current: Report, proposed: Plan, junction: Size) -> Text {
  if state.held[junction] {
    "held"
  } else if not proposed.may_move[junction] {
    words.for_advice(current.assessments[junction], state.street, state.kept().zone)
  } else {
    words.for_step(proposed, junction)
  }
}
