// The page that shows the plan for the whole street.
import extra/term_ui as ui
import extra/tui { Style }
import ./app { App }
import ./fit { Widths }
import ./plan { Plan }
import ./report { Report }
import ./words

// It fits `100% → 100%`.
const share_width = 11

// The gaps between the columns, the space before the last, and the scrollbar.
const spacing = 5

// Returns the junction that's selected.
pub fn show(state: App, current: Report, proposed: Plan) -> Size {
  layout = state.street
  parts = List.filled_by(
    layout.junctions.size,
    junction => part_in_plan(state, current, proposed, junction),
  )
  steps = proposed.steps.map(step => parts[step.junction])
  reason = words.for_reason(current.assessments[state.selected], layout, state.kept().zone)
  var chosen = state.selected
  ui.with_size((columns, rows) => {
    widths = fit.widths(layout, columns - spacing, share_width, parts, steps)
    name = layout.junctions[state.selected].name
    in_full = fit.chosen(name, reason, parts[state.selected], widths, columns)
    chosen = junction_table(state, proposed, parts, widths, max(rows - 1 - in_full.size, 0))
    ui.label(words.for_plan(proposed), Style { bold: true })
    for line in in_full { ui.label(line) }
  })

  chosen
}

fn junction_table(state: App, proposed: Plan, parts: [Text], widths: Widths, height: Size) -> Size {
  layout = state.street
  columns = [
    ui.TableColumn { title: "Junction", width: :fixed(widths.junction) },
    ui.TableColumn { title: layout.onward, width: :fixed(widths.onward), align: :right },
    ui.TableColumn { title: layout.back, width: :fixed(widths.back), align: :right },
    ui.TableColumn { title: " Plan" },
  ]

  count = layout.junctions.size
  ui.table_list(
    "plan",
    columns,
    count,
    state.selected,
    height: :fixed(min(count + 1, height)),
    (junction, column) => match column {
      0 => ui.label(layout.junctions[junction].name)
      1 => ui.label(words.shares(proposed.onward[junction]), align: :right)
      2 => ui.label(words.shares(proposed.back[junction]), align: :right)
      else => ui.label(" {parts[junction]}", Style { bold: proposed.shifts[junction] != 0 })
    },
  )
}

fn part_in_plan(state: App, current: Report, proposed: Plan, junction: Size) -> Text {
  if state.held[junction] {
    "held"
  } else if not proposed.may_move[junction] {
    words.for_advice(current.assessments[junction], state.street, state.kept().zone)
  } else {
    words.for_step(proposed, junction)
  }
}
