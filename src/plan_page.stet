// The page that shows the plan for the whole street.
import extra/term_ui as ui
import extra/tui { Style }
import ./app { App }
import ./plan { Plan }
import ./report { Report }
import ./words

// It fits `100% → 100%`.
const share_width = 11

// The gaps between the columns, the space before the last, and the scrollbar.
const spacing = 5

const longest_name = 18

// Returns the junction that's selected.
pub fn show(state: App, current: Report, proposed: Plan) -> Size {
  var chosen = state.selected
  ui.with_size((columns, rows) => {
    chosen = junction_table(state, current, proposed, columns, max(rows - 1, 0))
    ui.label(words.for_plan(proposed), Style { bold: true })
  })

  chosen
}

fn junction_table(state: App, current: Report, proposed: Plan, width: Size, height: Size) -> Size {
  layout = state.street

  // A long name gives way, so that no step is cut short.
  longest_step =
    proposed.steps.map(step => words.for_step(proposed, step.junction).size).max() else 0
  name_width = (width - 2 * share_width - spacing - longest_step).clamp(0, longest_name)
  columns = [
    ui.TableColumn { title: "Junction", width: :at_most(name_width) },
    ui.TableColumn { title: layout.onward, width: :fixed(share_width), align: :right },
    ui.TableColumn { title: layout.back, width: :fixed(share_width), align: :right },
    ui.TableColumn { title: " Plan" },
  ]

  count = layout.junctions.size
  ui.table_list(
    "plan",
    columns,
    count,
    state.selected,
    height: :fixed(min(count + 1, height)),
    (junction, column) => match column {
      0 => ui.label(layout.junctions[junction].name)
      1 => ui.label(words.shares(proposed.onward[junction]), align: :right)
      2 => ui.label(words.shares(proposed.back[junction]), align: :right)
      else => {
        style = Style { bold: proposed.shifts[junction] != 0 }
        ui.label(" {part_in_plan(state, current, proposed, junction)}", style)
      }
    },
  )
}

fn part_in_plan(state: App, current: Report, proposed: Plan, junction: Size) -> Text {
  if state.held[junction] {
    "held"
  } else if not proposed.may_move[junction] {
    words.for_advice(current.assessments[junction], state.street, state.kept().zone)
  } else {
    words.for_step(proposed, junction)
  }
}
