// The table that both pages have, with a row for each junction.
import extra/term_ui as ui
import extra/tui { Style, display_width }
import ./app { App }
import ./fit
import ./report { Report }
import ./street { Street }
import ./words

// A share is as wide as `100%` beside the advice, and `100% → 100%` beside the plan.
pub table Kind | title: Str | share_width: Size | has_cycle: Bool {
  advice       | "Advice"   | 4                 | true
  plan         | "Plan"     | 11                | false
}

// It fits `100 s`.
const cycle_width = 5

// When the table is short of room, its names get no more columns than these.
const tight_junction = 18
const tight_direction = 12

// What follows a junction's name. The figures are its cycle's length, if the table has that, and
// each direction's share on green. The text is a suggestion or a step if `is_move`.
pub data Row { figures: List<Text>, text: Text, is_move: Bool }

// The widths of the columns for the junction, each direction and the text that ends a row.
data Widths { junction: Size, onward: Size, back: Size, text: Int }

pub type JunctionTable {
  kind: Kind,
  rows: List<Row>,
  widths: Widths,
  // The `chosen:` lines, for the page to show below the table. There are none if no more is needed.
  pub readonly chosen_lines: List<Text>,
}

// Lays the rows out for a terminal of so many columns.
pub fn JunctionTable.new(
  kind: Kind,
  take rows: List<Row>,
  state: App,
  current: Report,
  columns: Size,
) -> JunctionTable {
  widths = share_out(columns, kind, rows, state.street)
  name = state.street.junctions[state.selected].name
  reason = words.for_reason(current.assessments[state.selected], state.street, state.kept().zone)
  chosen_lines = chosen_in_full(name, reason, rows[state.selected].text, widths, columns)
  JunctionTable { kind, rows, widths, chosen_lines }
}

// It scrolls if it needs more than `most_lines`, with its titles. Returns the junction that's
// selected.
pub fn JunctionTable.show(self, state: App, most_lines: Size) -> Size {
  layout = state.street
  var columns = List<ui.TableColumn>()
  columns.push(ui.TableColumn { title: "Junction", width: :fixed(@widths.junction) })
  if @kind.has_cycle { columns.push(figure_column("Cycle", cycle_width)) }
  columns.push(figure_column(layout.onward, @widths.onward))
  columns.push(figure_column(layout.back, @widths.back))
  title = " {@kind.title}"
  columns.push(ui.TableColumn { title })

  height = min(@rows.size + 1, most_lines)
  ui.table_list(
    @kind.name,
    columns,
    @rows.size,
    state.selected,
    height: :fixed(height),
    (junction, column) => {
      row = @rows[junction]
      if column == 0 {
        ui.label(layout.junctions[junction].name)
      } else if row.figures.get(column - 1) is some(figure) {
        ui.label(figure, align: :right)
      } else {
        ui.label(" {row.text}", Style { bold: row.is_move })
      }
    },
  )
}

fn figure_column(title: Str, width: Size) -> ui.TableColumn {
  ui.TableColumn { title, width: :fixed(width), align: :right }
}

// No suggestion or step is cut for a name's sake. Names grow into whatever the rows' texts leave.
fn share_out(columns: Size, kind: Kind, rows: [Row], layout: Street) -> Widths {
  // Five columns go to three gaps, the space before the text and the scrollbar.
  room = columns - 5 - if kind.has_cycle { cycle_width + 1 } else { 0 }
  widest_text = widest(rows.map(row => row.text[..]))
  widest_move = widest(rows.filter_map(row => if row.is_move { row.text[..] } else { none }))
  whole = [
    max(widest(layout.junctions.map(each => each.name[..])), "Junction".size),
    max(display_width(layout.onward), kind.share_width),
    max(display_width(layout.back), kind.share_width),
  ]

  (onward, back) = (min(whole[1], tight_direction), min(whole[2], tight_direction))
  junction = (room - onward - back - widest_move).clamp(0, min(whole[0], tight_junction))
  var given = [junction, onward, back]
  for i in 0..given.size {
    spare = max(room - given.sum() - widest_text, 0)
    given[i] = min(given[i] + spare, whole[i])
  }

  Widths { junction: given[0], onward: given[1], back: given[2], text: room - given.sum() }
}

fn widest(texts: [Str]) -> Size { texts.map(text => display_width(text)).max() else 0 }

// Returns lines that give the chosen junction's name and its reason for having no advice, unless
// its row, which ends in `text`, has both in full.
fn chosen_in_full(name: Str, reason: Text?, text: Str, row: Widths, columns: Size) -> List<Text> {
  has_reason = reason is none or reason == text and display_width(text) <= row.text
  if display_width(name) <= row.junction and has_reason { return [] }

  var items: List<Text> = [name]
  if reason is some(why) { items.push(why) }
  fit.all_on_lines("chosen:", items, columns)
}
