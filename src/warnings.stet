// The warnings that both pages have, above the line of keys.
import extra/term_ui as ui
import extra/tui { Style }
import ./app { App }
import ./fit
import ./report { Report }
import ./street { Approach }
import ./words

const warning = Style { color: :yellow }

// The warnings leave room for the heading, the table, the chosen junction, the total and the keys.
const reserved_rows = 10

pub fn show(state: App, columns: Size, rows: Size) {
  others = one_line_warnings(state, columns)
  if state.report is some(current) {
    legs = current.assessments[state.selected].legs
    ui.column(height: :at_most(max(rows - reserved_rows - others.size, legs.size)), () => {
      for leg in legs {
        said = omissions(state, current, leg.approach)
        if said.is_empty() { continue }

        title = "{words.for_approach(leg.approach, state.street)} leaves out:"
        for line in fit.all_on_lines(title, said, columns) { ui.label(line, warning) }
      }
    })
  }

  for line in others { ui.label(line, warning) }
}

// Returns what's been left out of an approach, other than cycles.
fn omissions(state: App, current: Report, approach: Approach) -> List<Text> {
  found = current.survey(approach)
  newer = state.faults_since_report()
    .filter(each => each.approach == approach)
    .map(each => (each.name, each.fault))
  var said = (found.faults + newer).map(((name, fault)) => "detector {name} {fault.description}")
  if found.unplaced > 0 {
    said.push("{found.unplaced.with_noun("vehicle", "vehicles")} before the first lamp change")
  }

  said
}

fn one_line_warnings(state: App, columns: Size) -> List<Text> {
  var said = List<Text>()
  retimed = state.retimed_junctions().map(junction => state.street.junctions[junction].name[..])
  if not retimed.is_empty() {
    title = "retimed since this period: "
    said.push(title + fit.some_on_one_line(retimed, columns - title.size))
  }

  if state.is_reworked() { said.push("worked out again since the pause") }
  if state.progress is :failed(message) { said.push("Can't read the log: {message}") }
  if state.source is :log(log) and log.last_skip is some(last) {
    lines = log.skipped.with_noun("line", "lines")
    said.push("{lines} skipped. Line {last.line_number}: {last.problem.description}")
  }

  said
}
