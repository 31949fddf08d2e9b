// The page that explains the plot, the plan and the keys.
import extra/term_ui as ui
import extra/tui { Style }
import ./counting { Status }
import ./plot

table meaning(status: Status) -> Str {
  :counted        => "counts toward advice"
  :priority       => "interrupted by emergency priority"
  :after_priority => "fed by such a cycle at the junction before"
  :unfinished     => "not finished, or cut off by the period"
  :old_timing     => "from before a change of timing"
  :irregular      => "of an odd length, or with no red or no green"
}

const keys: [(Str, Str)] = [
  ("↑ ↓", "choose a junction"),
  ("← →", "try its timing a second earlier or later"),
  ("s", "go back to the suggested shift"),
  ("p", "open the plan, or go back, as Esc does"),
  ("h", "in the plan, hold this junction as it is, or free it"),
  ("a", "in the demo, rerun the morning with this shift or plan"),
  ("[ ] \{ }", "move back or forward by five minutes, or an hour"),
  ("space", "pause, or go live"),
  ("b", "pause on the log's busiest period"),
  ("w", "look at 15, 30 or 60 minutes"),
]

// Returns true when the user closes it.
pub fn show() -> Bool {
  var is_closed = false
  ui.dialog("help", "Help (Esc closes)", width: :fixed(72), () => {
    ui.text(
      "Each row is a cycle and each dot is a vehicle. ░ is red, a blank is green, and ▒ or an "
        + "underline is amber. × is a reading from a stuck detector. "
        + "Gains are in vehicles an hour that meet green, if only this junction is shifted. "
        + "The plan chooses shifts together. Make its steps in order: the total so far may be a loss."
    )
    ui.label("A marked cycle is left out of advice:", Style { bold: true })
    for status in Status.all {
      if status is not :counted { line(plot.mark(status), meaning(status)) }
    }

    ui.separator()
    for (key, action) in keys { line(key, action) }
    is_closed = ui.is_pressed(:escape) or ui.is_pressed(:char('?'))
    if ui.is_pressed(:char('q')) { ui.quit() }
  })

  is_closed
}

fn line(term: Str, explanation: Str) {
  ui.row(() => {
    ui.label(term, width: :fixed(10))
    ui.label(explanation)
  })
}
