// A Session runs the view with no terminal.
import ./samples { high_street }

const up = "\x1b[A"
const down = "\x1b[B"

fn frame_after(keys: Str) -> tui.Frame {
  var state = App.new(high_street()), session = ui.Session.new((80, 24))
  session.send_keys(keys)
  session.render((edit provider) => with ui.View = edit provider { show(edit state) })
}

test "the arrows choose a junction, and stop at the ends of the street" {
  expect ui.highlighted_text(frame_after(up)).contains("Mill")
  expect ui.highlighted_text(frame_after(down)).contains("Church")
  expect ui.highlighted_text(frame_after(down.repeat(5))).contains("Park")
}
