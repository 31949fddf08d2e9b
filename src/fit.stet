// Fits a list into the terminal's width, either by running on to more lines or by leaving items
// out.
import extra/tui { Run, display_width }

// Lists all of the items after a title, on as many lines as that takes. An item is split only if
// it's too long for a line.
pub fn all_on_lines(title: Str, items: [Text], columns: Size) -> List<Text> {
  var packed: List<Text> = [title]
  for i, item in items {
    piece = if i < items.size - 1 { " {item}," } else { " {item}" }
    edit last = packed[packed.size - 1]
    if display_width(last + piece) <= columns { last.add(piece) } else { packed.push(" {piece}") }
  }

  packed
    .flat_map(text => tui.wrap([Run { text }], columns))
    .map(runs => runs.map(run => run.text).join(""))
}

// Lists as many of the names as fit in these columns, and says how many more there are. The first
// is always there, even if it has to be cut.
pub fn some_on_one_line(names: [Str], columns: Int) -> Text {
  require not names.is_empty()

  whole = names.join(", ")
  if names.size == 1 or display_width(whole) <= columns { return whole }

  var listed = tui.truncate(names[0], max(columns - more(names.size - 1).size, 0)), count = 1
  while count < names.size - 1 {
    longer = "{listed}, {names[count]}"
    if display_width(longer + more(names.size - count - 1)) > columns { break }
    (listed, count) = (longer, count + 1)
  }

  listed + more(names.size - count)
}

fn more(count: Int) -> Text { " and {count} more" }
