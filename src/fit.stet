// Fits names into the terminal's width.
import extra/tui { display_width }

// Lists as many of the names as fit in these columns, and says how many more there are. The first
// is always there, even if it has to be cut.
pub fn list(names: [Str], columns: Int) -> Text {
  require not names.is_empty()

  whole = names.join(", ")
  if names.size == 1 or display_width(whole) <= columns { return whole }

  var listed = tui.truncate(names[0], max(columns - more(names.size - 1).size, 0)), count = 1
  while count < names.size - 1 {
    longer = "{listed}, {names[count]}"
    if display_width(longer + more(names.size - count - 1)) > columns { break }
    (listed, count) = (longer, count + 1)
  }

  listed + more(names.size - count)
}

fn more(count: Int) -> Text { " and {count} more" }
