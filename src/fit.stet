// Fits names into the terminal's width.
import extra/tui { Run, display_width }
import ./street { Street }

// When a table is short of room, its names get no more columns than these.
const tight_junction = 18
const tight_direction = 12

// The widths of a table's columns for the junction, each direction and the text that ends a row.
pub data Widths { junction: Size, onward: Size, back: Size, text: Int }

// Shares out `room` among those columns. No figure is cut for a name's sake, so `figures` are the
// texts that give one. Names grow into whatever all of the `texts` leave.
pub fn widths(
  layout: Street,
  room: Int,
  share_width: Size,
  texts: [Text],
  figures: [Text],
) -> Widths {
  whole = [
    widest(layout.junctions.map(each => "{each.name}") + ["Junction"]),
    max(display_width(layout.onward), share_width),
    max(display_width(layout.back), share_width),
  ]

  (onward, back) = (min(whole[1], tight_direction), min(whole[2], tight_direction))
  junction = (room - onward - back - widest(figures)).clamp(0, min(whole[0], tight_junction))
  var given = [junction, onward, back]
  for i in 0..given.size {
    spare = max(room - given.sum() - widest(texts), 0)
    given[i] = min(given[i] + spare, whole[i])
  }

  Widths { junction: given[0], onward: given[1], back: given[2], text: room - given.sum() }
}

fn widest(texts: [Text]) -> Size { texts.map(text => display_width(text)).max() else 0 }

// Returns lines that give the chosen junction's name and its reason for having no advice, unless
// its row, which ends in `text`, has both in full.
pub fn chosen(name: Str, reason: Text?, text: Str, row: Widths, columns: Size) -> List<Text> {
  has_reason = reason is none or reason == text and display_width(text) <= row.text
  if display_width(name) <= row.junction and has_reason { return [] }

  var items: List<Text> = [name]
  if reason is some(why) { items.push(why) }
  lines("chosen:", items, columns)
}

// Lists all of the items after a title. An item is split only if it's too long for a line.
pub fn lines(title: Str, items: [Text], columns: Size) -> List<Text> {
  var packed: List<Text> = [title]
  for i, item in items {
    piece = if i < items.size - 1 { " {item}," } else { " {item}" }
    edit last = packed[packed.size - 1]
    if display_width(last + piece) <= columns { last.add(piece) } else { packed.push(" {piece}") }
  }

  packed
    .flat_map(text => tui.wrap([Run { text }], columns))
    .map(runs => runs.map(run => run.text).join(""))
}

// Lists as many of the names as fit in these columns, and says how many more there are. The first
// is always there, even if it has to be cut.
pub fn list(names: [Str], columns: Int) -> Text {
  require not names.is_empty()

  whole = names.join(", ")
  if names.size == 1 or display_width(whole) <= columns { return whole }

  var listed = tui.truncate(names[0], max(columns - more(names.size - 1).size, 0)), count = 1
  while count < names.size - 1 {
    longer = "{listed}, {names[count]}"
    if display_width(longer + more(names.size - count - 1)) > columns { break }
    (listed, count) = (longer, count + 1)
  }

  listed + more(names.size - count)
}

fn more(count: Int) -> Text { " and {count} more" }
