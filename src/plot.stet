// Draws one approach. Each cycle is a row, with the newest at the bottom, and each arrival is a dot
// on the color that it met. So a bunch that comes in every cycle shows as an upright band.
import time
import extra/tui { Frame, Style }
import ./advice { Shift }
import ./bands { Band }
import ./counting { Status }
import ./cycle { Color, Cycle }
import ./survey { Row, Survey }
import ./words

// A row begins with its time and its mark.
const margin = 7

// Each of these has as many dots as its position.
const dots: [Str; 9] = [" ", "⠂", "⠢", "⠲", "⠶", "⠷", "⠿", "⡿", "⣿"]
const bars: [Str; 9] = [" ", "▁", "▂", "▃", "▄", "▅", "▆", "▇", "█"]

table background(color: Color) -> tui.Color {
  :red   => :numbered(52)
  :green => :numbered(22)
  :amber => :numbered(136)
}

// Red and amber are hatched, so that the three can be told apart without color.
table hatching(color: Color) -> (Str, tui.Color) {
  :red   => ("░", :numbered(88))
  :green => (" ", :usual)
  :amber => ("▒", :numbered(178))
}

pub table mark(status: Status) -> Str {
  :counted        => " "
  :priority       => "P"
  :after_priority => "p"
  :unfinished     => "~"
  :old_timing     => "T"
  :irregular      => "?"
}

const bright: tui.Color = :numbered(231)
const faint: tui.Color = :numbered(245)

// The top row shows the usual timing, and the bottom row shows it after the shift.
pub fn draw(edit frame: Frame, found: Survey, shift: Shift, zone: time.Offset) {
  if frame.columns < margin + bands.most_bands or frame.rows < 4 { return }

  rows = found.rows.filter(row => row.cycle.length() > 0)
  if rows.is_empty() {
    return frame.put(0, 0, "No lamp changes in this period.", Style {})
  }

  // The total gets whatever the cycles don't need, up to eight rows.
  total_rows = (frame.rows - 2 - rows.size).clamp(1, 8)
  shown = rows.last_items(frame.rows - 2 - total_rows)
  span_ms = found.selection.usual?.length() else shown.map(row => row.cycle.length()).max() else 0
  for i, row in shown { draw_cycle(edit frame, 1 + i, row, span_ms, zone) }

  usual = typical_cycle(found) else return
  draw_timing(edit frame, 0, "now", usual, 0)
  draw_total(edit frame, 1 + shown.size, total_rows, found, usual)
  draw_timing(
    edit frame,
    1 + shown.size + total_rows,
    "{words.signed(shift)} s",
    usual,
    shift * 1000,
  )
}

// Returns a cycle that has every color that a vehicle which counts can have met. The usual one may
// have no amber, if that line was lost.
fn typical_cycle(found: Survey) -> Cycle? {
  usual = try found.selection.usual
  if usual.amber_at < usual.end { return usual }

  cycle.median(found.selection.counted.filter(each => each.amber_at < each.end)) else usual
}

fn paint(edit frame: Frame, y: Int, band: Band) {
  (filler, ink) = hatching(band.color)
  style = Style { color: ink, background: background(band.color) }
  frame.put(margin + band.left, y, filler.repeat(band.right - band.left), style)
}

// Paints the bands, and then each cell's glyph that isn't a space. Amber is so short that glyphs
// can hide all of its hatching, so they're underlined there.
fn paint_with(edit frame: Frame, y: Int, layout: [Band], ink: tui.Color, glyph: fn(Int) -> Str) {
  for band in layout {
    paint(edit frame, y, band)
    for cell in band.left..band.right {
      style = Style {
        color: ink,
        background: background(band.color),
        bold: true,
        underline: band.color is :amber,
      }

      if glyph(cell) != " " { frame.put(margin + cell, y, glyph(cell), style) }
    }
  }
}

fn draw_cycle(edit frame: Frame, y: Int, row: Row, span_ms: Size, zone: time.Offset) {
  width = frame.columns - margin
  layout = bands.lay_out(row.cycle, 0, span_ms, width)
  var vehicles = List.filled(width, 0), has_stuck = List.filled(width, false)
  for arrival in row.arrivals {
    cell = bands.cell_for(layout, arrival.at - row.cycle.start)
    if arrival.trust is :stuck { has_stuck[cell] = true } else { vehicles[cell] += 1 }
  }

  frame.put(0, y, words.hour_and_minute(row.cycle.start, zone), Style { dim: true })
  frame.put(margin - 2, y, mark(row.status), Style { color: :yellow, bold: true })
  ink = if row.status is :counted | :unfinished { bright } else { faint }
  paint_with(edit frame, y, layout, ink, cell => {
    if vehicles[cell] == 0 and has_stuck[cell] { "×" } else { dots[min(vehicles[cell], 8)] }
  })
}

// Draws a cycle's phases with their names and lengths.
fn draw_timing(edit frame: Frame, y: Int, title: Str, usual: Cycle, shift_ms: Int) {
  frame.put(0, y, title, Style { bold: true })
  layout = bands.lay_out(usual, shift_ms, usual.length(), frame.columns - margin)
  for band in layout { paint(edit frame, y, band) }

  for color in [Color.red, Color.green] {
    widest = layout.filter(band => band.color == color).max_by(band => band.right - band.left)
      else continue
    (from, to) = usual.phase(color)
    name = "{color.name} {words.seconds(to - from)}"
    spare = widest.right - widest.left - name.size
    style = Style { color: bright, background: background(color) }
    if spare >= 0 { frame.put(margin + widest.left + spare / 2, y, name, style) }
  }
}

// Draws a histogram of all the arrivals that count, including those whose rows have scrolled off.
fn draw_total(edit frame: Frame, top: Int, height: Size, found: Survey, usual: Cycle) {
  width = frame.columns - margin
  layout = bands.lay_out(usual, 0, usual.length(), width)
  var vehicles = List.filled(width, 0)
  for sample in found.samples() {
    for at in sample.times {
      // The cycle's own phase is stretched over the usual one, so that the color stays true.
      color = sample.cycle.color_at(at)
      (from, to) = sample.cycle.phase(color)
      band =
        layout.first_where(each => each.color == color) else panic("a typical cycle has each color")
      vehicles[band.left + (at - from) * (band.right - band.left) / (to - from)] += 1
    }
  }

  tallest = max(vehicles.max() else 0, 1)
  frame.put(0, top + height - 1, "all", Style { bold: true })
  for level in 0..height {
    paint_with(edit frame, top + height - 1 - level, layout, bright, cell => {
      bars[((vehicles[cell] * height * 8).ceil_div(tallest) - level * 8).clamp(0, 8)]
    })
  }
}
