const minute = Cycle { start: 100, green_at: 130, amber_at: 157, end: 160 }

fn picture(bands: [Band]) -> Text {
  bands.map(band => band.color.name[..1].repeat(band.right - band.left)).join("")
}

test "phases are drawn to scale" {
  expect picture(lay_out(minute, 0, 60, 20)) == "rrrrrrrrrrggggggggga"
  expect picture(lay_out(minute, 0, 120, 20)) == "rrrrrgggga"
  expect picture(lay_out(minute, 0, 30, 20)) == "rrrrrrrrrrggggggggga"
}

test "a shifted cycle wraps around" {
  expect picture(lay_out(minute, 9, 60, 20)) == "ggarrrrrrrrrrggggggg"
  expect picture(lay_out(minute, -9, 60, 20)) == "rrrrrrrgggggggggarrr"
}

type Length = Int where 0 <= it <= 50
type Width = Int where most_bands <= it <= 100

test "every instant is drawn inside the row, on its own color" (
  red: Length,
  green: Length,
  amber: Length,
  span: Length,
  width: Width,
) {
  end = red + green + amber
  bands = lay_out(Cycle { start: 0, green_at: red, amber_at: red + green, end }, 0, span, width)
  drawn = picture(bands)
  expect drawn.size <= width
  for ms, letter in ("r".repeat(red) + "g".repeat(green) + "a".repeat(amber)).bytes {
    expect drawn[cell_for(bands, ms)] == letter
  }
}
