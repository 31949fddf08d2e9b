// Lays a cycle's phases out along a row of cells.
import ./cycle { Color, Cycle }

// Part of a phase. It lasts from `from` until `to`, counted from the start of the cycle, and fills
// the cells from `left` up to `right`.
pub data Band { color: Color, from: Int, to: Int, left: Int, right: Int }

// A shifted cycle wraps around, which splits one of its three phases in two.
pub const most_bands = 4

// `span_ms` is the time that `width` cells stand for, and a longer cycle is squeezed to fit. Each
// band gets whole cells of its own, however short it is, so that no dot lands on the wrong color.
pub fn lay_out(subject: Cycle, shift_ms: Int, span_ms: Size, width: Size) -> List<Band> {
  require width >= most_bands

  length = subject.length()
  if length == 0 { return [] }

  slid = subject.shifted(shift_ms)
  changes = Color.all.map(color => (slid.phase(color).0 - subject.start).floor_mod(length))
  var edges = (changes + [0, length]).sorted()
  edges.dedup()

  scale = max(span_ms, length)
  end = max((length * width + scale / 2) / scale, edges.size - 1)
  var bands = List<Band>(), left = 0
  for i in 1..edges.size {
    nearest = (edges[i] * width + scale / 2) / scale
    right = nearest.clamp(left + 1, end - (edges.size - 1 - i))
    color = slid.repeating_color(subject.start + edges[i - 1])
    bands.push(Band { color, from: edges[i - 1], to: edges[i], left, right })
    left = right
  }

  bands
}

// Returns the cell for an instant, counted from the start of the cycle.
pub fn cell_for(bands: [Band], ms: Int) -> Int {
  band = bands.first_where(each => each.from <= ms < each.to) else panic("bands cover their cycle")
  band.left + (ms - band.from) * (band.right - band.left) / (band.to - band.from)
}
