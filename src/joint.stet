// Estimates what shifting several junctions together would do.
import ./advice { Effect, Shift, Slide, max_slide, slide_lamps }
import ./report { Report }
import ./street { Direction }
import ./survey { Sample }

// The road that leads onward to a junction, or on from the last one. What its traffic gains, in
// both directions, depends only on the shifts at its two ends. That's listed for each difference
// between them.
pub data Stretch { gains: List<Int> } where gains.size == 2 * max_slide + 1

// Beyond the ends of the street, nothing is shifted.
pub fn shift_at(shifts: [Shift], junction: Int) -> Shift { shifts.get(junction) else 0 }

// Returns the effect of these shifts on one direction, at each junction.
pub fn effects(current: Report, shifts: [Shift], direction: Direction) -> List<Effect> {
  require shifts.size == current.assessments.size

  List.filled_by(shifts.size, junction => {
    source = if direction is :onward { junction - 1 } else { junction + 1 }
    slide_lamps(samples(current, junction, direction), shifts[junction] - shift_at(shifts, source))
  })
}

// Returns the stretch before each junction, and then the one after the last.
pub fn stretches(current: Report) -> List<Stretch> {
  List.filled_by(current.assessments.size + 1, next => Stretch {
    gains: List.filled_by(2 * max_slide + 1, i => {
      gain_at(current, next, :onward, i - max_slide)
        + gain_at(current, next - 1, :back, max_slide - i)
    }),
  })
}

// Returns the hourly gain when the junctions before and after it are shifted by these amounts.
pub fn Stretch.gain(self, before: Shift, after: Shift) -> Int { @gains[after - before + max_slide] }

// Beyond the ends of the street, there's no approach to gain anything.
fn gain_at(current: Report, junction: Int, direction: Direction, slide: Slide) -> Int {
  if not (0 <= junction < current.assessments.size) { return 0 }

  // The table has already tried the smaller half of the slides.
  if Shift.of(slide) is some(shift) {
    return current.assessments[junction].trial(shift).effects[Int(direction)].hourly_gain()
  }

  slide_lamps(samples(current, junction, direction), slide).hourly_gain()
}

fn samples(current: Report, junction: Size, direction: Direction) -> [Sample] {
  current.assessments[junction].legs[Int(direction)].samples
}
