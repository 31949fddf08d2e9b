// Shows what the shift that's being tried would gain or lose.
import extra/term_ui as ui
import extra/tui { Run, Style }
import ./advice { Effect, Leg, Shift }
import ./report { Assessment }
import ./street { Direction, Street }
import ./words

const heights: [Str; 8] = ["▁", "▂", "▃", "▄", "▅", "▆", "▇", "█"]
const muted = Style { dim: true }

fn gain_style(gain: Int) -> Style {
  Style { color: if gain > 0 { :green } else if gain < 0 { :red } else { :usual } }
}

// Shows one line for this junction, and one for the next that this direction's traffic reaches.
pub fn for_direction(assessment: Assessment, shift: Shift, direction: Direction, layout: Street) {
  for is_next in [false, true] {
    found = assessment.legs.find_where(
      leg => leg.is_next == is_next and leg.approach.direction == direction
    )
    if found is some(i) {
      leg_line(assessment.legs[i], assessment.trial(shift).effects[i], layout)
    } else {
      ui.label("Then the street ends", muted)
    }
  }
}

fn leg_line(leg: Leg, effect: Effect, layout: Street) {
  ui.row(gap: 1, () => {
    place = if leg.is_next { "Then {layout.junctions[leg.approach.junction].name}" } else { "Here" }
    ui.label(place, width: :fill)
    if not leg.has_enough_data() { return ui.label("too little data", muted) }

    ui.label(words.shares(effect))
    ui.label(words.hourly(effect.hourly_gain()).pad_start(7), gain_style(effect.hourly_gain()))
  })
}

// Shows the total for this shift, beside a chart of the totals for all of them.
pub fn summary(assessment: Assessment, shift: Shift) {
  // A total that left out a leg or a lane could hide a loss, one between drifting junctions
  // wouldn't last, and an old one may no longer hold.
  if assessment.advice is not :shift(_) | :keep {
    return ui.label("{words.for_shift(shift)}: no estimate of the total", muted)
  }

  gain = words.hourly(assessment.trial(shift).hourly_gain())
  remark = if assessment.advice == :shift(shift) { " (suggested)" } else { "" }
  ui.row(gap: 1, () => {
    ui.label("{words.for_shift(shift)}: {gain} in all{remark}", Style { bold: true }, width: :fill)
    ui.styled_text(chart(assessment, shift), wraps: false)
  })
}

fn chart(assessment: Assessment, shift: Shift) -> List<Run> {
  gains = assessment.trials.map(trial => trial.hourly_gain())
  lowest = gains.min() else panic("every shift is tried")
  range = max(gains.map(gain => gain - lowest).max() else 0, 1)
  bars = assessment.trials.map(trial => Run {
    text: heights[(trial.hourly_gain() - lowest) * 7 / range],
    style: if trial.shift == shift {
      Style { color: :cyan, underline: true }
    } else {
      gain_style(trial.hourly_gain())
    },
  })

  [Run { text: "-{advice.max_shift} ", style: muted }]
    + bars
    + [Run { text: " +{advice.max_shift}", style: muted }]
}
