// The whole street over one period: each approach's survey, and each junction's advice.
import ./advice { Advice, Leg, Shift, Trial, are_trials_of }
import ./cycle { Time }
import ./excerpt { Excerpt, Period }
import ./harm { does_no_harm, has_every_lane, is_harmless, lacks_no_lane }
import ./record { Record }
import ./scope { Scope }
import ./street { Approach, Direction, Street }
import ./survey { Sample, Survey }

pub data Assessment { legs: List<Leg>, trials: List<Trial>, advice: Advice }

pub type Report {
  pub readonly period: Period,
  // For each junction, a survey of each direction.
  pub readonly surveys: List<List<Survey>>,
  pub readonly assessments: List<Assessment>,
  pub readonly is_stale: Bool = false,
}
  claim every junction in 0..@assessments.size { fits_in(@assessments, junction) }

// A shift affects both directions at its junction, and each of them at the next junction that it
// reaches.
spec fn affected(junction: Size, junctions: Int) -> [(Int, Direction)] {
  [(junction, Direction.onward), (junction, Direction.back)]
    + (if junction + 1 < junctions { [(junction + 1, Direction.onward)] } else { [] })
    + (if junction > 0 { [(junction - 1, Direction.back)] } else { [] })
}

// Every shift has been tried on each approach that it affects, once each.
pub spec fn Assessment.has_trials_for(self, junction: Size, junctions: Int) -> Bool {
  @legs.size == affected(junction, junctions).size
    and (every i, leg in @legs {
      leg.approach.junction == affected(junction, junctions)[i].0
        and leg.approach.direction == affected(junction, junctions)[i].1
        and leg.is_next == (i >= 2)
    })
    and are_trials_of(@trials, @legs)
}

spec fn Assessment.is_for(self, junction: Size, junctions: Int) -> Bool {
  @has_trials_for(junction, junctions) and @advice.is_due(@legs, @trials)
}

// Returns the cycles that count on an approach, as its own junction's assessment has them.
pub spec fn samples_at(assessments: [Assessment], junction: Int, direction: Direction) -> [Sample] {
  assessment = assessments.get(junction) else return []
  leg = assessment.legs.get(Int(direction)) else return []
  leg.samples
}

// What a plan relies on: a junction's trials saw each approach just as its neighbors' did, and its
// suggestion is a gain.
pub spec fn fits_in(assessments: [Assessment], junction: Int) -> Bool {
  opaque

  assessment = assessments.get(junction) else return false
  assessment.has_trials_for(junction, assessments.size)
    and (every leg in assessment.legs {
      leg.samples == samples_at(assessments, leg.approach.junction, leg.approach.direction)
    })
    and if assessment.advice is :shift(shift) { assessment.trials[shift + 15].total() > 0 }
}

pub fn Report.new(kept: Record, layout: Street, period: Period) -> Report {
  require kept.junctions.size == layout.junctions.size

  claim result.period == period
    and not result.is_stale
    and result.assessments.size == layout.junctions.size
  claim every approach: Approach {
    if approach.junction < layout.junctions.size {
      result.survey(approach).is_of(Scope { kept, layout, approach, period })
    }
  }

  claim every junction, assessment in result.assessments {
    assessment.is_for(junction, layout.junctions.size) and every leg in assessment.legs {
      subject = Scope { kept, layout, approach: leg.approach, period }
      subject.yields(leg.samples)
        and leg.detector_out == subject.first_out(leg.samples.map(sample => sample.cycle))
        and leg.length_varies == subject.length_varies(leg.samples.map(sample => sample.cycle))
    }
  }

  // Nothing that the advice rests on was interrupted, or came from a stuck detector.
  claim every assessment in result.assessments {
    every leg in assessment.legs { is_harmless(leg, kept, layout, period) }
  }

  // Neither a shift nor leaving things alone is advised on an estimate that lacks a listed lane.
  claim every assessment in result.assessments {
    if assessment.advice is :shift(_) | :keep {
      every leg in assessment.legs { has_every_lane(leg, kept, layout, period) }
    }
  }

  surveys = List.filled_by(layout.junctions.size, junction => Direction.all.map(direction => {
    survey.of_approach(Excerpt { kept, layout, approach: Approach { junction, direction }, period })
  }))

  prove every approach: Approach {
    if approach.junction < layout.junctions.size {
      surveys[approach.junction][Int(approach.direction)].is_of(Scope {
        kept,
        layout,
        approach,
        period,
      })
    }
  }

  assessments = List.filled_by(layout.junctions.size, junction => assess(junction, layout, surveys))
  prove every assessment in assessments {
    every leg in assessment.legs { is_harmless(leg, kept, layout, period) }
  } by {
    does_no_harm(Scope { kept, layout, approach: leg.approach, period }, leg)
  }

  prove every assessment in assessments {
    every leg in assessment.legs {
      if leg.is_seen() and leg.detector_out is none { has_every_lane(leg, kept, layout, period) }
    }
  } by {
    lacks_no_lane(Scope { kept, layout, approach: leg.approach, period }, leg)
  }

  Report { period, surveys, assessments }
}

// Withdraws every junction's advice. The plots and each approach's estimate stay.
pub fn Report.lapse(edit self, since: Time) {
  claim @is_stale and @assessments.size == (old @assessments).size
  claim every i, assessment in @assessments {
    assessment == Assessment { ..(old @assessments)[i], advice: :out_of_date(since) }
  }

  @is_stale = true
  for edit assessment in @assessments { assessment.advice = :out_of_date(since) }
}

pub fn Report.survey(self, approach: Approach) -> read Survey {
  @surveys[approach.junction][Int(approach.direction)]
}

pub fn Assessment.trial(self, shift: Shift) -> read Trial { @trials[shift + advice.max_shift] }

fn assess(junction: Size, layout: Street, surveys: [List<Survey>]) -> Assessment {
  proved require junction < layout.junctions.size

  claim result.is_for(junction, layout.junctions.size)
  claim every leg in result.legs {
    found = surveys[leg.approach.junction][Int(leg.approach.direction)]
    leg.samples == found.samples()
      and leg.detector_out == found.detector_out
      and leg.length_varies == found.selection.length_varies
  }

  own = Direction.all.map(direction => Approach { junction, direction })
  legs = (own + own.filter_map(approach => layout.after(approach))).map(approach => {
    found = surveys[approach.junction][Int(approach.direction)]
    Leg {
      approach,
      is_next: approach.junction != junction,
      samples: found.samples(),
      detector_out: found.detector_out,
      length_varies: found.selection.length_varies,
    }
  })

  trials = advice.try_shifts(legs)
  Assessment { advice: advice.advise(legs, trials), legs, trials }
}
