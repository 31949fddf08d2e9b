// The whole street over one period: each approach's survey, and each junction's advice.
import ./advice { Advice, Leg, Shift, Trial }
import ./record { Record }
import ./street { Approach, Direction, Street }
import ./survey { Period, Survey }

pub data Assessment { legs: List<Leg>, trials: List<Trial>, advice: Advice }

pub type Report {
  pub readonly period: Period,
  // For each junction, a survey of each direction.
  surveys: List<List<Survey>>,
  pub readonly assessments: List<Assessment>,
}

pub fn Report.new(kept: Record, layout: Street, period: Period) -> Report {
  surveys = List.filled_by(layout.junctions.size, junction => Direction.all.map(direction => {
    survey.of_approach(kept, layout, Approach { junction, direction }, period)
  }))

  assessments = List.filled_by(layout.junctions.size, junction => assess(junction, layout, surveys))
  Report { period, surveys, assessments }
}

pub fn Report.survey(self, approach: Approach) -> read Survey {
  @surveys[approach.junction][Int(approach.direction)]
}

pub fn Assessment.trial(self, shift: Shift) -> read Trial { @trials[shift + advice.max_shift] }

fn assess(junction: Size, layout: Street, surveys: [List<Survey>]) -> Assessment {
  own = Direction.all.map(direction => Approach { junction, direction })
  legs = (own + own.filter_map(approach => layout.after(approach))).map(approach => Leg {
    approach,
    is_next: approach.junction != junction,
    samples: surveys[approach.junction][Int(approach.direction)].samples(),
  })

  trials = advice.try_shifts(legs)
  Assessment { advice: advice.advise(legs, trials), legs, trials }
}
