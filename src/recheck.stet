// Checks a paused screen's report against a record that has grown since.
import ./counting { Conditions }
import ./detector { Fault }
import ./excerpt { Excerpt }
import ./readout { Readouts }
import ./record { Record }
import ./report { Report }
import ./scope { Scope }
import ./street { Approach, Direction, Street }
import ./survey { Survey }

// A detector that has stuck since the report, which counted none of its readings.
pub data NewFault { approach: Approach, name: Text, fault: Fault }

// A report is overturned if the record now rules out something that it counted.
pub type Outcome = overturned | stands(List<NewFault>)

pub fn of_report(earlier: Report, kept: Record, layout: Street) -> Outcome {
  require kept.junctions.size == layout.junctions.size

  claim result is :overturned or still_stands(earlier, kept, layout)

  var new_faults = List<NewFault>()
  for junction in 0..layout.junctions.size {
    for direction in Direction.all {
      approach = Approach { junction, direction }
      excerpt = Excerpt { kept, layout, approach, period: earlier.period }
      :stands(here) = of_survey(earlier.survey(approach), excerpt) else return :overturned
      new_faults += here
    }
  }

  :stands(new_faults)
}

fn of_survey(found: Survey, excerpt: Excerpt) -> Outcome {
  claim result is :overturned or survey_stands(found, excerpt.scope())

  faults = Readouts.new(excerpt).faults()
  if faults.any(fault => found.heard.has(fault.0)) or counts_other_cycles(found, excerpt) {
    return :overturned
  }

  unnamed = faults.filter(fault => found.faults.all(known => known.0 != fault.0))
  :stands(unnamed.map(((name, fault)) => NewFault { approach: excerpt.approach, name, fault }))
}

// A cycle of an odd length isn't counted, but may have had a say in which are. So this picks from
// all of the candidates again.
fn counts_other_cycles(found: Survey, excerpt: Excerpt) -> Bool {
  claim result or every each in found.selection.counted { not excerpt.scope().rules_out(each) }

  conditions = Conditions.new(excerpt).ignoring_clock()
  again = conditions.select(found.selection.candidates)
  prove every each in again.counted { not excerpt.scope().rules_out(each) } by {
    prove conditions.admit(each)
  }

  again.counted != found.selection.counted or again.length_varies != found.selection.length_varies
}

pub spec fn still_stands(earlier: Report, kept: Record, layout: Street) -> Bool {
  opaque

  kept.junctions.size == layout.junctions.size and every approach: Approach {
    if approach.junction < layout.junctions.size {
      earlier.surveys.get(approach.junction) is some(both)
        and both.get(Int(approach.direction)) is some(found)
        and survey_stands(found, Scope { kept, layout, approach, period: earlier.period })
    }
  }
}

// None of the cycles that it counted is ruled out, and none of the detectors that it heard is
// stuck.
spec fn survey_stands(found: Survey, subject: Scope) -> Bool {
  opaque

  (every each in found.selection.counted { not subject.rules_out(each) })
    and every name in found.heard { not subject.has_stuck(name) }
}
