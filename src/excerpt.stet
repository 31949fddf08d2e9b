// The part of the record that a survey is about.
import ./cycle { Lamp, Time }
import ./detector { Detector }
import ./record { JunctionRecord, Record }
import ./scope { Scope }
import ./street { Approach, Street }

// It includes both ends.
pub data Period { from: Time, to: Time }

// One approach over one period.
pub data Excerpt { kept: read Record, layout: read Street, approach: Approach, period: Period }
  where approach.junction < layout.junctions.size, kept.junctions.size == layout.junctions.size

pub fn Excerpt.junction(self) -> read JunctionRecord { @kept.junctions[@approach.junction] }

pub fn Excerpt.lamp(self) -> read Lamp { @kept.approach(@approach).lamp }

pub fn Excerpt.detectors(self) -> read Map<Text, Detector> { @kept.approach(@approach).detectors }

// Returns the period as far as the junction's newest line, or none if it has sent none.
pub fn Excerpt.reported_period(self) -> Period? {
  Period { from: @period.from, to: min(@period.to, try @junction().latest) }
}

pub fn Excerpt.lead_ms(self) -> Size { @layout.lead_ms(@approach.junction) }

// The same approach and period, for claims, which mustn't rely on the methods above.
pub spec fn Excerpt.scope(self) -> Scope {
  Scope { kept: @kept, layout: @layout, approach: @approach, period: @period }
}
