fn lamp_with(reports: [(Time, Color)]) -> Lamp {
  var lamp = Lamp.new()
  for (at, color) in reports { expect lamp.add_report(at, color) }
  lamp
}

test "a cycle runs from one red to the next" {
  lamp = lamp_with([(0, :red), (40, :green), (86, :amber), (90, :red), (130, :green)])
  expect lamp.cycles_between(0, 140) == [
    Cycle { start: 0, green_at: 40, amber_at: 86, end: 90 },
    Cycle { start: 90, green_at: 130, amber_at: 141, end: 141 },
  ]
  expect lamp.cycles_between(0, 89).map(cycle => cycle.start) == [0]
  expect lamp.cycles_between(90, 90).map(cycle => cycle.start) == [90]
}

test "an instant at which the lamp changes has the new color" {
  cycle = Cycle { start: 0, green_at: 40, amber_at: 86, end: 90 }
  expect cycle.color_at(39) == :red and cycle.color_at(40) == :green
  expect cycle.color_at(85) == :green and cycle.color_at(86) == :amber
  expect cycle.contains(0) and not cycle.contains(90)
}

test "a red that's missing from the log leaves a cycle with no red" {
  lamp = lamp_with([(0, :red), (40, :green), (86, :amber), (130, :green)])
  expect lamp.cycles_between(130, 130)
    == [Cycle { start: 130, green_at: 130, amber_at: 131, end: 131 }]
}

test "a lamp's report from before its latest one is refused" {
  var lamp = lamp_with([(0, :red), (40, :green)])
  expect not lamp.add_report(39, :amber)
  expect lamp == lamp_with([(0, :red), (40, :green)])
}

type Gap = Int where 0 <= it <= 3
type Instant = Int where 0 <= it <= 40

test "each instant is in one cycle, with the color of the latest report" (
  steps: List<(Gap, Color)>,
  from: Instant,
  to: Instant,
) {
  var reports = List<(Time, Color)>(), now = 0
  for (gap, color) in steps {
    now += gap
    reports.push((now, color))
  }

  cycles = lamp_with(reports).cycles_between(from, to)
  for at in from..=to {
    colors = cycles.filter(cycle => cycle.contains(at)).map(cycle => cycle.color_at(at))
    match reports.last_where(report => report.0 <= at) {
      some((_, color)) => expect colors == [color]
      none => expect colors.is_empty()
    }
  }
}
