// Pausing: the keys that choose a period, and what becomes of it as the log grows.
part of app

// A period that was chosen, and stays as the log grows. Choosing one again starts a new pause.
data Pause {
  end: Time,
  // Whether new lines have forced another report since it began.
  is_reworked: Bool = false,
  // What the newest lines show of detectors, and the report doesn't.
  new_faults: List<NewFault> = [],
}

// Returns where the period ends, unless it's keeping up with the newest entry.
pub fn App.paused_at(self) -> Time? { @pause?.end }

pub fn App.is_reworked(self) -> Bool { @pause is some(paused) and paused.is_reworked }

pub fn App.faults_since_report(self) -> [NewFault] {
  if @pause is some(paused) { paused.new_faults } else { [] }
}

// Starts a new pause that ends at this time, or with none, goes live.
fn App.choose_period(edit self, end: Time?) {
  @pause = end.map(at => Pause { end: at })
  @refresh()
}

// Takes in the record's new lines. A pause keeps its figures for as long as they stand.
fn App.follow_record(edit self) {
  paused = @pause else return @refresh()
  current = @report else return
  match recheck.of_report(current, @kept(), @street) {
    :stands(faults) => @pause = Pause { ..paused, new_faults: faults }
    :overturned => {
      @pause = Pause { end: paused.end, is_reworked: true }
      @refresh()
    }
  }
}

pub fn App.toggle_pause(edit self) {
  @call_off_search()
  @choose_period(if @pause is none { @present() } else { none })
}

// Moves the period through the record. It stops at the first lamp change, so that no detector's
// line can place it, and goes live at the present.
pub fn App.move_period(edit self, minutes: Int) {
  earliest = @kept().first_change() else @kept().span?.0 else return
  present = @present() else return
  end = (@paused_at() else present) + minutes * minute_ms
  @call_off_search()
  @choose_period(if end >= present { none } else { max(end, earliest) })
}

pub fn App.choose_next_length(edit self) {
  @length_choice = (@length_choice + 1) % period_lengths.size
  @choose_period(@paused_at())
}

// Part of a log may have another busiest period than the whole, so this waits while it's loading.
pub fn App.jump_to_busiest(edit self) {
  claim if @is_loading() or has_no_traffic(@kept(), @street, @length_ms()) {
    @shows_same_as(old self)
  } else {
    @has_its_plan() and @has_its_paused_report() and not @is_reworked()
  }

  claim @is_loading() or @is_on_busiest(@length_ms(), (old self).paused_at())
  claim identical(self, App {
    ..old self,
    pause: @pause,
    progress: @progress,
    report: @report,
    page: @page,
  })

  claim @progress == if (old self).is_loading() { :loading(@length_ms()) } else { old @progress }
  claim (@page is :advice) == (old @page is :advice)

  if @is_loading() { @progress = :loading(@length_ms()) } else { @pause_on_busiest(@length_ms()) }
}

fn App.pause_on_busiest(edit self, length_ms: Size) {
  if busiest.find(@kept(), @street, length_ms) is some(end) { @choose_period(end) }
}

fn App.call_off_search(edit self) {
  if @is_loading() { @progress = :loading(none) }
}

// Returns the junctions that have a change of timing after the paused period, in the street's
// order.
pub fn App.retimed_junctions(self) -> List<Size> {
  claim every i, junction in @kept().junctions {
    result.has(i)
      == (@paused_at() is some(end)
        and any line in junction.entries.items() { line.event is :timing_change and line.at > end })
  }

  end = @paused_at() else return []
  var retimed = List<Size>()
  for i, junction in @kept().junctions {
    invariant every j, other in @kept().junctions {
      retimed.has(j) == (j < i and other.timing_changes.any(at => at > end))
    }

    if junction.timing_changes.any(at => at > end) { retimed.push(i) }
  }

  retimed
}
