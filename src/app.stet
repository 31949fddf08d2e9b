// What the technician is looking at. This module knows nothing about the terminal.
part app_pause, app_spec

import ./advice { Shift }
import ./busiest { has_no_traffic, is_busiest }
import ./cycle { Time }
import ./demo { Demo }
import ./excerpt { Period }
import ./feed { Feed }
import ./plan { Plan }
import ./recheck { NewFault, still_stands }
import ./record { Record }
import ./report { Report }
import ./street { Street }
import ./tail { News }

const minute_ms = 60_000

// Advice lapses once the log has run on for longer than this past the present.
const max_age_ms = 10 * minute_ms

// The lengths of period that can be chosen, in minutes.
const period_lengths = [30, 60, 15]

pub type Source = log(Feed) | demo(Demo)

// The plan is worked out only while its page is open, and is none until there's a report.
pub type Page = advice | plan(Plan?)

// How far the log has been read. `b` waits only while it's loading, and `search_ms` is then the
// length of period that was chosen at the press.
pub type Progress = caught_up | loading(search_ms: Size?) | failed(message: Text)

pub type App {
  pub readonly street: Street,
  pub readonly source: Source,
  // It's none until something has been recorded. During a pause, it may lack the newest lines.
  pub readonly report: Report? = none,
  pub readonly page: Page = :advice,
  // For each junction, whether the plan has to leave it alone.
  pub readonly held: List<Bool>,
  pub readonly selected: Size = 0,
  // The shift that the technician has chosen to try, in place of the suggested one.
  own_shift: Shift? = none,
  // It's none while the screen is live. Only `choose_period` begins or ends one.
  pause: Pause? = none,
  length_choice: Size = 0,
  pub shows_help: Bool = false,
  pub readonly progress: Progress = :caught_up,
}

fn App.new(take source: Source, take layout: Street) -> App {
  App { source, held: layout.junctions.map(junction => junction.held), street: layout }
}

pub fn App.for_log(take layout: Street) -> App { App.new(:log(Feed.new(layout)), layout) }

pub fn App.for_demo() -> App {
  var state = App.new(:demo(Demo.new()), demo.layout)
  state.refresh()
  state
}

pub fn App.kept(self) -> read Record {
  match @source {
    :log(log) => log.kept
    :demo(simulation) => simulation.kept
  }
}

pub fn App.is_loading(self) -> Bool { @progress is :loading(_) }

pub fn App.receive(edit self, news: News) {
  // The one exception is the read that ends the loading while a `b` waits, since that `b` then
  // chooses a period.
  claim if news is :added(bytes, has_more)
      and (has_more or old @progress is not :loading(some(_))) {
    if bytes.is_empty() { @shows_same_as(old self) } else { @has_kept_pause_of(old self) }
  }

  match news {
    :added(bytes, has_more) => {
      search_ms: Size? = if @progress is :loading(waiting) { waiting } else { none }
      @progress = if has_more { :loading(search_ms) } else { :caught_up }

      // Most reads find nothing new, and then there's nothing to work out.
      if not bytes.is_empty() { @add_to_log(bytes) }
      if not has_more and search_ms is some(ms) { @pause_on_busiest(ms) }
    }
    :replaced => {
      :log(log) = edit @source else panic("only a log has news")
      (log, @progress) = (Feed.new(@street), :loading(none))
      @choose_period(none)
    }
  }
}

fn App.add_to_log(edit self, bytes: [u8]) {
  :log(log) = edit @source else panic("only a log has news")
  log.push(bytes, @street)
  @follow_record()
}

pub fn App.advance_demo(edit self, ms: Size) {
  claim @has_kept_pause_of(old self)

  :demo(simulation) = edit @source else panic("only the demo can be advanced")
  simulation.advance(ms)
  @follow_record()
}

pub fn App.note_read_error(edit self, take message: Text) { @progress = :failed(message) }

pub fn App.select(edit self, junction: Size) {
  require junction < @street.junctions.size

  if junction != @selected { (@selected, @own_shift) = (junction, none) }
}

pub fn App.suggested_shift(self) -> Shift? {
  if @report is some(current) and current.assessments[@selected].advice is :shift(shift) {
    shift
  } else {
    none
  }
}

// Returns the shift whose estimate is on the screen.
pub fn App.tried_shift(self) -> Shift { @own_shift else @suggested_shift() else 0 }

// It stops at the largest shift each way.
pub fn App.slide(edit self, seconds: Int) {
  @own_shift = (@tried_shift() + seconds).clamp(-advice.max_shift, advice.max_shift)
}

pub fn App.try_suggestion(edit self) { @own_shift = none }

// Makes the shifts that are on the screen. Only the simulated street can be retimed from here.
pub fn App.apply_shifts(edit self) {
  :demo(simulation) = @source else return
  shifts: List<Shift> = if @page is :plan(some(proposed)) {
    proposed.shifts
  } else {
    List.filled_by(@street.junctions.size, i => if i == @selected { @tried_shift() } else { 0 })
  }

  @source = :demo(simulation.shifted(shifts))
  @own_shift = none
  @choose_period(@paused_at())
}

pub fn App.toggle_plan(edit self) {
  claim @has_its_plan() and identical(@report, old @report)

  @page = if @page is :advice { :plan(none) } else { :advice }
  @replan()
}

// Holds the selected junction, or frees it.
pub fn App.toggle_hold(edit self) {
  claim @has_its_plan() and identical(@report, old @report)

  @held[@selected] = not @held[@selected]
  @replan()
}

fn App.replan(edit self) {
  if @page is :plan(_) {
    @page = :plan(@report.map(current => Plan.new(current, @held)))
  }
}

// Returns the time that periods are measured from. While the record has no clock, no cycle counts.
fn App.present(self) -> Time? { @kept().clock() else @kept().span?.1 }

fn App.length_ms(self) -> Size { period_lengths[@length_choice] * minute_ms }

// A live period runs on past the present to the newest entry, so that each dot appears at once.
fn App.period(self) -> Period? {
  (_, latest) = try @kept().span
  from = (@paused_at() else try @present()) - @length_ms()
  Period { from, to: @paused_at() else latest }
}

// Returns the present, if the screen isn't paused and the newest entry is too far past that.
fn App.stale_since(self) -> Time? {
  (_, latest) = try @kept().span
  present = try @present()
  if @paused_at() is none and latest > present + max_age_ms { present } else { none }
}

// Works the figures out afresh, from the whole record.
fn App.refresh(edit self) {
  claim @has_its_plan()
  claim @has_its_paused_report()

  // Only a paused screen gives advice that the log has left behind, and no other advice lapses.
  claim if @report is some(current) {
    current.is_stale == (@paused_at() is none and has_outrun_lamps(@kept()))
      and every assessment in current.assessments {
        (assessment.advice is :out_of_date(_)) == current.is_stale
      }
  }

  @report = @period().map(period => Report.new(@kept(), @street, period))
  if @stale_since() is some(present) and edit @report is some(current) { current.lapse(present) }
  @replan()
}
