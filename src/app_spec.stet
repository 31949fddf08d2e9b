// The terms that App's claims use. None of this is run.
part of app

spec fn App.shows_same_as(self, before: App) -> Bool {
  @paused_at() == before.paused_at()
    and @is_reworked() == before.is_reworked()
    and identical(@report, before.report)
    and identical(@page, before.page)
}

// The plan isn't left over from another report, or from other holds.
spec fn App.has_its_plan(self) -> Bool {
  :plan(shown) = @page else return true
  current = @report else return shown is none
  shown is some(proposed)
    and proposed.is_for(current, @held)
    and proposed.does_no_harm(current, @held)
}

// However it came to be paused, the report is the one for the period that ends there.
spec fn App.has_its_paused_report(self) -> Bool {
  if @paused_at() is some(end) and @kept().span is not none {
    @report is some(current)
      and current.period.to == end
      and current.period.from == end - @length_ms()
      and identical(current, Report.new(@kept(), @street, current.period))
  }
}

// It's paused where it was. Either its figures are unchanged and still stand, or they're those of
// the whole record and it says so.
spec fn App.has_kept_pause_of(self, before: App) -> Bool {
  if before.paused_at() is not none and before.report is some(earlier) {
    @shows_same_as(before) and still_stands(earlier, @kept(), @street)
      or @paused_at() == before.paused_at()
        and @is_reworked()
        and @has_its_paused_report()
        and @has_its_plan()
  }
}

// It's paused on the busiest period, or there's none and it's where it was before.
spec fn App.is_on_busiest(self, length_ms: Int, before: Time?) -> Bool {
  @paused_at() is some(end) and is_busiest(@kept(), @street, length_ms, end)
    or @paused_at() == before and has_no_traffic(@kept(), @street, length_ms)
}

// Some line that's been kept is over 10 minutes newer than the lamps' clock.
spec fn has_outrun_lamps(kept: Record) -> Bool {
  kept.clock() is some(now) and any junction in kept.junctions {
    any line in junction.entries.items() { line.at > now + 600_000 }
  }
}
