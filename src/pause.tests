// These tests pause the screen, and then let the log grow.
import ./app { App }
import ./entry { Entry }
import ./samples {
  at_second, between, chatter, church_east, log_of, priority_at, street_of, time_at, vehicle,
  with_rush,
}
import ./screens { app_of, down, grown, grown_by_text, left, screen_after, up, warnings_in }

const reworked = "worked out again since the pause"

// The plan for the last hour, paused when the log is these lines.
fn paused_plan(entries: [Entry] = between(with_rush(), 0, time_at(7, 51))) -> App {
  var state = app_of(entries)
  state.choose_next_length()
  state.toggle_plan()
  state.toggle_pause()
  state
}

fn run_on(take start: App) -> App {
  grown(start, between(with_rush(), time_at(7, 51), time_at(8, 0)))
}

fn with_late_priority() -> App {
  grown(paused_plan(), priority_at(1, time_at(7, 40, 5), time_at(7, 49, 30)))
}

test "both pages stay as they were while the log grows, whatever is chosen or held" {
  page = screen_after(paused_plan())
  expect page.contains("Mill 100% → 100% 100% → 100% step 1: 10 s later, +60/h so far")
  expect page.contains("Church 50% → 100% 100% → 100% stays")

  keys = each("", "{down}hhpp", "h", "p", "p{down}{left}{up}")
  expect screen_after(run_on(paused_plan()), keys) == screen_after(paused_plan(), keys)
}

test "choosing a period again uses the whole log" {
  page = screen_after(run_on(paused_plan()), each("][", "www"))
  expect page.contains("60 min to 2027-01-08 07:51:00 paused")
  expect page.contains("Mill 100% → 100% 100% → 100% stays")
  expect page.contains("step 1: 10 s earlier, +64/h so far") and not page.contains(reworked)
}

test "a b that finds no period keeps the figures" {
  state = grown(paused_plan(), between(with_rush(), time_at(7, 51), time_at(7, 55)))
  expect screen_after(state, "b") == screen_after(paused_plan())
}

test "paused figures are worked out again for late priority, and then kept again" {
  state = with_late_priority()
  expect screen_after(state).contains("plan: leave as it is")

  page = each("", "p", "{down}h")
  expect screen_after(state, page).contains(reworked)
  expect screen_after(run_on(state), page) == screen_after(state, page)
}

test "both pages give every warning, in the same order" {
  lines = [at_second(time_at(7, 30), 1, :detector(:onward, "2", true))]
    + priority_at(1, time_at(7, 40, 5), time_at(7, 49, 30))
    + [at_second(time_at(7, 52), 0, :timing_change)]
  state = grown_by_text(paused_plan(), log_of(lines) + "nonsense\n")
  expect screen_after(state).contains("plan: leave as it is")
  expect warnings_in(screen_after(state, each("", "p"))) == [
    "Church East leaves out: detector 2 stuck on",
    "retimed since this period: Mill",
    reworked,
    "1 line skipped. Line 1139: it needs a time, a junction and an event",
  ]
}

test "the warning of reworked figures lasts until a period is chosen or the log is rotated" {
  var state = run_on(with_late_priority())
  expect not screen_after(state, each(" ", "  ", "[", "]", "w", "b")).contains(reworked)

  state.receive(:replaced)
  screen = screen_after(grown(state, with_rush()))
  expect screen.contains("09:00:00 live") and not screen.contains(reworked)
}

test "paused figures are worked out again if a counted detector turns out to be stuck" {
  later = between(with_rush(), time_at(7, 51), time_at(7, 55))
    .filter(line => line.junction == 0 or line.event is not :detector(:onward, _, _))
  stuck = at_second(time_at(7, 51, 2), 1, :detector(:onward, "1", true))
  screen = screen_after(grown(paused_plan(), later + [stuck]), each("", "p"))
  expect screen.count("too little data: Church East") == 2 and screen.contains(reworked)
  expect screen.contains("Church East leaves out: detector 1 stuck on")
}

test "paused figures are worked out again for a late change of timing, up to the period's end" {
  change = at_second(each(time_at(7, 49), time_at(7, 51)), 1, :timing_change)
  page = screen_after(grown(paused_plan(), [change]))
  expect page.contains("no plan") and page.contains(reworked)
}

test "lines that rule out nothing that was counted change nothing" {
  lines = each(
    priority_at(1, time_at(7, 50, 30), time_at(7, 52)),
    vehicle(time_at(7, 30, 10), 1, :onward, "2"),
    [at_second(time_at(6, 59, 40), 1, :timing_change)],
  )

  expect screen_after(grown(paused_plan(), lines)) == screen_after(paused_plan())
}

test "priority that touches only the cycle that was running at the pause leaves the figures alone" {
  paused = paused_plan(between(with_rush(), 0, time_at(7, 51, 30)))
  expect screen_after(grown(paused, [at_second(time_at(7, 51, 40), 1, :priority(true))]))
    == screen_after(paused)
}

test "a detector that wasn't counted is named when it sticks, and the plan stays" {
  lines = chatter(church_east, "2", time_at(7, 30) * 1000, 4000)
  page = screen_after(run_on(grown(paused_plan(), lines)))
  expect page.contains("Church East leaves out: detector 2 chattering")
  expect page.contains("step 1: 10 s later, +60/h so far") and not page.contains(reworked)
}

test "a detector that stuck during the pause is named only for as long as the log says so" {
  on = at_second(time_at(7, 30), 1, :detector(:onward, "2", true))
  stuck = grown(paused_plan(), [on])
  expect warnings_in(screen_after(run_on(stuck))) == ["Church East leaves out: detector 2 stuck on"]

  late_off = at_second(time_at(7, 30, 1), 1, :detector(:onward, "2", false))
  expect screen_after(grown(stuck, [late_off])) == screen_after(paused_plan())
}

test "an interrupted cycle that was left out for its length matters only if it had a say" {
  // From 07:44, one or three of Mill's cycles stay green for a minute more.
  (long_cycles, had_a_say) = each((1, false), (3, true))
  var entries = between(with_rush(), 0, time_at(7, 51, 30)).filter(line => line.junction == 0)
  for i in 0..long_cycles {
    from = time_at(7, 44 + 2 * i, 57) * 1000
    entries.retain(line => line.event is not :lamp(_, _) or not (from <= line.at < from + 60_000))
  }

  var state = app_of(entries, street_of(["Mill"]))
  state.toggle_pause()
  expect screen_after(state).contains("cycle length varies") == had_a_say

  screen = screen_after(grown(state, priority_at(0, time_at(7, 44, 40), time_at(7, 45, 50))))
  expect screen.contains("leave as it is") and screen.contains(reworked) == had_a_say
}

test "the demo's paused plan stays as it was, until the morning is rerun" {
  var state = App.for_demo()
  state.toggle_plan()
  state.toggle_pause()
  before = screen_after(state)
  state.advance_demo(300_000)
  expect screen_after(state) == before
  expect screen_after(state, "a").contains("plan: leave as it is")
}
