# Notes

## Rules that must always hold
1. Every arrival belongs to exactly one cycle and one lamp color.
2. Paused or not, a cycle that emergency priority interrupted never influences advice.
3. Paused or not, a reading from a stuck detector never influences advice.
4. A suggested shift leaves the length and order of all signal phases unchanged.
5. I'm never advised to make a shift that, by the estimate, loses more vehicles in the other direction or at the next junctions than it gains. For a plan, that goes for the whole of it, and a stage on the way may lose vehicles.
6. Every line that isn't blank or a comment is kept, reported as skipped, or still waiting. One that can't be used doesn't stop the screen.
7. I'm never advised to make a shift whose estimate lacks a detector that I listed.
8. A plan never moves a junction that's held or has no advice.
9. A plan that moves anything gains vehicles by the estimate, and no fewer than the table's suggestion for any junction that may move.
10. Once `b` has found a period, the plots, the advice and the plan are just those of a screen that's moved to that time.
11. For the same log and length of period, `b` picks the same period wherever I was, and whichever junctions are chosen or held.
12. A paused screen's advice and plan never change as the log grows without telling me.
13. Advice never rests on a retimed junction's earlier cycles without a warning.

## Other rules
### Cycles
- A cycle runs from one red to the next. If a red is missing from the log, the green after an amber begins a cycle, which doesn't count.
- A vehicle that arrives just as the lamp changes meets the new color. Amber isn't green.
- A detection from before the lamp's first report has no known color. It isn't an arrival, and the screen says how many there were.
- A cycle counts once it's wholly inside the period and its junction's clock is 5 s past its end.
- A cycle doesn't count if it has no red or no green, or if its length is over 10% from the median of those that could count.
- Priority takes out every cycle that it touches, even just as it ends, in both directions, and at the next junctions, those from such a cycle's start until its last traffic arrives. It lasts until its `priority-off`. An off that doesn't follow an on goes back to the junction's last priority line, or to the start of the log. So a spare off, as at a controller's restart, costs five cycles of advice and the history before it.
- A rotated log starts with no priority. Priority that's still running then, or whose on was skipped, isn't known until its off.
- A `timing-change` takes out the earlier cycles at its junction, and those that its earlier traffic reaches at the next ones.

### Detectors
- A detector is stuck if it stays on for more than 3 minutes, or turns on 10 times within 5 seconds. One that's stuck off just gives no readings.
- A detector that's stuck at any time in the period, or within 5 s of it, is left out for the whole period. For one that's set back, the period starts earlier by its drive to the stop line.
- A reading doesn't count until its detector has turned off. A second `on` with no `off` between isn't another vehicle.
- A list of detectors is refused if it repeats a name, or has one that's empty, holds a comma or a line break, or begins or ends with a space.

### Advice
- A small shift is up to 15 seconds either way, in whole seconds.
- The estimate for the next junction supposes that all of its arrivals move with the shift. That's right for a queue that a green releases, and overstates it for vehicles that never stopped. Side streets and queue lengths aren't modeled.
- The suggestion is the shift with the largest total gain per hour, among those for which that total is at least three standard deviations above chance. So a direction with few cycles that count raises the bar. A tie goes to the smaller shift, and then to the earlier.
- There's no advice, and no total, unless both directions here and at the next junctions each have five cycles that count and a vehicle in them. So one-way streets get none.
- Nor is there any if a listed detector of those approaches is out, as one in a lane with no traffic would be. The plots and each approach's own estimate stay.
- Nor is there any if the median cycle lengths of those approaches differ by more than half a second. So in a log of whole seconds, they have to be equal.
- Nor is there any if, on one of those approaches, three or more of the period's newest six cycles that could count but for their length are left out for it. A cycle with no red or no green isn't among the six.
- The table gives the first of those four reasons that applies. It takes the approaches in the order onward, back, next onward and next back, and detectors in their list's order.

### The plan
- A junction may move if it isn't held, and its advice is a shift or "leave as it is". A plan gives each of those a small shift, or none.
- An approach's lamps slide against its traffic by its own junction's shift, less that of the junction which the traffic comes from, if there is one. That may reach 30 s. The total adds every approach's hourly gain once, from the same cycles and readings as the table's, rounded the same way.
- A plan's score is its total less 60 for each junction that it moves, and is never shown. The highest score of all wins, counting the plan that moves nothing. A tie goes to fewer junctions moved, then fewer seconds in all, then the earlier shift at the first junction where they differ.
- That plan is offered if its total is at least three standard deviations above chance, over all of the approaches. Otherwise the plan is the table's suggestion with the largest gain among the junctions that may move, the first listed in a tie. Failing that, nothing moves.
- Each step is the remaining move that gives the largest total together with the steps before it, the first listed in a tie.
- A junction's row gives the first that applies of `held`, the table's reason for giving no advice, its step and `stays`.
- Holds change only the plan. They last until I quit, even if the log is rotated or the demo is rerun. Until the log has a line, the page has no rows, so it says `no plan` and `h` does nothing.
- The plan's page keeps every warning, including what the chosen junction's approaches leave out.

### A pause
- A paused screen keeps the figures for the lines that had been read when its period was chosen, even if the log was still loading. Late lines don't add to them.
- They're worked out again if priority or a timing change now takes out a cycle that counted, here or from the junction before, or if a detector that had a reading counted is now stuck in the period.
- So they are if it takes out a cycle that was left out for its length, but only where that changes which cycles count, or whether the length varies. Otherwise such a cycle would go on influencing advice, against rule 2.
- Priority that touches only the cycle that was running at the pause leaves the figures alone.
- A stuck detector that had no reading counted is named, and changes nothing else.
- A `timing-change` at the period's very end is in the period. The list of junctions retimed after it takes one line, and ends like `and 3 more` if it doesn't fit.
- A line that's waiting as a leap isn't known yet, so even a `timing-change` brings no warning until it's kept.
- A `b` that finds no period keeps the figures and the warning. `a` in the demo works them out afresh.

### The busiest period
- `b` looks at the periods of the chosen length that end on a whole five minutes, as times are shown. They start no earlier than the first lamp change, and end no later than the present.
- The busiest has the most arrivals, over every junction and both directions, and a tie goes to the later. An arrival at a period's very start is in it, and one at its very end isn't. If no period fits, or none has an arrival that counts, `b` does nothing.
- It doesn't count a reading that hasn't ended, a detector that's left out of that period as stuck, or an arrival in a cycle that priority interrupted. Every other arrival counts, even in a cycle that advice leaves out, or at a junction whose lines haven't yet reached its time.
- Pressed while the log is loading, it waits for the rest, and uses the length that was chosen at the press. Pausing or moving the period calls that off, as does a log that's rotated or can't be read.

### The log
- The log is in the program's own format, which README.md gives. A real controller's log has to be converted.
- A junction's clock is its newest lamp change outside a cycle that priority interrupted, and the present is the latest of those clocks. A lamp's first report is a change. No detector's line moves a clock, and nor does a line that repeats its lamp's color, though that's kept and tells the time as a detector's does. While no junction has a clock, no cycle counts, and the present is the newest line.
- A live period starts 15, 30 or 60 minutes before the present, and runs on to the newest line. A pause ends it at the present, and moving back stops at the first lamp change.
- Unless it's paused, the screen is stale while the newest kept line is more than 10 minutes past the present. Every junction's advice is then out of date, whatever else applies, with no suggestion and no total. The plots and each approach's own estimate stay. The computer's clock plays no part.
- A line that rule 2 or 3 leaves out can't move the period or make a cycle count, but it still tells the time. It can show that a detector at its junction has now been on for 3 minutes, make the screen stale, and confirm or cancel a leap.
- Times are shown with the newest line's offset from UTC.
- A line is read once its line break has been written. Fields can't be quoted.
- A line is skipped if it's older than the last from its own lamp or detector. Priority and timing changes are accepted however late they come.
- A line leaps if it's more than 10 minutes ahead of the newest that's kept. It waits, with the lines after it, until one comes that's at least a minute later than it. They're then taken in the log's order, and that line is judged afresh. If a line comes first that doesn't leap, or is more than 10 minutes behind the first that waits, all that wait are skipped as far ahead. So after a real gap, a late line from before it costs up to a minute of good lines, which may include priority.
- Until a line has been kept, each waits only for the next, and is skipped if that one is more than 10 minutes behind it.
- The log has to be a regular file. If it's rotated or rewritten, the screen starts over from the new one. That's told by the last 256 bytes that were read, so an earlier correction that keeps the file's length needs a restart. All of its readings are kept in memory until then.

### Names
- Where a table is short of room, its suggestions and steps come first. A junction's name then gets up to 18 columns and a direction's 12, then the reasons for having no advice get theirs, and the names get the rest.
- On the plan's page, the `chosen:` line also gives the reason for a junction whose row says `held`.

### The demo
- It starts with half an hour recorded, and runs at four times real speed.
