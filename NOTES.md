# Notes

## Rules that must always hold
1. Every arrival belongs to exactly one cycle and one lamp color.
2. Paused or not, a cycle that emergency priority interrupted never influences advice.
3. Paused or not, a reading from a stuck detector never influences advice.
4. A suggested shift leaves the length and order of all signal phases unchanged.
5. By the estimate, a suggested shift gains more vehicles than it loses, over both directions and the next junctions. So does a whole plan that moves anything, and it gains no fewer than the suggestion for any junction that may move.
6. A plan never moves a junction that's held or has no advice.
7. No shift is advised on an estimate that lacks a listed detector.
8. Every line that isn't blank or a comment is kept, reported as skipped, or still waiting. One that can't be used doesn't stop the screen.
9. The period that `b` picks depends only on the log and the length of period, and its figures are those of a screen that's moved to that time.
10. A paused screen's advice and plan never change as the log grows without a warning.
11. Advice never rests on a retimed junction's earlier cycles without a warning.

## Other rules
### The log
- A line is read once its line break has been written. Fields can't be quoted.
- A line is skipped if it's older than the last from its own lamp or detector. Priority and timing changes are accepted however late they come.
- A line leaps if it's more than 10 minutes ahead of the newest that's kept. It waits with the lines after it, and they have no effect, until one comes that's at least a minute later than it. They're then taken in the log's order, and that line is judged afresh. If a line comes first that doesn't leap, or is more than 10 minutes behind the first that waits, all that wait are skipped as far ahead.
- Until a line has been kept, each waits only for the next, and is skipped if that one is more than 10 minutes behind it.
- The log has to be a regular file. If it's rotated or rewritten, which is told by the last 256 bytes that were read, the screen starts over from the new one, live and with no priority.

### Time
- A junction's clock is its newest lamp change outside a cycle that priority interrupted, and the present is the latest of those clocks. A lamp's first report is a change, and a repeat of its color isn't. While no junction has a clock, no cycle counts, and the present is the newest line.
- A live period starts its chosen length before the present, and runs on to the newest line. Space ends it at the present, and moving back stops at the first lamp change.
- Unless it's paused, the screen is `stale` while the newest kept line is more than 10 minutes past the present. The computer's clock plays no part.
- A line that moves no clock still tells the time, even if rule 2 or 3 leaves it out. It can show that a detector at its junction has now been on for 3 minutes, make the screen stale, and confirm or cancel a leap.
- Times are shown with the newest line's offset from UTC.

### Cycles
- A cycle runs from one red to the next. If a red is missing from the log, the green after an amber begins a cycle.
- A vehicle that arrives just as the lamp changes meets the new color. Amber isn't green.
- A detection from before the lamp's first report has no known color. It isn't an arrival, and the screen says how many there were.
- A cycle could count once it's wholly inside the period and its junction's clock is 5 s past its end, if it has a red and a green. It counts if its length is within 10% of the median of those that could.
- Priority takes out every cycle that it touches, even just as it ends, in both directions, and at the next junctions, those from such a cycle's start until its last traffic arrives. It lasts until its `priority-off`. An off that doesn't follow an on goes back to the junction's last priority line, or to the start of the log.
- A `timing-change` up to the period's very end takes out the earlier cycles at its junction, and those that its earlier traffic reaches at the next ones.

### Detectors
- A detector is stuck if it stays on for more than 3 minutes, or turns on 10 times within 5 seconds. One that's stuck off just gives no readings.
- A detector that's stuck at any time in the period, or within 5 s of it, is left out for the whole period. For one that's set back, the period starts earlier by its drive to the stop line.
- A reading doesn't count until its detector has turned off. A second `on` with no `off` between isn't another vehicle.
- A listed detector is out if it has no sound reading in its approach's cycles that count, as in a lane with no traffic.
- A list of detectors is refused if it repeats a name, or has one that's empty, holds a comma or a line break, or begins or ends with a space.

### Advice
- Shifts are in whole seconds. A junction's estimate uses four approaches, where the street has them: onward, back, next onward and next back. Each one's hourly gain is rounded toward zero before they're added.
- The suggestion is the shift with the largest total, among those whose total is at least three standard deviations above chance. A tie goes to the smaller shift, and then to the earlier. With no such shift, the advice is "leave as it is".
- A junction has plots and each approach's own estimate, but no advice and no total, for the first of these reasons that applies. Approaches are taken in the order above, and detectors in their list's order.
  1. `out of date since 08:30`: the screen is stale.
  2. `too little data`: an approach lacks five cycles that count, or a vehicle in them.
  3. `detector out`: an approach has a listed detector that's out.
  4. `cycle lengths don't match`: the approaches' median lengths differ by more than half a second.
  5. `cycle length varies`: on one approach, three or more of the newest six cycles that could count are left out for their length.

### The plan
- The plan is for the same period, cycles and readings as the advice. A junction may move if it isn't held, and its advice is a shift or "leave as it is". If none may, there's `no plan`.
- An approach's lamps slide against its traffic by its own junction's shift, less that of the junction which the traffic comes from, if there is one. That may reach 30 s. The total adds every approach's hourly gain once.
- A plan's score is its total less 60 for each junction that it moves, since visits take time, and is never shown. The highest score of all wins, counting the plan that moves nothing. A tie goes to fewer junctions moved, then fewer seconds in all, then the earlier shift at the first junction where they differ.
- That plan is offered if its total is at least three standard deviations above chance, over all of the approaches. Otherwise the plan is the suggestion with the largest gain among the junctions that may move, the first listed in a tie. Failing that, nothing moves.
- Each step is the remaining move that gives the largest total together with the steps before it, the first listed in a tie.
- A junction's row gives the first that applies of `held`, its reason for having no advice, its step and `stays`.
- Holds affect only the plan, and last until you quit, even if the log is rotated or the demo is rerun. Until the log has a line, the page has no rows, so it says `no plan` and `h` does nothing.

### A pause
- A pause keeps the plots' arrivals and every figure as they were for the lines that had been read when its period was chosen, even if the log was still loading. Another page, junction, trial shift or hold uses the same figures.
- Moving the period, changing its length, a `b` that finds a period and `a` in the demo each work the figures out afresh from the whole log, and so begin the pause again, unless the move goes live.
- The figures are worked out again, and then kept again, if a detector that had a reading counted is now stuck in the period, or if priority or a timing change now takes out a cycle that counted. For a cycle that was left out for its length, that happens only if it changes which cycles count, or whether the length varies. The screen then warns `worked out again since the pause`, until the pause ends.
- Priority that touches only the cycle that was running at the pause leaves the figures alone. So does a stuck detector that had no reading counted, though it's named.
- The junctions that have a `timing-change` after the period's end are listed as `retimed since this period`, in the street's order.

### The busiest period
- `b` looks at the periods of the chosen length that end on a whole five minutes, as times are shown. They start no earlier than the first lamp change, and end no later than the present.
- The busiest has the most arrivals, over every junction and both directions, and a tie goes to the later. An arrival at a period's very start is in it, and one at its very end isn't. If no period fits, or none has an arrival that counts, `b` does nothing.
- It doesn't count a reading that hasn't ended, a detector that's left out of that period as stuck, or an arrival in a cycle that priority interrupted. Every other arrival counts, even in a cycle that advice leaves out, or at a junction whose lines haven't yet reached its time.
- Pressed while the log is loading, it waits for the rest, and uses the length that was chosen at the press. Space or moving the period calls that off, as does a log that's rotated or can't be read.

### The screen
- Both pages warn, in this order, of what the chosen junction's estimate leaves out, retimed junctions, figures that were worked out again, a log that can't be read, and skipped lines.
- Warnings about detectors run on to more lines, and the plots give way to them. The list of retimed junctions takes one line, and ends like `and 3 more` if it doesn't fit.
- A name is cut only where the terminal is too narrow. A table's suggestions and steps come first. A junction's name then gets up to 18 columns and a direction's 12, then the reasons for having no advice get theirs, and the names get the rest.
- If the chosen junction's row doesn't have the whole of its name, or of its reason for having no advice, as when it says `held`, a `chosen:` line below the table gives both. That runs on to more lines if it has to.
- The demo starts with half an hour recorded, and runs at four times real speed.
