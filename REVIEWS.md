# Reviews

## 2027-01-09, at bce4d76
Two bugs, both small. Neither is in `b`, and I saw no panic.

The inputs below use TICKET.md's street, base log and rush. "The rush log" is its case 1, with a rush from 07:40 to 08:10.

### What I tried
All of it was on the built program, in a terminal.
- The ticket's cases for `b`, both pages, the help, the demo, and sizes from 1 by 1 to 300 by 100.
- 240 random logs, with lost lamp lines, priority, stuck and set-back detectors, and cycles of 2 s to 400 s. `b` agreed each time with a count that I wrote from NOTES.md, and 60 random keys after it broke nothing.
- The same log twice over, a BOM and CR LF, escape codes in a name, the years 1 and 9999, and offsets such as +05:45.
- A log that's cut short, moved away and back, or replaced by a link, a pipe or a folder while it's open.
- 40 junctions with 5.9 million lines a day. `b` took 0.3 s on a day's log, and 3.3 s on a week's.

### Bugs
**1. A lamp that repeats its color keeps old advice live.**
- Input: the base log from 07:00 to 08:00, with a rush throughout. No lamp changes after that, but Mill East reports its `red` again each minute from 08:01 to 08:20, as a status message might.
- Right answer: `stale`, and `out of date since 08:00`. README.md says so once the log "runs on for over 10 minutes after the last lamp change", and the last change was at 08:00. That's what it shows if those lines are a detector's instead.
- What it did: `30 min to 2027-01-08 08:20:00 live`, with `10 s earlier, +300/h on green` for Church. With all four lamps repeating and 60 minutes chosen, it still gave that advice and a plan at 08:50.

**2. Ordinary names are cut off, so the screen doesn't say which detector or junction it means.**
- Input: the base log at 80 by 24, with junctions `Mill Lane` and `Station Approach`, and directions `Northbound` and `Southbound`. Station Approach has `"onward_detectors": ["1", "2"]`.
- Right answer: the screen names detector 2, as in README.md's `detector out: Church Eastbound 2`. README.md says that 80 by 24 is enough.
- What it did: the table says `detector out: Station Approach N…`, and the plan `detector out: Station Approach North…`. No other line names the detector. A wider terminal is the only way to find out.
- Likewise, with the rush log and junctions `High Street / Church Road` and `High Street / Church Lane`, both rows read `High Street / Chu…` on both pages, even at 160 columns. Only its position says which junction the plan's step is for.

### For the owner to decide
These follow the written rules, but could hurt. The first two are about `b`.
1. **`b` can miss the rush, and doesn't say that it left anything out.** This is the open question in NOTES.md. One line is enough. On the rush log, where `b` should reach 08:10:
   - With a spare `priority-off` for Church at 08:30:05, it pauses at 09:00 on "leave as it is". The only sign is that 27 of Mill West's cycles count, and not 29.
   - With a `priority-on` for Church at 07:05:05 whose off was lost, it pauses at 07:30.
   - With a queue standing on Church East's detector from 07:55:43 to 07:58:44, it pauses at 07:55.
   - On another log, three 15 s priority calls in a rush of five vehicles a minute made it pick a later rush of four.
2. **`b` can advise a shift that's already been made.** Add a `timing-change` for Church at 08:30:05 to the rush log. `b` shows `10 s earlier, +300/h on green`, with no sign that Church has been retimed since. A pause is meant to ignore later changes, but README.md says only that the cycles before one "stop counting".
3. **One junction can fall silent without its advice lapsing.** With Church silent from 08:00, Mill reporting until 08:50 and 60 minutes chosen, the heading says `live`, and Church still has `10 s earlier`.
4. **The plan doesn't warn of a stuck detector far from the chosen junction.** On a street of four, with the first chosen, it moves the fourth, where an unlisted detector is stuck on, and shows no warning.

I also saw these limits, which README.md or NOTES.md already state:
- A dead lane that isn't listed turns "leave as it is" into `10 s earlier, +120/h`. A listed one that dies two minutes into the period gives `+108/h`. Neither has a warning.
- Cycles under priority get advice if the `priority-on` was in the log before a rotation, or was skipped because a late line followed a gap.
- Two lines with next year's date, 61 s apart, end the advice until they're removed.
- Correcting an earlier line to the same length isn't noticed until a restart.
