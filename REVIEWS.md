# Reviews

## 2027-01-09, at bce4d76
Two bugs, both small. Neither is in `b`, and I saw no panic.

The inputs below use TICKET.md's street, base log and rush. "The rush log" is its case 1, with a rush from 07:40 to 08:10.

### What I tried
All of it was on the built program, in a terminal.
- The ticket's cases for `b`, both pages, the help, the demo, and sizes from 1 by 1 to 300 by 100.
- 240 random logs, with lost lamp lines, priority, stuck and set-back detectors, and cycles of 2 s to 400 s. `b` agreed each time with a count that I wrote from NOTES.md, and 60 random keys after it broke nothing.
- The same log twice over, a BOM and CR LF, escape codes in a name, the years 1 and 9999, and offsets such as +05:45.
- A log that's cut short, moved away and back, or replaced by a link, a pipe or a folder while it's open.
- 40 junctions with 5.9 million lines a day. `b` took 0.3 s on a day's log, and 3.3 s on a week's.

### Bugs
**1. A lamp that repeats its color keeps old advice live.**
- Input: the base log from 07:00 to 08:00, with a rush throughout. No lamp changes after that, but Mill East reports its `red` again each minute from 08:01 to 08:20, as a status message might.
- Right answer: `stale`, and `out of date since 08:00`. README.md says so once the log "runs on for over 10 minutes after the last lamp change", and the last change was at 08:00. That's what it shows if those lines are a detector's instead.
- What it did: `30 min to 2027-01-08 08:20:00 live`, with `10 s earlier, +300/h on green` for Church. With all four lamps repeating and 60 minutes chosen, it still gave that advice and a plan at 08:50.

**2. Ordinary names are cut off, so the screen doesn't say which detector or junction it means.**
- Input: the base log at 80 by 24, with junctions `Mill Lane` and `Station Approach`, and directions `Northbound` and `Southbound`. Station Approach has `"onward_detectors": ["1", "2"]`.
- Right answer: the screen names detector 2, as in README.md's `detector out: Church Eastbound 2`. README.md says that 80 by 24 is enough.
- What it did: the table says `detector out: Station Approach N…`, and the plan `detector out: Station Approach North…`. No other line names the detector. A wider terminal is the only way to find out.
- Likewise, with the rush log and junctions `High Street / Church Road` and `High Street / Church Lane`, both rows read `High Street / Chu…` on both pages, even at 160 columns. Only its position says which junction the plan's step is for.

### For the owner to decide
These follow the written rules, but could hurt. The first two are about `b`.
1. **`b` can miss the rush, and doesn't say that it left anything out.** This is the open question in NOTES.md. One line is enough. On the rush log, where `b` should reach 08:10:
   - With a spare `priority-off` for Church at 08:30:05, it pauses at 09:00 on "leave as it is". The only sign is that 27 of Mill West's cycles count, and not 29.
   - With a `priority-on` for Church at 07:05:05 whose off was lost, it pauses at 07:30.
   - With a queue standing on Church East's detector from 07:55:43 to 07:58:44, it pauses at 07:55.
   - On another log, three 15 s priority calls in a rush of five vehicles a minute made it pick a later rush of four.
2. **`b` can advise a shift that's already been made.** Add a `timing-change` for Church at 08:30:05 to the rush log. `b` shows `10 s earlier, +300/h on green`, with no sign that Church has been retimed since. A pause is meant to ignore later changes, but README.md says only that the cycles before one "stop counting".
3. **One junction can fall silent without its advice lapsing.** With Church silent from 08:00, Mill reporting until 08:50 and 60 minutes chosen, the heading says `live`, and Church still has `10 s earlier`.
4. **The plan doesn't warn of a stuck detector far from the chosen junction.** On a street of four, with the first chosen, it moves the fourth, where an unlisted detector is stuck on, and shows no warning.

I also saw these limits, which README.md or NOTES.md already state:
- A dead lane that isn't listed turns "leave as it is" into `10 s earlier, +120/h`. A listed one that dies two minutes into the period gives `+108/h`. Neither has a warning.
- Cycles under priority get advice if the `priority-on` was in the log before a rotation, or was skipped because a late line followed a gap.
- Two lines with next year's date, 61 s apart, end the advice until they're removed.
- Correcting an earlier line to the same length isn't noticed until a restart.

## 2027-01-09, second review, at 8e97225
One new bug, and another case of bug 2 above. I saw no panic. The code hasn't changed since the first review, so its two bugs are still open. The inputs use the same street and logs.

### What I tried
All of it was on the built program, in a terminal, and in places that the first review didn't look.
- A paused screen while the log grows: 12 runs of the demo, and 40 logs of random traffic.
- The plots against the log. In 2,151 rows of 150 random logs, at random sizes, each color had the right number of dots. That included arrivals at a lamp change and a millisecond before it.
- Choosing and holding among 30 junctions across both pages, keys in a burst, keys behind the help, the mouse, NO_COLOR, and `a` over and over in the demo.
- Signals, Ctrl-Z, a closed terminal, piped input, 15 street files (most of them faulty) and 10 ways to write a time.
- Cycles that change length, alternate or drift, and wrong dates in the past.
- 300 junctions for two hours, and four for 45 days. With the plan open, they loaded in 0.8 s and 2 s, and `b` took at most 0.3 s.

### Bugs
**1. A paused plan changes by itself, even to another junction.**
- Input: the rush log up to and including 07:51:00. Press `w`, `p` and space. Then append the log's next 30 s, which has no fault and no late line.
- Right answer: the plan stays as it was, with Mill at `step 1: 10 s later, +60/h so far` and Church at `stays`. README.md says "pause to keep it while you work".
- What it did: Mill changed to `stays`, and Church to `step 1: 10 s earlier, +64/h so far`. The heading read `60 min to 2027-01-08 07:51:00  paused` throughout. Those two steps are alternatives, so someone who makes the first and then looks again is told to make the other too.
- It's common. I pressed `p` and space within about 20 s of starting the demo, in 12 runs. In 9, step 2 later changed from Market Square `3 s earlier` to Park Gate `5 s later`, and in 2 more the gains changed. A step's seconds changed in 5 of the 40 random logs.
- A pause five minutes back, by `[`, stayed as it was in the one run that I tried.

**2. The warning doesn't name a third stuck detector.** This is like bug 2 above, but with short names.
- Input: the base log at 80 by 24, with directions `Eastbound` and `Westbound`. At 08:40:00, detectors 2, 3 and 4 at Church Eastbound turn on and stay on, as if their card had failed.
- Right answer: all three are named, since README.md says that 80 by 24 is enough.
- What it did: `Church Eastbound leaves out: detector 2 stuck on, detector 3 stuck on, detector…`.

### For the owner to decide
These follow NOTES.md, but could hurt.
1. **After a change of cycle length, advice for the old timing stays `live`.** Take the base log with a rush from 07:00 to 08:00. Every lamp then runs 90 s cycles, green from 45 s to 87 s, with no `timing-change` line, as a controller's timetable might do. Each approach has a vehicle at 60 s, and Church East has six more at 80 s to 85 s. At 08:18, after 12 new cycles, the table still says `60 s` and `10 s earlier, +300/h on green`. On the new timing, the program's own estimate for that shift is -240/h. The only signs are the `?` marks and the number of cycles that count. Should advice be held back when the newest cycles are all of another length?
2. **Cycles that alternate in length get advice from half of the traffic.** With 50 s and 70 s cycles in turn, as when a crossing is served every other time, only the short ones count. It advised a gain of 288/h, for a shift that takes ten vehicles out of green in each long cycle and brings five into it in each short one.
3. **A detector that pulses steadily is taken for traffic.** On the rush log, let a detector 2 at Church East turn on once a second from 08:20. That's 3,600 an hour in one lane, but under the limit for chatter. `b` pauses at 09:00 and not 08:10, with no warning. If one at Church West pulses only from :18 to :29 of each minute, "leave as it is" becomes `12 s earlier, +720/h on green`.
4. **A wrong date in the past isn't caught at the log's start.** README.md says that "a single wrong line at the very start is still caught by the next", but that holds only for a later date.
   - Put `2026-01-08T07:02:00Z,Mill,red,East` before the log of the ticket's case 7. Nothing is reported, and `b` pauses at 07:30 where it should do nothing. With 2028, the line is skipped.
   - If the second line is the one with the old date, the good first line is skipped as "far ahead". When that was a `priority-on`, the cycles under priority got advice.
5. **Copying a longer log over the old one can end a pause.** If the file is empty for a moment (I left it so for 0.4 s), the screen goes live and the plan is replaced, with no message. Renaming the new copy into place keeps the pause.
