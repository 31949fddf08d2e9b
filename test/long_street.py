#!/usr/bin/env python3
"""Runs the built program, $PROGRAM, with a day's log of 40 junctions, and uses the plan and b.

The log has to load about as fast with the plan open as without, and its keys have to be quick.
"""
from driver import DOWN, Terminal
from inputs import append_to_log, minutes_of_day, write_street

NAMES = [f"J{number}" for number in range(40)]


def first_car(name, direction):
    """Going east, traffic is just in time, but 7 s early at J37."""
    return 37 if direction == "West" else 23 if name == "J37" else 30


def run(*script):
    """Types each step's keys and waits for its text. Returns the seconds of processor time used."""
    with Terminal() as screen:
        screen.wait_for("Long Road")
        for keys, text in script:
            screen.press(keys)
            screen.wait_for(text)
        return screen.quit()


write_street(NAMES)
minutes = minutes_of_day(NAMES, first_car)

# One more vehicle makes this the busiest time.
minutes[8 * 60] += "2027-01-08T08:00:58Z,J9,on,West,0\n2027-01-08T08:00:59Z,J9,off,West,0\n"
append_to_log(*minutes)

LOADED = "23:59:57 live"
closed = run(("", LOADED))
opened = run(("p", LOADED), ("", "plan: +420/h on green, moving 3 junctions"))
assert opened < 2 * closed + 0.5, f"it loads in {closed:.1f} s, but {opened:.1f} s with the plan open"

# Over an hour's period, the last junction is held and freed 25 times, and then held.
holds = "wp" + DOWN * 39 + "h" * 51
with_holds = run(("", LOADED), (holds + " ", "paused"), ("", "plan: leave as it is"))
each_hold = (with_holds - closed) / 51
assert each_hold < 0.1, f"a hold takes {each_hold:.2f} s"

# The longest period is the most work. It's searched for five times, with the plan open.
with_searches = run(("", LOADED), ("wpbbbbb]", "60 min to 2027-01-08 09:05:00 paused"))
each_search = (with_searches - closed) / 5
assert each_search < 1, f"b takes {each_search:.2f} s"

# Pressed as soon as the screen opens, b still searches the whole log.
run(("b", "30 min to 2027-01-08 08:30:00 paused"))

print(f"{closed:.2f} s to load, {opened:.2f} s with the plan open, and {each_hold:.3f} s for a hold")
print(f"{each_search:.2f} s for b")
