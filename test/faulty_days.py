#!/usr/bin/env python3
"""Checks that days of a fault don't freeze the built program, $PROGRAM.

A faulty log has to take about as much processor time as ordinary traffic with as many lines.
"""
import time

from driver import Terminal
from inputs import DIRECTIONS, LAMP_CHANGES, write_street

SECONDS = 3 * 24 * 3600
NAMES = ["Mill", "Church"]


def lamps(names):
    return [
        (start + second, f"{name},{color},{direction}")
        for start in range(0, SECONDS, 60)
        for second, color in LAMP_CHANGES
        for name in names
        for direction in DIRECTIONS
    ]


def each_second(*events):
    """Returns these events in turn, one a second."""
    return [(second, events[second % len(events)]) for second in range(SECONDS)]


def processor_time(events, mode="live"):
    """Returns the seconds that it takes to load a log, choose a few periods and the busiest, and quit."""
    with open("log.csv", "w") as file:
        for second, event in sorted(events, key=lambda each: each[0]):
            file.write(time.strftime(f"%Y-%m-%dT%H:%M:%SZ,{event}\n", time.gmtime(second)))

    with Terminal() as screen:
        screen.wait_for(mode)
        screen.press("wwwb")
        return screen.quit()


write_street(NAMES, onward_detectors=["1"])

# Each kind of line floods the log.
floods = {
    "priority that flaps": each_second("Mill,priority-on", "Mill,priority-off"),
    "priority that flaps everywhere": each_second(
        "Mill,priority-on", "Church,priority-on", "Mill,priority-off", "Church,priority-off"
    ),
    "priority that never ends": each_second("Mill,priority-on", "Church,priority-on"),
    "priority that never begins": each_second("Mill,priority-off", "Church,priority-off"),
    "changes of timing": each_second("Mill,timing-change"),
    "a detector that stays on": each_second("Mill,on,East,1"),
}

faults = {fault: lamps(NAMES) + flood for fault, flood in floods.items()}
faults["a flashing lamp"] = lamps(["Church"]) + each_second("Mill,red,East", "Mill,amber,East")
faults["a clock that leaps and stops"] = lamps(NAMES) + [(2 * SECONDS, "Mill,red,East")] * SECONDS

traffic = each_second("Mill,on,East,1", "Mill,off,East,1")
usual = processor_time(lamps(NAMES) + traffic)
times = {fault: processor_time(events) for fault, events in faults.items()}
first_hour = [each for each in lamps(NAMES) if each[0] < 3600]
times["lamps that fall silent"] = processor_time(first_hour + traffic, "stale")
slow = {fault: round(seconds, 1) for fault, seconds in times.items() if seconds > 10 * usual + 0.5}
assert not slow, f"ordinary traffic takes {usual:.1f} s, but these take: {slow}"
