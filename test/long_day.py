#!/usr/bin/env python3
"""Runs the built program, $PROGRAM, on a pseudo-terminal, with a day's log of a dozen junctions.

The log has about a million lines, and then grows while the program follows it.
"""
from driver import DOWN, Terminal
from inputs import append_to_log, minutes_of_day, write_street

NAMES = [f"J{number}" for number in range(12)]


def first_car(name, direction):
    """Traffic meets green, but is 7 s early going east at J1."""
    return 23 if (name, direction) == ("J1", "East") else 37


write_street(NAMES, onward_detectors=["0", "1"], back_detectors=["0", "1"])
*earlier, last_minute = minutes_of_day(NAMES, first_car)
append_to_log(*earlier)

with Terminal() as screen:
    screen.wait_for("23:58:57 live", "J1 60 s 42% 100% 7 s earlier, +420/h on green")

    append_to_log("2027-01-08T23:50:10Z,J1,priority-on\n2027-01-08T23:50:20Z,J1,priority-off\n")
    append_to_log("not a reading\n", last_minute)
    screen.press(DOWN)
    screen.wait_for("23:59:57 live", "23:59 ~", "28 of 31 cycles count", "1 line skipped")

    screen.press("{" * 12)
    screen.wait_for("11:59:57 paused", "29 of 31 cycles count")

    # The pause outlasts a later change of timing, but not priority in one of its cycles.
    append_to_log("2027-01-08T12:30:00Z,J1,timing-change\n")
    screen.wait_for(
        "retimed since this period: J1", "29 of 31 cycles count", "7 s earlier, +420/h on green"
    )

    append_to_log("2027-01-08T11:50:10Z,J1,priority-on\n2027-01-08T11:50:20Z,J1,priority-off\n")
    screen.wait_for("worked out again since the pause", "28 of 31 cycles count")
    screen.quit()
