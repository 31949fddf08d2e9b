#!/usr/bin/env python3
"""Checks that days of a fault don't freeze the built program, $PROGRAM.

A faulty log has to take about as much processor time as ordinary traffic with as many lines.
"""
import fcntl
import json
import os
import pty
import select
import struct
import subprocess
import termios
import time

SECONDS = 3 * 24 * 3600
NAMES = ["Mill", "Church"]


def lamps(names):
    return [
        (start + second, f"{name},{color},{direction}")
        for start in range(0, SECONDS, 60)
        for second, color in [(0, "red"), (30, "green"), (57, "amber")]
        for name in names
        for direction in ["East", "West"]
    ]


def each_second(*events):
    """Returns these events in turn, one a second."""
    return [(second, events[second % len(events)]) for second in range(SECONDS)]


def processor_time(events, mode=b"live"):
    """Returns the seconds that it takes to load a log, choose a few periods and the busiest, and quit."""
    with open("log.csv", "w") as file:
        for second, event in sorted(events, key=lambda each: each[0]):
            file.write(time.strftime(f"%Y-%m-%dT%H:%M:%SZ,{event}\n", time.gmtime(second)))

    keyboard, terminal = pty.openpty()
    fcntl.ioctl(terminal, termios.TIOCSWINSZ, struct.pack("4H", 24, 80, 0, 0))
    command = [os.environ["PROGRAM"], "follow", "street.json", "log.csv"]
    program = subprocess.Popen(command, stdin=terminal, stdout=terminal)
    deadline = time.monotonic() + 50

    def read():
        assert time.monotonic() < deadline, "the screen froze"
        return os.read(keyboard, 1 << 16) if select.select([keyboard], [], [], 0.02)[0] else b""

    try:
        while mode not in read():
            os.write(keyboard, b"\x0c")  # Ctrl-L redraws all of the screen.

        before = os.times()
        os.write(keyboard, b"wwwbq")
        while program.poll() is None:
            read()

        assert program.returncode == 0
        after = os.times()
        return sum(after[2:4]) - sum(before[2:4])
    finally:
        program.kill()


with open("street.json", "w") as file:
    junctions = [{"name": name, "travel_seconds": 30, "onward_detectors": ["1"]} for name in NAMES]
    json.dump({"name": "High Street", "onward": "East", "back": "West", "junctions": junctions}, file)

# Each kind of line floods the log.
floods = {
    "priority that flaps": each_second("Mill,priority-on", "Mill,priority-off"),
    "priority that flaps everywhere": each_second(
        "Mill,priority-on", "Church,priority-on", "Mill,priority-off", "Church,priority-off"
    ),
    "priority that never ends": each_second("Mill,priority-on", "Church,priority-on"),
    "priority that never begins": each_second("Mill,priority-off", "Church,priority-off"),
    "changes of timing": each_second("Mill,timing-change"),
    "a detector that stays on": each_second("Mill,on,East,1"),
}

faults = {fault: lamps(NAMES) + flood for fault, flood in floods.items()}
faults["a flashing lamp"] = lamps(["Church"]) + each_second("Mill,red,East", "Mill,amber,East")
faults["a clock that leaps and stops"] = lamps(NAMES) + [(2 * SECONDS, "Mill,red,East")] * SECONDS

traffic = each_second("Mill,on,East,1", "Mill,off,East,1")
usual = processor_time(lamps(NAMES) + traffic)
times = {fault: processor_time(events) for fault, events in faults.items()}
first_hour = [each for each in lamps(NAMES) if each[0] < 3600]
times["lamps that fall silent"] = processor_time(first_hour + traffic, b"stale")
slow = {fault: round(seconds, 1) for fault, seconds in times.items() if seconds > 10 * usual + 0.5}
assert not slow, f"ordinary traffic takes {usual:.1f} s, but these take: {slow}"
