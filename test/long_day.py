#!/usr/bin/env python3
"""Runs the built program, $PROGRAM, on a pseudo-terminal, with a day's log of a dozen junctions.

The log has about a million lines, and then grows while the program follows it.
"""
import fcntl
import json
import os
import pty
import re
import select
import struct
import subprocess
import termios
import time

NAMES = [f"J{number}" for number in range(12)]


def cycle_at(minute):
    """Returns the lines for one 60 s cycle. Traffic meets green, but is 7 s early going east at J1."""
    stamp = f"2027-01-08T{minute // 60:02}:{minute % 60:02}"
    events = []
    for name in NAMES:
        for direction in ["East", "West"]:
            for second, color in [(0, "red"), (30, "green"), (57, "amber")]:
                events.append((f"{second:02}.0", f"{name},{color},{direction}"))
            first = 23 if (name, direction) == ("J1", "East") else 37
            for car in range(12):
                second, lane = first + car, car % 2
                events.append((f"{second:02}.0", f"{name},on,{direction},{lane}"))
                events.append((f"{second:02}.4", f"{name},off,{direction},{lane}"))
    return "".join(f"{stamp}:{second}Z,{event}\n" for second, event in sorted(events))


def wait_for(*texts):
    """Has the screen redrawn with Ctrl-L until it shows all of these."""
    deadline = time.monotonic() + 50
    while True:
        os.write(keyboard, b"\x0c")
        output = b""
        while select.select([keyboard], [], [], 0.1)[0] and len(output) < 1 << 16:
            output += os.read(keyboard, 1 << 16)
        screen = " ".join(re.sub(r"\x1b\[[0-9;?]*[a-zA-Z]", " ", output.decode(errors="replace")).split())
        if all(text in screen for text in texts):
            return
        assert time.monotonic() < deadline, f"it didn't show {texts}, but {screen}"


with open("street.json", "w") as file:
    lanes = {"onward_detectors": ["0", "1"], "back_detectors": ["0", "1"]}
    junctions = [{"name": name, "travel_seconds": 30, **lanes} for name in NAMES]
    json.dump({"name": "Long Road", "onward": "East", "back": "West", "junctions": junctions}, file)

with open("log.csv", "w") as file:
    file.writelines(cycle_at(minute) for minute in range(1439))

keyboard, terminal = pty.openpty()
fcntl.ioctl(terminal, termios.TIOCSWINSZ, struct.pack("4H", 24, 80, 0, 0))
modes = termios.tcgetattr(terminal)
command = [os.environ["PROGRAM"], "follow", "street.json", "log.csv"]
program = subprocess.Popen(command, stdin=terminal, stdout=terminal)
try:
    wait_for("23:58:57 live", "J1 60 s 42% 100% 7 s earlier, +420/h on green")

    with open("log.csv", "a") as file:
        file.write("2027-01-08T23:50:10Z,J1,priority-on\n2027-01-08T23:50:20Z,J1,priority-off\n")
        file.write("not a reading\n" + cycle_at(1439))

    os.write(keyboard, b"\x1b[B")
    wait_for("23:59:57 live", "23:59 ~", "28 of 31 cycles count", "1 line skipped")

    os.write(keyboard, b"{" * 12)
    wait_for("11:59:57 paused", "29 of 31 cycles count")

    # The pause outlasts a later change of timing, but not priority in one of its cycles.
    with open("log.csv", "a") as file:
        file.write("2027-01-08T12:30:00Z,J1,timing-change\n")

    wait_for("retimed since this period: J1", "29 of 31 cycles count", "7 s earlier, +420/h on green")

    with open("log.csv", "a") as file:
        file.write("2027-01-08T11:50:10Z,J1,priority-on\n2027-01-08T11:50:20Z,J1,priority-off\n")

    wait_for("worked out again since the pause", "28 of 31 cycles count")

    # It can't end while the terminal's buffer is full.
    os.write(keyboard, b"q")
    deadline = time.monotonic() + 10
    while program.poll() is None and time.monotonic() < deadline:
        if select.select([keyboard], [], [], 0.1)[0]:
            os.read(keyboard, 1 << 16)

    assert program.poll() == 0
    assert termios.tcgetattr(terminal) == modes, "the terminal wasn't put back"
finally:
    program.kill()
