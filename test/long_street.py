#!/usr/bin/env python3
"""Runs the built program, $PROGRAM, with a day's log of 40 junctions, and uses the plan and b.

The log has to load about as fast with the plan open as without, and its keys have to be quick.
"""
import fcntl
import json
import os
import pty
import re
import select
import struct
import subprocess
import termios
import time

NAMES = [f"J{number}" for number in range(40)]


def one_cycle():
    """Returns a minute's lines. Going east, traffic is just in time, but 7 s early at J37."""
    events = []
    for name in NAMES:
        for direction in ["East", "West"]:
            for second, color in [(0, "red"), (30, "green"), (57, "amber")]:
                events.append((f"{second:02}.0", f"{name},{color},{direction}"))
            first = 37 if direction == "West" else 23 if name == "J37" else 30
            for car in range(12):
                second, lane = first + car, car % 2
                events.append((f"{second:02}.0", f"{name},on,{direction},{lane}"))
                events.append((f"{second:02}.4", f"{name},off,{direction},{lane}"))
    return "".join(f"MINUTE:{second}Z,{event}\n" for second, event in sorted(events))


def run(*script):
    """Types each step's keys and waits for its text. Returns the seconds of processor time used."""
    keyboard, terminal = pty.openpty()
    fcntl.ioctl(terminal, termios.TIOCSWINSZ, struct.pack("4H", 24, 80, 0, 0))
    command = [os.environ["PROGRAM"], "follow", "street.json", "log.csv"]
    before = os.times()
    program = subprocess.Popen(command, stdin=terminal, stdout=terminal)
    deadline = time.monotonic() + 50

    def read():
        assert time.monotonic() < deadline, "the screen froze, or didn't show what it should"
        output = b""
        while select.select([keyboard], [], [], 0.05)[0] and len(output) < 1 << 14:
            output += os.read(keyboard, 1 << 16)
        return " ".join(re.sub(r"\x1b\[[0-9;?]*[a-zA-Z]", " ", output.decode(errors="replace")).split())

    try:
        for keys, text in [("", "Long Road"), *script]:
            os.write(keyboard, keys.encode())
            while text not in read():
                os.write(keyboard, b"\x0c")  # Ctrl-L redraws all of the screen.

        os.write(keyboard, b"q")
        while program.poll() is None:
            read()

        assert program.returncode == 0
        return sum(os.times()[2:4]) - sum(before[2:4])
    finally:
        program.kill()


with open("street.json", "w") as file:
    junctions = [{"name": name, "travel_seconds": 30} for name in NAMES]
    json.dump({"name": "Long Road", "onward": "East", "back": "West", "junctions": junctions}, file)

with open("log.csv", "w") as file:
    lines = one_cycle()
    for minute in range(1440):
        file.write(lines.replace("MINUTE", f"2027-01-08T{minute // 60:02}:{minute % 60:02}"))
        if minute == 8 * 60:  # One more vehicle makes this the busiest time.
            file.write("2027-01-08T08:00:58Z,J9,on,West,0\n2027-01-08T08:00:59Z,J9,off,West,0\n")

LOADED = "23:59:57 live"
closed = run(("", LOADED))
opened = run(("p", LOADED), ("", "plan: +420/h on green, moving 3 junctions"))
assert opened < 2 * closed + 0.5, f"it loads in {closed:.1f} s, but {opened:.1f} s with the plan open"

# Over an hour's period, the last junction is held and freed 25 times, and then held.
holds = "wp" + "\x1b[B" * 39 + "h" * 51
with_holds = run(("", LOADED), (holds + " ", "paused"), ("", "plan: leave as it is"))
each_hold = (with_holds - closed) / 51
assert each_hold < 0.1, f"a hold takes {each_hold:.2f} s"

# The longest period is the most work. It's searched for five times, with the plan open.
with_searches = run(("", LOADED), ("wpbbbbb]", "60 min to 2027-01-08 09:05:00 paused"))
each_search = (with_searches - closed) / 5
assert each_search < 1, f"b takes {each_search:.2f} s"

# Pressed as soon as the screen opens, b still searches the whole log.
run(("b", "30 min to 2027-01-08 08:30:00 paused"))

print(f"{closed:.2f} s to load, {opened:.2f} s with the plan open, and {each_hold:.3f} s for a hold")
print(f"{each_search:.2f} s for b")
