#!/usr/bin/env python3
"""Follows README.md's example in the built program, $PROGRAM, and looks for the screens it shows."""
import os
import pathlib
import re
import subprocess

from driver import Terminal

PROJECT = pathlib.Path(__file__).resolve().parent.parent


def blocks(language):
    """Returns the lines of each of README.md's blocks of this kind."""
    readme = (PROJECT / "README.md").read_text(encoding="utf-8")
    return [block.splitlines() for block in re.findall(f"```{language}\n(.*?)```", readme, re.S)]


def wait_for_block(screen, lines):
    screen.wait_for(*[" ".join(line.split()) for line in lines])


[_build, write_log, follow], [log_step] = blocks("sh")
rush, plan, retimed = blocks("text")
os.mkdir("tmp")
os.symlink(PROJECT / "example", "example")
subprocess.run(write_log, shell=True, check=True)

program, command, street, log = follow.split()
assert (program, command) == ("tmp/main", "follow")
with Terminal(street, log) as screen:
    screen.wait_for("09:00:00 live")
    screen.press("b")
    wait_for_block(screen, rush)
    screen.press("p")
    wait_for_block(screen, plan)
    subprocess.run(log_step, shell=True, check=True)
    wait_for_block(screen, retimed)
    screen.quit()
