"""Runs the built program, $PROGRAM, on a pseudo-terminal of 80 by 24, for the scripts beside this."""
import fcntl
import os
import pty
import re
import select
import struct
import subprocess
import termios
import time

DOWN = "\x1b[B"
REDRAW = "\x0c"  # Ctrl-L


class Terminal:
    """Follows a log until the `with` block ends. The whole visit may take 50 s."""

    def __init__(self, street="street.json", log="log.csv"):
        self.command = [os.environ["PROGRAM"], "follow", street, log]

    def __enter__(self):
        self.keyboard, self.terminal = pty.openpty()
        fcntl.ioctl(self.terminal, termios.TIOCSWINSZ, struct.pack("4H", 24, 80, 0, 0))
        self.modes = termios.tcgetattr(self.terminal)
        self.times = os.times()
        self.deadline = time.monotonic() + 50
        self.program = subprocess.Popen(self.command, stdin=self.terminal, stdout=self.terminal)
        return self

    def __exit__(self, *_):
        self.program.kill()
        self.program.wait()
        os.close(self.keyboard)
        os.close(self.terminal)

    def press(self, keys):
        os.write(self.keyboard, keys.encode())

    def wait_for(self, *texts):
        """Has the screen redrawn until it shows all of these. Each run of spaces counts as one."""
        while True:
            self.press(REDRAW)
            screen = self._read()
            if all(text in screen for text in texts):
                return
            assert time.monotonic() < self.deadline, f"it didn't show {texts}, but {screen}"

    def quit(self):
        """Presses q, checks that it ends cleanly, and returns its seconds of processor time."""
        self.press("q")
        deadline = min(self.deadline, time.monotonic() + 10)
        while self.program.poll() is None:
            assert time.monotonic() < deadline, "the screen froze"
            self._read()  # It can't end while the terminal's buffer is full.

        assert self.program.returncode == 0
        assert termios.tcgetattr(self.terminal) == self.modes, "the terminal wasn't put back"
        return sum(os.times()[2:4]) - sum(self.times[2:4])

    def _read(self):
        """Returns the words that the program writes before it next falls quiet."""
        output = b""
        while select.select([self.keyboard], [], [], 0.05)[0] and len(output) < 1 << 14:
            output += os.read(self.keyboard, 1 << 16)
        text = re.sub(r"\x1b\[[0-9;?]*[a-zA-Z]", " ", output.decode(errors="replace"))
        return " ".join(text.split())
