"""Runs the built program on a terminal of its own, for the scripts beside this file."""
import fcntl
import os
import pty
import select
import struct
import subprocess
import termios
import time

PATIENCE = 30  # seconds


class Program:
    """The program, showing area.json. It's killed at the end of a `with`, if it's still running."""

    def __init__(self, columns=80, rows=24):
        self.terminal, self.child_side = pty.openpty()
        fcntl.ioctl(self.child_side, termios.TIOCSWINSZ, struct.pack("HHHH", rows, columns, 0, 0))
        self.process = subprocess.Popen(
            [os.environ["PROGRAM"], "area.json"],
            stdin=self.child_side, stdout=self.child_side, stderr=self.child_side,
            env={**os.environ, "TERM": "xterm-256color"},
        )

    def __enter__(self):
        return self

    def __exit__(self, *_):
        self.process.kill()
        self.process.wait()
        self.hang_up()
        os.close(self.child_side)

    def type(self, keys):
        os.write(self.terminal, keys.encode())

    def wait_for(self, text):
        """Only changes are drawn, so the text has to be new.

        This types nothing while it waits, not even Ctrl-L, since any key clears a notice and puts
        off the next frame.
        """
        deadline, output = time.monotonic() + PATIENCE, b""
        while text.encode() not in output:
            assert time.monotonic() < deadline, f"it didn't show {text!r}"
            output += self._read()

    def hang_up(self):
        if self.terminal is not None:
            os.close(self.terminal)
            self.terminal = None

    def wait_for_exit(self):
        """Returns the exit code, or minus the number of the signal that ended the program."""
        deadline = time.monotonic() + PATIENCE

        # It can't end while the terminal's buffer is full.
        while self.terminal is not None and self.process.poll() is None:
            assert time.monotonic() < deadline, "it didn't end"
            self._read()
        return self.process.wait(PATIENCE)

    def _read(self):
        is_ready = select.select([self.terminal], [], [], 0.1)[0]
        return os.read(self.terminal, 1 << 16) if is_ready else b""
