"""Runs the built program, $PROGRAM, on a pseudo-terminal."""
import fcntl
import os
import pty
import re
import select
import struct
import subprocess
import termios
import time


class Session:
    def __init__(self, *arguments):
        self.keyboard, terminal = pty.openpty()
        fcntl.ioctl(terminal, termios.TIOCSWINSZ, struct.pack("4H", 40, 120, 0, 0))
        command = [os.environ["PROGRAM"], *arguments]
        self.program = subprocess.Popen(command, stdin=terminal, stdout=terminal)
        os.close(terminal)

    def __enter__(self):
        return self

    def __exit__(self, *_):
        self.program.kill()
        os.close(self.keyboard)

    def press(self, name, keys, expected):
        """Types the keys, waits for the text and returns how long that took."""
        start, output = time.monotonic(), b""
        # Ctrl-L has the whole screen sent again.
        os.write(self.keyboard, keys.encode() + (b"\x0c" if keys else b""))
        # A plain space is sent as a move of the cursor.
        while expected.encode() not in re.sub(rb"\x1b\[\d+;\d+H", b" ", output):
            assert select.select([self.keyboard], [], [], 60)[0], f"{name} didn't show {expected}"
            output += os.read(self.keyboard, 1 << 16)
        seconds = time.monotonic() - start
        print(f"{name}: {seconds:.3f} s")
        return seconds

    def quit(self):
        os.write(self.keyboard, b"q")
        try:
            while os.read(self.keyboard, 1 << 16):
                pass
        except OSError:
            pass  # On Linux, this is how a read says that the program has closed the terminal.
        assert self.program.wait(60) == 0
