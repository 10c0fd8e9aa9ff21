"""Runs the built program, $PROGRAM, on a terminal of its own."""
import fcntl
import os
import pty
import select
import struct
import subprocess
import termios
from pathlib import Path

END, SAVE, NEW, UNDO, REREAD, QUIT = "\x1b[F", "\x13", "\x0e", "\x1a", "\x12", "\x11"
SAVE_ALL, OPEN, UP = "\x01", "\x0f", "\x1b[A"

TREE = """n: 1..2*10^5
repeat n - 1 {
  u: 1..n, v: 1..n, w: -10^30..10^30
}
promise tree u v on 1..n
promise distinct w
"""


class Editor:
    def __init__(self, folder, test, description=TREE):
        os.mkdir(folder)
        Path(folder, "format.txt").write_text(description)
        Path(folder, "1.in").write_text(test)
        self.keyboard, terminal = pty.openpty()
        fcntl.ioctl(terminal, termios.TIOCSWINSZ, struct.pack("4H", 24, 100, 0, 0))
        self.program = subprocess.Popen(
            [os.environ["PROGRAM"], folder], stdin=terminal, stdout=terminal, stderr=terminal
        )
        os.close(terminal)

    def press(self, keys, expected):
        os.write(self.keyboard, keys.encode())
        drawn = b""
        while expected.encode() not in drawn:
            assert select.select([self.keyboard], [], [], 60)[0], (expected, drawn)
            drawn += os.read(self.keyboard, 65536)


def pasted(text):
    return f"\x1b[200~{text}\x1b[201~"
