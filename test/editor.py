"""Runs the built program, $PROGRAM, on a terminal of its own."""
import atexit
import contextlib
import fcntl
import os
import pty
import select
import signal
import struct
import subprocess
import termios
from pathlib import Path

UP, DOWN, RIGHT, END, TEXT_END = "\x1b[A", "\x1b[B", "\x1b[C", "\x1b[F", "\x1b[1;5F"
ENTER, BACKSPACE, UNDO, REDRAW = "\r", "\x7f", "\x1a", "\x0c"
NEW, OPEN, REREAD, SAVE, SAVE_ALL, QUIT = "\x0e", "\x0f", "\x12", "\x13", "\x01", "\x11"

# The program prints this as it gives the terminal back.
LEAVE_SCREEN = "\x1b[?1049l"

TREE = """n: 1..2*10^5
repeat n - 1 {
  u: 1..n, v: 1..n, w: -10^30..10^30
}
promise tree u v on 1..n
promise distinct w
"""
LARGE_EDGES = "".join(f"{v - 1} {v} {10**30 - v}\n" for v in range(2, 200_000))
LARGE_TREE = "199999\n" + LARGE_EDGES


def as_under_a_shell():
    """Closing the terminal sends SIGHUP, and no signal is ignored as it would be under nohup."""
    fcntl.ioctl(0, termios.TIOCSCTTY, 0)
    for number in signal.SIGHUP, signal.SIGINT, signal.SIGQUIT:
        signal.signal(number, signal.SIG_DFL)


class Editor:
    def __init__(self, folder, test, description=TREE, later_tests=()):
        os.mkdir(folder)
        Path(folder, "format.txt").write_text(description)
        for number, text in enumerate([test, *later_tests], 1):
            Path(folder, f"{number}.in").write_text(text)
        self.keyboard, terminal = pty.openpty()
        fcntl.ioctl(terminal, termios.TIOCSWINSZ, struct.pack("4H", 24, 100, 0, 0))
        self.program = subprocess.Popen(
            [os.environ["PROGRAM"], folder],
            stdin=terminal,
            stdout=terminal,
            stderr=terminal,
            start_new_session=True,
            preexec_fn=as_under_a_shell,
        )
        atexit.register(self.program.kill)
        os.close(terminal)

    def press(self, keys, expected):
        os.write(self.keyboard, keys.encode())
        drawn = b""
        while expected.encode() not in drawn:
            assert select.select([self.keyboard], [], [], 60)[0], (expected, drawn)
            drawn += os.read(self.keyboard, 65536)

    def quit_after(self, keys=""):
        self.press(keys + QUIT, LEAVE_SCREEN)
        assert self.program.wait(60) == 0

    def rest_of_output(self):
        drawn = b""
        with contextlib.suppress(OSError):  # That's how a terminal ends.
            while select.select([self.keyboard], [], [], 60)[0]:
                drawn += os.read(self.keyboard, 65536)
        return drawn.decode()


def pasted(text):
    return f"\x1b[200~{text}\x1b[201~"
