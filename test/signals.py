#!/usr/bin/env python3
"""Stops the built program while it's busy, and looks for the work that it had shown."""
import os
import signal
import time
from pathlib import Path

from editor import BACKSPACE, DOWN, END, ENTER, OPEN, REDRAW, RIGHT, TEXT_END
from editor import LARGE_TREE, Editor, pasted


def while_the_screen_lags():
    editor = Editor("lag", "1\n", later_tests=[LARGE_TREE])
    editor.press("", "Valid")
    editor.press(END + pasted("\n1 2 3"), "Updated")
    editor.press(OPEN + DOWN + ENTER + TEXT_END + "1", "Updated")
    rest = " 200000 " + "1" * 30
    editor.press(rest, "")
    time.sleep(1)
    editor.program.terminate()
    assert "1.in.unsaved" in editor.rest_of_output()
    assert editor.program.wait(60) == -signal.SIGTERM
    assert Path("lag/1.in").read_text() == "1\n" and Path("lag/2.in").read_text() == LARGE_TREE
    assert Path("lag/1.in.unsaved").read_text() == "2\n1 2 3\n"
    shown = LARGE_TREE.replace("199999", "200000", 1) + "1"
    kept = Path("lag/2.in.unsaved").read_text()
    assert any(kept == f"{shown}{rest[:size]}\n" for size in range(len(rest) + 1))


def idle(editor):
    pass


def with_keys_waiting(editor):
    editor.press("0" + (BACKSPACE + "0") * 500, "")


def in_a_check_that_takes_minutes(editor):
    editor.press(pasted("00000"), "")


def with_a_terminal_that_is_stuck(editor):
    for _ in range(100):
        editor.press(REDRAW, "")
        time.sleep(0.005)


def close_terminal(editor):
    os.close(editor.keyboard)


def send(*signals):
    def stop(editor):
        for number in signals:
            editor.program.send_signal(number)
            time.sleep(0.25)

    return stop


def whatever_it_is_doing(folder, be_busy, stop):
    """The work has to be there soon, since a shutdown or an impatient user sends SIGKILL next."""
    description = "n: 1..10^5, q: 0..2*10^5\nrepeat q {\nx: 0..10^n\n}\n"
    editor = Editor(folder, "1 0\n", description, ["1 100000\n" + "5\n" * 100_000])
    editor.press("", "Valid")
    editor.press(END + pasted("\n7"), "Updated")
    editor.press(OPEN + DOWN + ENTER + RIGHT, "^G help")
    be_busy(editor)
    time.sleep(0.2)
    stop(editor)
    kept = Path(folder, "1.in.unsaved")
    deadline = time.monotonic() + 30
    while not kept.exists():
        assert time.monotonic() < deadline, f"nothing was kept in {folder}"
        time.sleep(0.02)

    editor.program.kill()
    assert kept.read_text() == "1 1\n7\n" and Path(folder, "1.in").read_text() == "1 0\n"


STOPS = {
    "closed": close_terminal,
    "term": send(signal.SIGTERM),
    "hup": send(signal.SIGHUP),
    "quit": send(signal.SIGQUIT),
    "int-twice": send(signal.SIGINT, signal.SIGINT),
    "xcpu": send(signal.SIGXCPU),
    "usr1": send(signal.SIGUSR1),
}

while_the_screen_lags()
for busy in idle, with_keys_waiting, in_a_check_that_takes_minutes, with_a_terminal_that_is_stuck:
    for name, stop in STOPS.items():
        whatever_it_is_doing(f"{busy.__name__}-{name}", busy, stop)
