#!/usr/bin/env python3
"""Has the built program plan a firing that takes minutes, and stops it by Esc and by Ctrl-C."""
import json
import os
import pathlib
import pty
import signal
import termios
import time

PROGRAM = os.environ["PROGRAM"]
SECONDS_TO_STOP = 2
FILE = pathlib.Path("kiln.json")
PLAN = json.dumps({
    "shop": {
        "shelf_diameter": 520, "shelf_thickness": 15, "kiln_height": 3000, "gap": 10,
        "full_shelves": 20, "half_shelves": 4, "post_width": 40,
        "posts": [[height, 80] for height in (15, 25, 50, 75, 100, 150, 200)],
    },
    "zones": {"tiers": [[["even"] * 8] * 8] * 3},
    "glazes": [{"name": "Clear", "range": "any_heat", "swatch": "white"}],
    "shelves": [],
    "pots": [{"name": "Mug", "foot": 80, "rim": 85, "height": 100, "glaze": 0}] * 999,
})


def press(terminal, keys, until):
    os.write(terminal, keys)
    shown = b""
    while until not in shown:
        shown += os.read(terminal, 65536)


def start_planning(seconds):
    FILE.write_text(PLAN)
    pid, terminal = pty.fork()
    if pid == 0:
        termios.tcsetwinsize(0, (24, 80))
        os.execve(PROGRAM, [PROGRAM], {**os.environ, "TERM": "xterm"})

    press(terminal, b"", until=b"Empty kiln")
    press(terminal, b"A", until=b"Planning")
    time.sleep(seconds)
    return pid, terminal


def end_with(key, pid, terminal):
    os.write(terminal, key)
    try:
        while os.read(terminal, 65536):
            pass
    except OSError:  # The terminal closes when the program ends.
        pass
    return os.waitstatus_to_exitcode(os.waitpid(pid, 0)[1])


signal.alarm(120)
for seconds in (0, 2):
    pid, terminal = start_planning(seconds)
    start = time.monotonic()
    press(terminal, b"\x1b", until=b"Stopped")
    press(terminal, b"u", until=b"undo")

    # The program can't end until the search has.
    assert end_with(b"q", pid, terminal) == 0
    assert time.monotonic() - start < SECONDS_TO_STOP and FILE.read_text() == PLAN

    pid, terminal = start_planning(seconds)
    start = time.monotonic()
    assert end_with(b"\x03", pid, terminal) == 130
    assert time.monotonic() - start < SECONDS_TO_STOP and FILE.read_text() == PLAN
