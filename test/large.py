#!/usr/bin/env python3
"""Edits, saves and exports a table of 4,096 rows with the built program, on a real terminal."""
import fcntl
import itertools
import json
import os
import pty
import select
import struct
import subprocess
import termios

BANDS = ["< 10", ">= 10 and < 20", "20..30", "> 30"]
COLUMNS = 6

# The rows cover every case exactly once.
table = {
    "columns": [{"kind": "number", "name": f"C{at}", "decimal_places": 2} for at in range(COLUMNS)],
    "rows": [
        {"cells": cells, "outcome": f"outcome {at % 3}"}
        for at, cells in enumerate(itertools.product(BANDS, repeat=COLUMNS))
    ],
}
os.mkdir("tables")
with open("tables/large.json", "w") as file:
    json.dump(table, file)

ours, theirs = pty.openpty()
fcntl.ioctl(theirs, termios.TIOCSWINSZ, struct.pack("HHHH", 24, 100, 0, 0))
editor = subprocess.Popen(
    [os.environ["PROGRAM"], "tables/large.json"],
    stdin=theirs,
    stdout=theirs,
    stderr=theirs,
    start_new_session=True,
    preexec_fn=lambda: fcntl.ioctl(0, termios.TIOCSCTTY, 0),
)


def press(keys, expected):
    os.write(ours, keys.encode())
    output = b""
    while expected.encode() not in output:
        assert select.select([ours], [], [], 60)[0], f"it didn't show {expected}, but {output}"
        output += os.read(ours, 65536)


try:
    press("", "0 conflicts, 0 hidden rows, 0 gaps")
    press("d", "0 conflicts, 0 hidden rows, 1 gap")
    press("x", "Exported")
    press("q", "\x1b[?1049l")  # It leaves the full screen.
    assert editor.wait(60) == 0
finally:
    editor.kill()

with open("tables/large.json") as file:
    assert len(json.load(file)["rows"]) == len(table["rows"]) - 1
with open("large.json.md") as file:
    assert "No row covers C0 < 10; C1 < 10; C2 < 10; C3 < 10; C4 < 10; C5 < 10." in file.read()
