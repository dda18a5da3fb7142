#!/usr/bin/env python3
"""Opens and edits large tables in which many rows could be merged, in under 10 seconds each."""
import contextlib
import json
import resource

from driver import editor

DAYS = {"kind": "number", "name": "Days"}


def products(count):
    names = ", ".join(f"p{at}" for at in range(count))
    return {"kind": "choice", "name": "Product", "choices": names}


def write(columns, rows):
    rows = [{"cells": cells, "outcome": outcome} for *cells, outcome in rows]
    with open("speed.json", "w") as file:
        json.dump({"columns": columns, "rows": rows}, file)


@contextlib.contextmanager
def quick_editor(name):
    """Counts the processor's time and not the clock's, so that a busy machine changes little."""
    start = sum(resource.getrusage(resource.RUSAGE_CHILDREN)[:2])
    with editor("speed.json", seconds=40) as press:
        yield press
    cost = sum(resource.getrusage(resource.RUSAGE_CHILDREN)[:2]) - start
    print(f"{cost:.2f} s for {name}")
    assert cost < 10


rows = []
for at in range(500):
    rows += [(f"p{at}", "*", "refund"), ("*", f"{366 + at}", "manager")]
write([products(500), DAYS], rows)
with quick_editor("adding a row that hides others") as press:
    press("", "250,000 conflicts, 1 hidden row, 0 gaps")
    press("a\r> 365\rno refund\r", "251,000 conflicts, 500 hidden rows, 0 gaps")
with quick_editor("opening that again") as press:
    press("", "251,000 conflicts, 500 hidden rows, 0 gaps")

write([products(4000)], [(f"p{at}", f"o{at % 3}") for at in range(4000)])
with quick_editor("a lookup table") as press:
    press("", "0 conflicts, 0 hidden rows, 0 gaps")
    press("v", "Rows 1 and 4")
    press("v", "Findings")
