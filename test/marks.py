#!/usr/bin/env python3
"""Edits a table of 1,000 rows with some 2,000 marks, about as quickly as with none.

Renaming an outcome there is about as quick as the other edits.
"""
import json
import resource

from driver import editor

END = "\x1b[F"
MOVE, RENAME_COLUMN, DELETE, RENAME_OUTCOME = "J", "e2\r", "d", "R2\r"
CHOICES = [f"product {at}" for at in range(250)]


def row(product, days, weight, outcome):
    return {"cells": [product, days, weight], "outcome": outcome}


# The first row and the last conflict with every other row.
rows = [row("*", "*", "< 5", "exception")]
rows += [row(", ".join(CHOICES[at % 2 :: 2]), f"{at}", "*", f"outcome {at}") for at in range(997)]
rows += [row("*", "< 5", "*", "early"), row("*", "*", "*", "default")]
columns = [
    {"kind": "choice", "name": "Product", "choices": ", ".join(CHOICES)},
    {"kind": "number", "name": "Days"},
    {"kind": "number", "name": "Weight"},
]
with open("marks.json", "w") as file:
    json.dump({"columns": columns, "rows": rows}, file)


def cost_of_edits(*edits):
    """Counts the processor's time and not the clock's, so that a busy machine changes little."""
    start = resource.getrusage(resource.RUSAGE_CHILDREN).ru_utime
    with editor("marks.json") as press:
        press("", "Findings")
        press("".join(f"{edit}u" for edit in edits) * 3 + "x", "Exported")
    return resource.getrusage(resource.RUSAGE_CHILDREN).ru_utime - start


without_marks = cost_of_edits(MOVE, RENAME_COLUMN, DELETE)
with editor("marks.json") as press:
    press("", "Findings")
    press(f"MFirst\r{END}MLast\rx", "Exported")
with_marks = cost_of_edits(MOVE, RENAME_COLUMN, DELETE)

with open("marks.json") as file:
    assert len(json.load(file)["marks"]) == 1997
with open("marks.json.md") as file:
    assert "5 conflicts, 0 hidden rows, 0 gaps, 1997 meant" in file.read()
print(f"{without_marks:.2f} s without marks, and {with_marks:.2f} s with them")
assert with_marks < 2 * without_marks

renames = cost_of_edits(RENAME_OUTCOME, RENAME_OUTCOME, RENAME_OUTCOME)
print(f"{renames:.2f} s for as many renames of an outcome")
assert renames < 2 * with_marks

with editor("marks.json") as press:
    press("", "Findings")
    press(f"{RENAME_OUTCOME}x", "Exported")
with open("marks.json.md") as file:
    export = file.read()
assert "exception2" in export and "5 conflicts, 0 hidden rows, 0 gaps, 1997 meant" in export
