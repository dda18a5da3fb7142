#!/usr/bin/env python3
"""Edits, saves and exports a table of 4,096 rows with the built program, on a real terminal."""
import itertools
import os

from driver import editor
from tables import number_column, read_table, write_table

BANDS = ["< 10", ">= 10 and < 20", "20..30", "> 30"]
COLUMNS = 6

# The rows cover every case exactly once.
rows = [
    (*cells, f"outcome {at % 3}")
    for at, cells in enumerate(itertools.product(BANDS, repeat=COLUMNS))
]
columns = [number_column(f"C{at}", decimal_places=2) for at in range(COLUMNS)]
os.mkdir("tables")
write_table("tables/large.json", columns, rows)

with editor("tables/large.json") as press:
    press("", "0 conflicts, 0 hidden rows, 0 gaps")
    press("d", "0 conflicts, 0 hidden rows, 1 gap")
    press("x", "Exported")

assert len(read_table("tables/large.json")["rows"]) == len(rows) - 1
with open("large.json.md") as file:
    assert "No row covers C0 < 10; C1 < 10; C2 < 10; C3 < 10; C4 < 10; C5 < 10." in file.read()
