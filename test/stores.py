"""A table of 1,000 rows whose check is slow, since most of them conflict in a column of many choices."""
import json
from pathlib import Path


def write_stores(name):
    table = {
        "columns": [
            {"kind": "number", "name": "Days"},
            {"kind": "choice", "name": "Store", "choices": ", ".join(f"s{at}" for at in range(6000))},
        ],
        "rows": [{"cells": [f">= {at}", "*"], "outcome": f"o{at % 3}"} for at in range(1000)],
    }
    Path(name).write_text(json.dumps(table))


def change_from_outside(name):
    table = json.loads(Path(name).read_text())
    table["rows"][5]["outcome"] = "theirs"
    Path(name).write_text(json.dumps(table))


def contents(name):
    """Returns the count of rows in the file, and whether it has the change from outside."""
    rows = json.loads(Path(name).read_text())["rows"]
    return len(rows), any(row["outcome"] == "theirs" for row in rows)
