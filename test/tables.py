"""Writes and reads the files of tables, for the scripts that run the built program."""
import json
from pathlib import Path


def number_column(name, **details):
    return {"kind": "number", "name": name, **details}


def choice_column(name, choices):
    return {"kind": "choice", "name": name, "choices": ", ".join(choices)}


def write_table(path, columns, rows):
    """Each row has its cells, and then its outcome."""
    rows = [{"cells": cells, "outcome": outcome} for *cells, outcome in rows]
    Path(path).write_text(json.dumps({"columns": columns, "rows": rows}))


def read_table(path):
    return json.loads(Path(path).read_text())
