"""A table of 1,000 rows whose check is slow, since most of them conflict in a column of many choices."""
import json
from pathlib import Path

from tables import choice_column, number_column, read_table, write_table


def write_stores(name):
    columns = [number_column("Days"), choice_column("Store", [f"s{at}" for at in range(6000)])]
    write_table(name, columns, [(f">= {at}", "*", f"o{at % 3}") for at in range(1000)])


def change_from_outside(name):
    table = read_table(name)
    table["rows"][5]["outcome"] = "theirs"
    Path(name).write_text(json.dumps(table))


def contents(name):
    """Returns the count of rows in the file, and whether it has the change from outside."""
    rows = read_table(name)["rows"]
    return len(rows), any(row["outcome"] == "theirs" for row in rows)
