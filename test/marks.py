#!/usr/bin/env python3
"""Edits a table of 1,000 rows with some 2,000 marks, about as quickly as with none.

Renaming an outcome there is about as quick as the other edits.
"""
from driver import editor, timed
from tables import choice_column, number_column, read_table, write_table

END = "\x1b[F"
MOVE, RENAME_COLUMN, DELETE, RENAME_OUTCOME = "J", "e2\r", "d", "R2\r"
CHOICES = [f"product {at}" for at in range(250)]

# The first row and the last conflict with every other row.
rows = [("*", "*", "< 5", "exception")]
rows += [(", ".join(CHOICES[at % 2 :: 2]), f"{at}", "*", f"outcome {at}") for at in range(997)]
rows += [("*", "< 5", "*", "early"), ("*", "*", "*", "default")]
columns = [choice_column("Product", CHOICES), number_column("Days"), number_column("Weight")]
write_table("marks.json", columns, rows)


def cost_of_edits(*edits):
    with timed() as cost, editor("marks.json") as press:
        press("", "Findings")
        press("".join(f"{edit}u" for edit in edits) * 3 + "x", "Exported")
    return cost.user


without_marks = cost_of_edits(MOVE, RENAME_COLUMN, DELETE)
with editor("marks.json") as press:
    press("", "Findings")
    press(f"MFirst\r{END}MLast\rx", "Exported")
with_marks = cost_of_edits(MOVE, RENAME_COLUMN, DELETE)

assert len(read_table("marks.json")["marks"]) == 1997
with open("marks.json.md") as file:
    assert "5 conflicts, 0 hidden rows, 0 gaps, 1997 meant" in file.read()
print(f"{without_marks:.2f} s without marks, and {with_marks:.2f} s with them")
assert with_marks < 2 * without_marks

renames = cost_of_edits(RENAME_OUTCOME, RENAME_OUTCOME, RENAME_OUTCOME)
print(f"{renames:.2f} s for as many renames of an outcome")
assert renames < 2 * with_marks

with editor("marks.json") as press:
    press("", "Findings")
    press(f"{RENAME_OUTCOME}x", "Exported")
with open("marks.json.md") as file:
    export = file.read()
assert "exception2" in export and "5 conflicts, 0 hidden rows, 0 gaps, 1997 meant" in export
