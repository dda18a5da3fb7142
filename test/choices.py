#!/usr/bin/env python3
"""Opens tables with long lists of choices and deletes a row, each within 10 seconds.

No two of their rows overlap. README.md's limits give the tables and edits that are much slower.
"""
from driver import editor
from tables import choice_column, number_column, write_table


def check(count, rows, cell):
    """`cell` picks a row's choices from the list, given the row's position."""
    choices = [f"product {at}" for at in range(count)]
    write_table(
        "choices.json",
        [choice_column("Product", choices), number_column("Days")],
        [(", ".join(cell(choices, at)), f"{at}", f"outcome {at % 2}") for at in range(rows)],
    )
    with editor("choices.json", seconds=10) as press:
        press("", "0 conflicts, 0 hidden rows")
        press("d", "Deleted")


check(2000, 200, lambda choices, at: ["*"])

# A cell of each shape. These time out if reading or checking costs the square of the choices.
check(100_000, 4, lambda choices, at: ["*"])
check(100_000, 4, lambda choices, at: [choices[-at]])
check(100_000, 4, lambda choices, at: choices[at % 2 :: 2])
check(100_000, 4, lambda choices, at: choices[:at] + choices[at + 1 :])
