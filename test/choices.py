#!/usr/bin/env python3
"""Edits tables with long lists of choices, which mustn't keep the user waiting."""
import json

from driver import editor


def check(count, rows, cell):
    """`cell` picks a row's choices from the list, given the row's position."""
    choices = [f"product {at}" for at in range(count)]
    table = {
        "columns": [
            {"kind": "choice", "name": "Product", "choices": ", ".join(choices)},
            {"kind": "number", "name": "Days"},
        ],
        "rows": [
            {"cells": [", ".join(cell(choices, at)), f"{at}"], "outcome": f"outcome {at % 2}"}
            for at in range(rows)
        ],
    }
    with open("choices.json", "w") as file:
        json.dump(table, file)
    with editor("choices.json", seconds=10) as press:
        press("", "0 conflicts, 0 hidden rows")
        press("d", "Deleted")


check(2000, 200, lambda choices, at: ["*"])

# A cell of each shape. These time out if reading or checking costs the square of the choices.
check(100_000, 4, lambda choices, at: ["*"])
check(100_000, 4, lambda choices, at: [choices[-at]])
check(100_000, 4, lambda choices, at: choices[at % 2 :: 2])
check(100_000, 4, lambda choices, at: choices[:at] + choices[at + 1 :])
