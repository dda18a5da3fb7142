#!/usr/bin/env python3
"""Opens and edits large tables in which many rows could be merged, in seconds and not minutes."""
import contextlib
import itertools

from driver import editor, timed
from tables import choice_column, number_column, write_table

PATH = "speed.json"
DAYS = number_column("Days")


def products(count):
    return choice_column("Product", [f"p{at}" for at in range(count)])


@contextlib.contextmanager
def quick_editor(name, limit=10):
    with timed() as cost, editor(PATH, seconds=40) as press:
        yield press
    print(f"{cost.total:.2f} s for {name}")
    assert cost.total < limit


rows = []
for at in range(500):
    rows += [(f"p{at}", "*", "refund"), ("*", f"{366 + at}", "manager")]
write_table(PATH, [products(500), DAYS], rows)
with quick_editor("adding a row that hides others") as press:
    press("", "250,000 conflicts, 1 hidden row, 0 gaps")
    press("a\r> 365\rno refund\r", "251,000 conflicts, 500 hidden rows, 0 gaps")
with quick_editor("opening that again") as press:
    press("", "251,000 conflicts, 500 hidden rows, 0 gaps")

write_table(PATH, [products(4000)], [(f"p{at}", f"o{at % 3}") for at in range(4000)])
with quick_editor("a lookup table") as press:
    press("", "0 conflicts, 0 hidden rows, 0 gaps")
    press("v", "Rows 1 and 4")
    press("v", "Findings")

# Each of these tables has 1,000 rows, which are of two kinds in turn, and maybe one more on top.
PRODUCT_CELLS = ["*", "p{at}"]
DAYS_CELLS = ["*", "{at}", "<= {at}", ">= {at}"]
KINDS = list(itertools.product(PRODUCT_CELLS, DAYS_CELLS))
for kinds in itertools.combinations_with_replacement(KINDS, 2):
    for top, outcomes in [([], 3), ([("*", ">= 0", "top")], 2)]:
        cells = [[cell.format(at=at) for cell in kind] for at in range(500) for kind in kinds]
        rows = [(*row, f"o{at % outcomes}") for at, row in enumerate(cells)]
        write_table(PATH, [products(500), DAYS], top + rows)
        with quick_editor(f"{top} above {kinds}", limit=20) as press:
            press("", "Findings")
