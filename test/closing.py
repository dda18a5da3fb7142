#!/usr/bin/env python3
"""Ends the editor during a slow check, which mustn't lose my edit or another's change."""
import itertools
import multiprocessing
import time

from driver import started
from stores import change_from_outside, contents, write_stores


def delete_and_end(ending, is_changed):
    name = f"{ending}-{is_changed}.json"
    write_stores(name)
    with started(name, seconds=120) as (program, terminal, press):
        press("", "Findings")
        if is_changed:
            change_from_outside(name)
        press("d", "")
        time.sleep(1)
        if ending == "close":
            terminal.close()
        else:
            program.terminate()
            press("", "couldn't be saved" if is_changed else "")
        program.wait(120)
    assert contents(name) == ((1000, True) if is_changed else (999, False)), name


with multiprocessing.get_context("fork").Pool(4) as pool:
    pool.starmap(delete_and_end, itertools.product(["close", "SIGTERM"], [False, True]))
