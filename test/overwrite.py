#!/usr/bin/env python3
"""Presses O while a slow check keeps the warning of another's change off the screen."""
import time

from driver import editor
from stores import change_from_outside, contents, write_stores

write_stores("stores.json")
with editor("stores.json", seconds=120) as press:
    press("", "Findings")
    change_from_outside("stores.json")
    press("d", "")
    time.sleep(0.3)
    press("O", "another program changed the file")
    time.sleep(2)
    assert contents("stores.json") == (1000, True)
    press("Ox", "Exported")
    assert contents("stores.json") == (999, False)
