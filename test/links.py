#!/usr/bin/env python3
"""Edits and exports a table that's reached by symbolic links, under the program's real limits."""
import os
from pathlib import Path

from driver import editor

team = Path("team").resolve()
team.mkdir()
os.mkdir("home")
os.chdir("home")
os.symlink(team, "shared")
os.symlink(team / "b.json", "b.json")

for folder, name in [("shared/", "a"), ("", "b")]:
    (team / f"{name}.json").touch()
    with editor(f"{folder}{name}.json", "--export", f"shared/{name}.md", seconds=20) as press:
        press("", "Findings")
        press("arefund\rx", "Exported")
    assert "refund" in (team / f"{name}.json").read_text()
    assert "refund" in (team / f"{name}.md").read_text()

assert os.path.islink("b.json")

# The user didn't name this link, so it can't lead an export out of the current folder.
os.symlink(team / "planted.md", "b.json.md")
with editor("b.json", seconds=20) as press:
    press("", "Findings")
    press("x", "denied")
assert not (team / "planted.md").exists()
