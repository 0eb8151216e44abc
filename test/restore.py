#!/usr/bin/env python3
"""Checks where README.md's steps to restore put the data, and what the restored desk allows."""
import os
from pathlib import Path

from steps import Desk, begin, follow, replaced, running

for setting in ("data", "data/"):
    begin(f"With DATA={setting}, a restore leaves a linked folder on its disk.")
    os.environ["DATA"] = setting
    os.mkdir("disk")
    os.symlink("disk", "data")
    desk = Desk(cables=1)
    assert follow("To back up")
    with running():
        desk.record(2)
    assert follow("To restore")
    assert Path("data").is_symlink() and os.readlink("data") == "disk"
    assert desk.cables_once_started(DATA="disk") == [1]
    assert desk.cables_once_started(DATA=replaced()) == [1, 2]
