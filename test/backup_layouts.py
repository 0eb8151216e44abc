#!/usr/bin/env python3
"""Tries README.md's steps with each numbered data file in each state that it could be found in.

A backup or a restore that succeeds has to give the cabling that was backed up, with no other copy
left. One that doesn't has to say why and change nothing, which `follow` checks.
"""
import os
import shutil
from itertools import product
from pathlib import Path

from driver import running
from steps import NUMBERED, Desk, back_up_unchecked, begin, follow, link_to_disk

SOUND = ("plain", "linked", "linked by a relative path")
SPOILED = ("linked to a lost file", "linked to an empty file", "missing", "empty", "a folder")


def lay_out(name, state):
    file = Path("data", name)
    if state.startswith("linked"):
        link_to_disk(name, is_relative="relative" in state)
    if state in ("linked to a lost file", "missing", "a folder"):
        file.resolve().unlink()
    if state in ("linked to an empty file", "empty"):
        file.write_bytes(b"")
    if state == "a folder":
        file.mkdir()


def lose_everything():
    shutil.rmtree("data")
    shutil.rmtree("disk", ignore_errors=True)
    os.environ.pop("MORE_DATA", None)


begin("A desk with one cable, and later two.")
desk = Desk(cables=1)
earlier, later = Path("earlier").resolve(), Path("data").resolve()
shutil.copytree("data", earlier)
with running():
    desk.record(2)

for states in product(SOUND + SPOILED, repeat=2):
    for is_checked in (True, False):
        begin(f"The files are {states}, and the archive is {'new' if is_checked else 'old'}.")
        shutil.copytree(earlier, "data")
        for name, state in zip(NUMBERED, states):
            lay_out(name, state)

        if is_checked:
            is_backed_up = follow("To back up")
            assert is_backed_up or not all(state in SOUND for state in states)
            if is_backed_up:
                lose_everything()
                assert follow("To restore") and desk.cables_once_started() == [1]
        else:
            back_up_unchecked()
            lose_everything()
            shutil.copytree(later, "data")
            is_restored = follow("To restore")
            assert is_restored or states != ("plain", "plain")
            assert desk.cables_once_started() == ([1] if is_restored else [1, 2])
        shutil.rmtree(Path.cwd())
