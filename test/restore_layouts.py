#!/usr/bin/env python3
"""Restores into each arrangement of links, and with each command of the steps failing in turn.

A restore has to put each file where the desk kept it, and keep a copy of what it replaced that
depends on no link.
"""
import os
import shutil
from itertools import count, product
from pathlib import Path

from driver import running
from steps import NUMBERED, Desk, archives, begin, follow, link_to_disk, replaced

for setting in ("data", "data/"):
    begin(f"With DATA={setting}, a restore leaves a linked folder on its disk.")
    os.environ["DATA"] = setting
    os.mkdir("disk")
    os.symlink("disk", "data")
    desk = Desk(cables=1)
    assert follow("To back up")
    with running():
        desk.record(2)
    assert follow("To restore")
    assert Path("data").is_symlink() and os.readlink("data") == "disk"
    assert desk.cables_once_started(DATA="disk") == [1]
    assert desk.cables_once_started(DATA=replaced()) == [1, 2]

begin("A desk that's backed up with one cable, and then gets a second.")
desk = Desk(cables=1)
os.remove("data/state.end")  # as after a kill, so that the newer data has a file that this lacks
assert follow("To back up")
with running():
    desk.record(2)
original = Path.cwd()


def set_up(folder="plain", files="plain"):
    for name in ("data", "backups"):
        shutil.copytree(original / name, name)
    if files != "plain":
        for name in NUMBERED:
            link_to_disk(name, is_relative=files == "relative")
    if folder != "plain":
        os.rename("data", "a volume")
        os.mkdir("a volume/lost+found")
        os.symlink("a volume", "hop")
        os.symlink({"relative": "a volume", "absolute": Path("a volume").resolve(), "twice": "hop"}[folder], "data")


def layout():
    """Returns where each link leads, and which folders there are. A disk's own can't be replaced."""
    paths = [path for path in Path().rglob("*") if path.parts[0] != "backups"]
    return {
        path: os.readlink(path) if path.is_symlink() else path.stat().st_ino
        for path in paths
        if path.is_symlink() or path.is_dir()
    }


for folder, files, setting in product(
    ("plain", "relative", "absolute", "twice"), ("plain", "relative", "absolute"), ("data", "data/", "{}/data/.")
):
    begin(f"The folder is {folder}, its files are {files}, and DATA is {setting}.")
    set_up(folder, files)
    os.environ["DATA"] = setting.format(Path.cwd())
    before = layout()
    assert follow("To restore") and layout() == before
    assert sorted(path.name for path in Path("data").glob("state.*")) == [*NUMBERED, "state.repeats", "state.room"]
    assert all(path.stat().st_mode & 0o077 == 0 for path in Path("data").glob("state.*"))
    assert desk.cables_once_started() == [1]
    assert desk.cables_once_started(DATA=replaced(), MORE_DATA="") == [1, 2]

for setting in ("data", "data/"):
    begin(f"With DATA={setting}, a linked folder that was lost is made again.")
    set_up(folder="relative")
    os.environ["DATA"] = setting
    shutil.rmtree("a volume")
    assert follow("To restore") and desk.cables_once_started(DATA="a volume") == [1]

begin("If even its parent is lost, its disk may not be mounted.")
set_up()
shutil.rmtree("data")
os.symlink("mount/desk", "data")
assert not follow("To restore")

begin("Files that were linked to a lost disk come back in the data folder.")
set_up(files="absolute")
shutil.rmtree("disk")
del os.environ["MORE_DATA"]
assert follow("To restore") and desk.cables_once_started() == [1]

# This stands in for a disk that fills up: one call of the command does its work, and then fails.
FAILING = """#!/bin/sh
echo >> {calls}
{command} "$@" || exit
[ $(wc -l < {calls}) != {call} ] || {{ echo "No space left on device" >&2; exit 1; }}
"""
path, calls = os.environ["PATH"], original / "calls"
os.environ["PATH"] = f"{original}{os.pathsep}{path}"
for heading, command in (("To back up", "tar"), ("To restore", "tar"), ("To restore", "cp")):
    for call in count(1):
        begin(f"{heading}, with call {call} of {command} failing.")
        set_up("relative", "relative")
        archives()[0].rename("backups/desk-20000101T000000Z.tar.gz")
        calls.write_text("")
        stand_in = original / command
        stand_in.write_text(FAILING.format(calls=f"'{calls}'", command=shutil.which(command, path=path), call=call))
        stand_in.chmod(0o755)
        worked = follow(heading)
        stand_in.unlink()
        assert worked == (len(calls.read_text()) < call)
        if worked:
            assert call > 1
            break
