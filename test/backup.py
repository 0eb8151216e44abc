#!/usr/bin/env python3
"""Backs up and restores the built server, by running the commands that README.md gives."""
import os
import shutil
import subprocess
from pathlib import Path

from driver import Browser, running, sign_in
from steps import NUMBERED, Desk, archives, back_up_unchecked, begin, follow, link_to_disk, replaced


def check_desk(desk):
    """Checks for the cable and the pending request that were backed up, and returns tam's browser."""
    tam = Browser(sign_in("tam"))
    assert tam.sheet(desk.closet, "Panel", "Port", "Far panel", "Far port") == [["'PP-1", "1", "'SW1", "5"]]
    assert "<dd>Pending</dd>" in tam.get("/requests/2")
    return tam


def back_up_and_restore(folder):
    with running(is_new=True):
        pass  # The oldest archive is of an empty desk.
    assert follow("To back up")
    desk = Desk()
    with running():
        for port in (1, 2):
            desk.file(port, port + 4)
        desk.browser("lee").post("/requests/1/approve")
    assert follow("To back up")

    print("Without its data the desk refuses to start, and a backup fails and spoils no other.")
    shutil.rmtree(folder)
    settings = {**os.environ, "DATA_THERE": "1"}
    refusal = subprocess.run([os.environ["PROGRAM"]], env=settings, capture_output=True, timeout=30)
    assert refusal.returncode == 2 and b"DATA_THERE" in refusal.stderr, refusal
    assert not follow("To back up")

    print("The newest backup brings back the cable, the request and the accounts.")
    assert follow("To restore")
    assert folder.stat().st_mode & 0o077 == 0 and Path("backups").stat().st_mode & 0o077 == 0
    with running():
        check_desk(desk).post("/requests/2/withdraw")

    print("Restoring over newer data goes back to the backup, and keeps what it replaced.")
    assert follow("To restore")
    with running(DATA=replaced()):
        assert "Withdrawn by tam" in Browser(sign_in("tam")).get("/requests/2")

    print("An archive that was cut short is refused, and the data stays.")
    newest = archives()[-1]
    newest.write_bytes(newest.read_bytes()[:-100])
    assert not follow("To restore")
    with running():
        check_desk(desk)


begin("The data is in its usual folder.")
back_up_and_restore(Path("data"))

begin("The data is in a folder that DATA names.")
os.environ["DATA"] = "another folder"
back_up_and_restore(Path("another folder"))

begin("A backup of linked data files holds the data itself.")
desk = Desk(cables=2)
for name in NUMBERED:
    link_to_disk(name)
assert follow("To back up")
with running():
    desk.record(3)
assert follow("To restore") and desk.cables_once_started() == [1, 2]
shutil.rmtree("disk")
shutil.rmtree("data")
del os.environ["MORE_DATA"]
assert follow("To restore") and desk.cables_once_started() == [1, 2]

begin("A folder with no data isn't backed up.")
desk = Desk(cables=1)
assert follow("To back up")
shutil.rmtree("data")
for folder in ("data", "data/lost+found"):
    os.mkdir(folder)
    assert not follow("To back up") and len(archives()) == 1
assert follow("To restore") and desk.cables_once_started() == [1]

begin("An archive of an empty folder isn't restored, and nor is one of links.")
desk = Desk(cables=1)
os.rename("data", "aside")
os.mkdir("data")
back_up_unchecked()
os.rename("aside", "data")
assert not follow("To restore") and desk.cables_once_started() == [1]
for name in NUMBERED:
    link_to_disk(name)
back_up_unchecked()
assert not follow("To restore") and desk.cables_once_started() == [1]
