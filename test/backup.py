#!/usr/bin/env python3
"""Backs up and restores the built server, by running the commands that README.md gives."""
import csv
import os
import shutil
import subprocess
from pathlib import Path

from driver import PASSWORD, Browser, sign_in, start
from steps import NUMBERED, Desk, archives, back_up_unchecked, begin, follow, link_to_disk, running, stop


def fill_desk():
    """Makes one cable and one pending request, and returns the closet's address."""
    lee = Browser(sign_in("lee"))
    closet = lee.post("/closets", name="IDF-2").headers["location"]
    desks, switch = (
        lee.post(f"{closet}/panels", name=name, rows=2, columns=24).headers["location"]
        for name in ("PP-1", "SW1")
    )
    lee.post("/people", name="tam", password=PASSWORD)
    tam = Browser(sign_in("tam"))
    for port in (1, 2):
        to = {"to_panel": switch.split("/")[-1], "to_port": port + 4}
        tam.post(f"{desks}/ports/{port}", action="join", ticket="12345", reason="new desk", **to)
    lee.post("/requests/1/approve")
    return closet


def check_desk(closet):
    tam = Browser(sign_in("tam"))
    [cable] = csv.DictReader(tam.get(f"{closet}/cabling.csv").splitlines())
    ends = [cable[key] for key in ("Panel", "Port", "Far panel", "Far port")]
    assert ends == ["'PP-1", "1", "'SW1", "5"], cable
    assert "<dd>Pending</dd>" in tam.get("/requests/2")
    return tam


def back_up_and_restore(folder):
    server = start()
    try:
        stop(server)
        assert follow("To back up")
        server = start(DATA_THERE="1")
        closet = fill_desk()
        stop(server)
        assert follow("To back up")

        print("Without its data the desk refuses to start, and a backup fails and spoils no other.")
        shutil.rmtree(folder)
        settings = {**os.environ, "DATA_THERE": "1"}
        refusal = subprocess.run([os.environ["PROGRAM"]], env=settings, capture_output=True, timeout=30)
        assert refusal.returncode == 2 and b"DATA_THERE" in refusal.stderr, refusal
        assert not follow("To back up")

        print("The newest backup brings back the cable, the request and the accounts.")
        assert follow("To restore")
        assert folder.stat().st_mode & 0o077 == 0 and Path("backups").stat().st_mode & 0o077 == 0
        server = start(DATA_THERE="1")
        check_desk(closet).post("/requests/2/withdraw")
        stop(server)

        print("Restoring over newer data goes back to the backup, and keeps what it replaced.")
        assert follow("To restore")
        [replaced] = Path("backups").glob("replaced-*")
        server = start(DATA=str(replaced), DATA_THERE="1")
        assert "Withdrawn by tam" in Browser(sign_in("tam")).get("/requests/2")
        stop(server)

        print("An archive that was cut short is refused, and the data stays.")
        newest = max(Path("backups").glob("desk-*"))
        newest.write_bytes(newest.read_bytes()[:-100])
        assert not follow("To restore")
        server = start(DATA_THERE="1")
        check_desk(closet)
    finally:
        server.kill()
        server.wait()


begin("The data is in its usual folder.")
back_up_and_restore(Path("data"))

begin("The data is in a folder that DATA names.")
os.environ["DATA"] = "another folder"
back_up_and_restore(Path("another folder"))

begin("A backup of linked data files holds the data itself.")
desk = Desk(cables=2)
for name in NUMBERED:
    link_to_disk(name)
assert follow("To back up")
with running():
    desk.record(3)
assert follow("To restore") and desk.cables_once_started() == [1, 2]
shutil.rmtree("disk")
shutil.rmtree("data")
del os.environ["MORE_DATA"]
assert follow("To restore") and desk.cables_once_started() == [1, 2]

begin("A folder with no data isn't backed up.")
desk = Desk(cables=1)
assert follow("To back up")
shutil.rmtree("data")
for folder in ("data", "data/lost+found"):
    os.mkdir(folder)
    assert not follow("To back up") and len(archives()) == 1
assert follow("To restore") and desk.cables_once_started() == [1]

begin("An archive of an empty folder isn't restored, and nor is one of links.")
desk = Desk(cables=1)
os.rename("data", "aside")
os.mkdir("data")
back_up_unchecked()
os.rename("aside", "data")
assert not follow("To restore") and desk.cables_once_started() == [1]
for name in NUMBERED:
    link_to_disk(name)
back_up_unchecked()
assert not follow("To restore") and desk.cables_once_started() == [1]
