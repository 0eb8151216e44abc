#!/usr/bin/env python3
"""Opens data folders that earlier builds of the desk wrote."""
import csv
import re
import shutil
import subprocess
from pathlib import Path

from driver import Browser, sign_in, start


def start_on(archive):
    shutil.rmtree("data", ignore_errors=True)
    subprocess.run(["tar", "-xzf", Path(__file__).parent / "old" / archive, "--no-same-owner"], check=True)
    return start(DATA_THERE="1")


# Here tam's request 1 is pending, and joins port 1 of PP-1 to port 5 of SW1.
server = start_on("before-withdrawals.tar.gz")
try:
    cookie = sign_in("tam")
    tam = Browser(cookie)
    assert "<button>Withdraw</button>" in tam.get("/requests/1")
    assert "Withdraw" not in Browser(sign_in("lee")).get("/requests/1")
    assert tam.post("/requests/1/withdraw").headers["location"] == "/requests/1"

    server.kill()
    server.wait()
    server = start(DATA_THERE="1")
    tam = Browser(cookie)
    page = tam.get("/requests/1")
    assert "<dd>Withdrawn</dd>" in page and "Withdrawn by tam" in page
    assert "No requests are waiting" in tam.get("/queue")
finally:
    server.kill()
    server.wait()

# Here request 1 cabled port 1 of PP-1 to port 1 of SW1. tam's request 2 is pending, and joins that
# port of PP-1 to port 1 of SW2, with the ticket T-2 and the reason "a new switch".
server = start_on("before-several-moves.tar.gz")
try:
    cookie = sign_in("lee")
    lee = Browser(cookie)
    closet = re.search(r"href=.(/closets/[^'\"]+).>IDF-2", lee.get("/"))[1]
    page = lee.get("/requests/1")
    assert "<dd>Approved and applied</dd>" in page and "Decided by lee" in page
    page = lee.get("/requests/2")
    assert "Join IDF-2 / PP-1 / port 1 to IDF-2 / SW2 / port 1" in page
    assert re.findall(r">([^<]*)</a></li>", page.split("Left with no cable")[1]) == ["IDF-2 / SW1 / port 1"]

    again = {"moves": "join, PP-1, 1, SW2, 1", "ticket": "T-2", "reason": "a new switch"}
    assert Browser(sign_in("tam")).post(f"{closet}/moves", **again).headers["location"] == "/requests/2"
    assert "claimed by request 2" in Browser(sign_in("uma")).post(f"{closet}/moves", 409, **again).text
    lee.post("/requests/2/approve")
    assert "<dd>Approved and applied</dd>" in lee.get("/requests/2")

    server.kill()
    server.wait()
    server = start(DATA_THERE="1")
    [cable] = csv.DictReader(Browser(cookie).get(f"{closet}/cabling.csv").splitlines())
    cells = [cable[key] for key in ("Panel", "Port", "Far panel", "Far port", "Request", "Ticket")]
    assert cells == ["'PP-1", "1", "'SW2", "1", "2", "'T-2"], cells
finally:
    server.kill()
    server.wait()

# Here PP-1 and SW1 have 2 rows of 24, and port 48 of PP-1 is cabled to port 1 of SW1.
server = start_on("before-corrections.tar.gz")
try:
    cookie = sign_in("lee")
    lee = Browser(cookie)
    closet = re.search(r"href=.(/closets/[^'\"]+).>IDF-2", lee.get("/"))[1]
    panel = re.search(r"href=.(/panels/[^'\"]+).>PP-1", lee.get(closet))[1]
    assert "port 48, which has a cable" in lee.post(f"{panel}/size", 409, rows=1, columns=47).text
    assert lee.post(f"{panel}/size", rows=100, columns=100).headers["location"] == panel

    server.kill()
    server.wait()
    server = start(DATA_THERE="1")
    lee = Browser(cookie)
    [cable] = csv.DictReader(lee.get(f"{closet}/cabling.csv").splitlines())
    cells = [cable[key] for key in ("Panel", "Port", "Row", "Column", "Far panel", "Far port")]
    assert cells == ["'PP-1", "48", "1", "48", "'SW1", "1"], cells
    assert "Row 100, column 100 of" in lee.get(f"{panel}/ports/10000")
finally:
    server.kill()
