#!/usr/bin/env python3
"""Opens data folders that earlier builds of the desk wrote."""
import re
import shutil
import subprocess
from pathlib import Path

from driver import Browser, running, sign_in


def unpack(archive):
    shutil.rmtree("data", ignore_errors=True)
    subprocess.run(["tar", "-xzf", Path(__file__).parent / "old" / archive, "--no-same-owner"], check=True)


def link_to(name, page):
    return re.search(f"href='([^']+)'>{name}<", page)[1]


# Here tam's request 1 is pending, and joins port 1 of PP-1 to port 5 of SW1.
unpack("before-withdrawals.tar.gz")
with running(then_kill=True):
    cookie = sign_in("tam")
    tam = Browser(cookie)
    assert "<button>Withdraw</button>" in tam.get("/requests/1")
    assert "Withdraw" not in Browser(sign_in("lee")).get("/requests/1")
    assert tam.create("/requests/1/withdraw") == "/requests/1"

with running():
    tam = Browser(cookie)
    page = tam.get("/requests/1")
    assert "<dd>Withdrawn</dd>" in page and "Withdrawn by tam" in page
    assert "No requests are waiting" in tam.get("/queue")

# Here request 1 cabled port 1 of PP-1 to port 1 of SW1. tam's request 2 is pending, and joins that
# port of PP-1 to port 1 of SW2, with the ticket T-2 and the reason "a new switch".
unpack("before-several-moves.tar.gz")
with running(then_kill=True):
    cookie = sign_in("lee")
    lee = Browser(cookie)
    closet = link_to("IDF-2", lee.get("/"))
    page = lee.get("/requests/1")
    assert "<dd>Approved and applied</dd>" in page and "Decided by lee" in page
    page = lee.get("/requests/2")
    assert "Join IDF-2 / PP-1 / port 1 to IDF-2 / SW2 / port 1" in page
    assert re.findall(r">([^<]*)</a></li>", page.split("Left with no cable")[1]) == ["IDF-2 / SW1 / port 1"]

    again = {"moves": "join, PP-1, 1, SW2, 1", "ticket": "T-2", "reason": "a new switch"}
    assert Browser(sign_in("tam")).create(f"{closet}/moves", **again) == "/requests/2"
    assert "claimed by request 2" in Browser(sign_in("uma")).post(f"{closet}/moves", 409, **again).text
    lee.post("/requests/2/approve")
    assert "<dd>Approved and applied</dd>" in lee.get("/requests/2")

with running():
    cables = Browser(cookie).sheet(closet, "Panel", "Port", "Far panel", "Far port", "Request", "Ticket")
    assert cables == [["'PP-1", "1", "'SW2", "1", "2", "'T-2"]], cables

# Here PP-1 and SW1 have 2 rows of 24, and port 48 of PP-1 is cabled to port 1 of SW1.
unpack("before-corrections.tar.gz")
with running(then_kill=True):
    cookie = sign_in("lee")
    lee = Browser(cookie)
    closet = link_to("IDF-2", lee.get("/"))
    panel = link_to("PP-1", lee.get(closet))
    assert "port 48, which has a cable" in lee.post(f"{panel}/size", 409, rows=1, columns=47).text
    assert lee.create(f"{panel}/size", rows=100, columns=100) == panel

with running():
    lee = Browser(cookie)
    cables = lee.sheet(closet, "Panel", "Port", "Row", "Column", "Far panel", "Far port")
    assert cables == [["'PP-1", "48", "1", "48", "'SW1", "1"]], cables
    assert "Row 100, column 100 of" in lee.get(f"{panel}/ports/10000")

# Here tam's request 1 is pending, and is the list "join, PP-1, 1-2, SW1, 1-2". The archive also has
# its page, as lee opened it on that build.
unpack("with-an-open-page.tar.gz")
with running():
    lee = Browser(sign_in("lee"))
    closet = link_to("IDF-2", lee.get("/"))
    lee.press(Path("request-1.html").read_text(), "Approve")
    assert lee.sheet(closet, "Port", "Far port") == [["1", "1"], ["2", "2"]]
