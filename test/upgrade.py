#!/usr/bin/env python3
"""Withdraws a request in a data folder that the desk wrote before it had withdrawals.

In that folder, tam's request 1 is pending, and joins port 1 of PP-1 to port 5 of SW1.
"""
import subprocess
from pathlib import Path

from driver import Browser, sign_in, start

archive = Path(__file__).parent / "old" / "before-withdrawals.tar.gz"
subprocess.run(["tar", "-xzf", archive, "--no-same-owner"], check=True)

server = start(DATA_THERE="1")
try:
    cookie = sign_in("tam")
    tam = Browser(cookie)
    assert "<button>Withdraw</button>" in tam.get("/requests/1")
    assert "Withdraw" not in Browser(sign_in("lee")).get("/requests/1")
    assert tam.post("/requests/1/withdraw").headers["location"] == "/requests/1"

    server.kill()
    server.wait()
    server = start(DATA_THERE="1")
    tam = Browser(cookie)
    page = tam.get("/requests/1")
    assert "<dd>Withdrawn</dd>" in page and "Withdrawn by tam" in page
    assert "No requests are waiting" in tam.get("/queue")
finally:
    server.kill()
