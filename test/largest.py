#!/usr/bin/env python3
"""Runs the built server at its largest sizes, on real sockets and files.

It joins every port of one 100 by 100 panel to another's, kills the server, and reads it all back.
"""
import csv
import io
from concurrent.futures import ThreadPoolExecutor

from driver import Browser, sign_in, start

PORTS = 100 * 100
TECHNICIANS = 8


def wait_for_change(stream):
    while (line := stream.readline()).replace(b" ", b"") != b"event:changed\n":
        assert line, "the stream ended"


server = start()
try:
    cookie = sign_in("lee")
    lee = Browser(cookie)
    closet = lee.post("/closets", name="🚪" * 80).headers["location"]
    desks, switch = (
        lee.post(f"{closet}/panels", name=letter + "🔌" * 79, rows=100, columns=100).headers["location"]
        for letter in "AB"
    )

    def file_request(browser, port, reason="a new floor"):
        to = {"to_panel": switch.split("/")[-1], "to_port": PORTS + 1 - port}
        browser.post(f"{desks}/ports/{port}", action="join", ticket="T" * 80, reason=reason, **to)

    changes = Browser(cookie).open("/changes")
    wait_for_change(changes)
    file_request(lee, 1, reason="🧵" * 2000)
    wait_for_change(changes)
    changes.close()

    def file_share(first):
        browser = Browser(cookie)
        for port in range(2 + first, PORTS + 1, TECHNICIANS):
            file_request(browser, port)

    with ThreadPoolExecutor(TECHNICIANS) as pool:
        list(pool.map(file_share, range(TECHNICIANS)))

    assert lee.get(desks).count("Claimed by request") == PORTS
    assert lee.get("/queue").count(">request ") == 100
    for number in range(1, PORTS + 1):
        lee.post(f"/requests/{number}/approve")

    server.kill()
    server.wait()
    server = start()
    lee = Browser(cookie)
    assert lee.get(switch).count(": cabled to") == PORTS
    assert "No requests are waiting" in lee.get("/queue")
    cables = csv.DictReader(io.StringIO(lee.get(f"{closet}/cabling.csv")))
    found = [[int(cable[key]) for key in ("Port", "Row", "Column", "Far port")] for cable in cables]
    assert found == [[i + 1, i // 100 + 1, i % 100 + 1, PORTS - i] for i in range(PORTS)]

    server.terminate()
    assert server.wait(15) == 0
finally:
    server.kill()
