#!/usr/bin/env python3
"""Runs the built server at its largest sizes, on real sockets and files.

It joins every port of one 100 by 100 panel to another's, kills the server, and reads it all back.
Along the way, it sends forms twice and withdraws requests while the queue is at its longest.
"""
import csv
import io
from concurrent.futures import ThreadPoolExecutor

from driver import Browser, sign_in, start

PORTS = 100 * 100
TECHNICIANS = 8


def wait_for_change(stream):
    while (line := stream.readline()).replace(b" ", b"") != b"event:changed\n":
        assert line, "the stream ended"


server = start()
try:
    cookie = sign_in("lee")
    lee = Browser(cookie)
    closet = lee.post("/closets", name="🚪" * 80).headers["location"]
    desks, switch = (
        lee.post(f"{closet}/panels", name=letter + "🔌" * 79, rows=100, columns=100).headers["location"]
        for letter in "AB"
    )

    def file_request(browser, port, reason="a new floor"):
        to = {"to_panel": switch.split("/")[-1], "to_port": PORTS + 1 - port}
        form = {"action": "join", "ticket": "T" * 80, "reason": reason, **to}
        return browser.post(f"{desks}/ports/{port}", **form).headers["location"]

    changes = Browser(cookie).open("/changes")
    wait_for_change(changes)
    file_request(lee, 1, reason="🧵" * 2000)
    wait_for_change(changes)
    changes.close()

    def file_share(first):
        browser = Browser(cookie)
        for port in range(2 + first, PORTS + 1, TECHNICIANS):
            file_request(browser, port)

    with ThreadPoolExecutor(TECHNICIANS) as pool:
        list(pool.map(file_share, range(TECHNICIANS)))

    assert file_request(lee, 1, reason="🧵" * 2000) == "/requests/1"
    withdrawn = [file_request(lee, port) for port in range(2, PORTS + 1, 10)]
    for address in withdrawn * 2:
        assert lee.post(f"{address}/withdraw").headers["location"] == address
    assert lee.get(desks).count("Claimed by request") == PORTS - len(withdrawn)
    for port in range(2, PORTS + 1, 10):
        file_request(lee, port)

    assert lee.get(desks).count("Claimed by request") == PORTS
    assert lee.get("/queue").count(">request ") == 100
    for number in range(1, PORTS + len(withdrawn) + 1):
        if f"/requests/{number}" not in withdrawn:
            lee.post(f"/requests/{number}/approve")
    lee.post("/requests/1/approve")

    server.kill()
    server.wait()
    server = start()
    lee = Browser(cookie)
    assert lee.get(switch).count(": cabled to") == PORTS
    assert "No requests are waiting" in lee.get("/queue")
    cables = csv.DictReader(io.StringIO(lee.get(f"{closet}/cabling.csv")))
    found = [[int(cable[key]) for key in ("Port", "Row", "Column", "Far port")] for cable in cables]
    assert found == [[i + 1, i // 100 + 1, i % 100 + 1, PORTS - i] for i in range(PORTS)]

    server.terminate()
    assert server.wait(15) == 0
finally:
    server.kill()
