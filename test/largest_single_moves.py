#!/usr/bin/env python3
"""Runs the built server on the most requests from ports' pages, on real sockets and files.

It joins every port of one 100 by 100 panel to another's, kills the server, and reads it all back.
Along the way, it sends forms twice and withdraws requests while the queue is at its longest.
Last, it sends a port's largest form.
"""
from concurrent.futures import ThreadPoolExecutor

from driver import Browser, join_form, running, sign_in, timed

PORTS = 100 * 100
TECHNICIANS = 8


def wait_for_change(stream):
    while (line := stream.readline()).replace(b" ", b"") != b"event:changed\n":
        assert line, "the stream ended"


with running(is_new=True, then_kill=True):
    cookie = sign_in("lee")
    lee = Browser(cookie)
    closet = lee.create("/closets", name="🚪" * 80)
    desks, switch = (
        lee.create(f"{closet}/panels", name=letter + "🔌" * 79, rows=100, columns=100)
        for letter in "AB"
    )

    def file_request(browser, port, reason="a new floor"):
        return browser.create(f"{desks}/ports/{port}", **join_form(switch, PORTS + 1 - port, "T" * 80, reason))

    changes = Browser(cookie).open("/changes")
    wait_for_change(changes)
    file_request(lee, 1, reason="🧵" * 2000)
    wait_for_change(changes)
    changes.close()

    def file_share(first):
        browser = Browser(cookie)
        for port in range(2 + first, PORTS + 1, TECHNICIANS):
            file_request(browser, port)

    with ThreadPoolExecutor(TECHNICIANS) as pool:
        list(pool.map(file_share, range(TECHNICIANS)))

    assert file_request(lee, 1, reason="🧵" * 2000) == "/requests/1"
    withdrawn = [file_request(lee, port) for port in range(2, PORTS + 1, 10)]
    for address in withdrawn * 2:
        assert lee.create(f"{address}/withdraw") == address
    assert lee.get(desks).count("Claimed by request") == PORTS - len(withdrawn)
    for port in range(2, PORTS + 1, 10):
        file_request(lee, port)

    assert lee.get(desks).count("Claimed by request") == PORTS
    assert lee.get("/queue").count(">request ") == 100
    for number in range(1, PORTS + len(withdrawn) + 1):
        if f"/requests/{number}" not in withdrawn:
            lee.post(f"/requests/{number}/approve")
    lee.post("/requests/1/approve")

with running():
    lee = Browser(cookie)
    assert lee.get(switch).count(": cabled to") == PORTS
    assert "No requests are waiting" in lee.get("/queue")
    found = [[int(cell) for cell in cable] for cable in lee.sheet(closet, "Port", "Row", "Column", "Far port")]
    assert found == [[i + 1, i // 100 + 1, i % 100 + 1, PORTS - i] for i in range(PORTS)]

    form = join_form(switch, 2, "T", "r" * 65_000)
    assert form["reason"] in timed("a port's largest form", lambda: lee.post(f"{desks}/ports/1", 400, **form)).text
