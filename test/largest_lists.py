#!/usr/bin/env python3
"""Runs the built server on the largest lists of moves, on real sockets and files.

It fills a page of the queue with requests of 500 moves each, approves them, moves 500 cables that
each cut off two ports, and kills the server. Then it sends the largest faulty lists.
"""
from driver import Browser, running, timed
from large_closet import CLOSET, MOVES, PANELS, PORTS, LargeCloset

FORM_BYTES = 2 << 20

with running(is_new=True, then_kill=True):
    closet = LargeCloset()
    lee = Browser(closet.cookie)
    requests = closet.ask_to_join_all()
    assert lee.get("/queue").count("<td>500 moves</td>") == 100
    assert lee.get(closet.grids[0]).count("Claimed by request") == PORTS
    for request in requests:
        lee.post(f"{request}/approve")

    longest = "\r\n".join(f'join, "{PANELS[0]}", {n}, "{PANELS[2]}", {n}, "{CLOSET}"' for n in range(PORTS, PORTS - MOVES, -1))
    for _ in range(2):
        assert timed("the longest list", lambda: closet.send(longest)).headers["location"] == "/requests/101"
    page = lee.get("/requests/101")
    assert page.split("Left with no cable")[1].count("<li>") == 2 * MOVES
    timed("approving it", lambda: lee.press(page, "Approve"))

with running():
    lee = Browser(closet.cookie)
    cables = lee.sheet(closet.address, "Request")
    assert len(cables) == 5 * PORTS - MOVES
    assert cables.count(["101"]) == MOVES

    assert timed("500 conflicts", lambda: closet.send(longest, 409)).text.count("are already joined") == MOVES

    # Each of these is a line and its size once it's encoded. The ticket and the reason take 25 KB.
    for line, size in [("x\n", 4), ("join,A,1,B,1\n", 23), (f"join,{PANELS[1]},1-500,{PANELS[3]},1-500\n", 1927)]:
        count = (FORM_BYTES - 25_000) // size
        reply = timed(f"{count:,} faulty lines", lambda: closet.send(line * count, 400))
        assert reply.text.count("<li>Line ") >= count - 1 and f"<li>Line {count}: " in reply.text

    # A browser would encode these line breaks, so only another client can send this many.
    count = FORM_BYTES // 2 - 20
    headers = {**lee.headers, "content-type": "application/x-www-form-urlencoded"}
    lee.connection.request("POST", f"{closet.address}/moves", "ticket=a&reason=a&moves=" + "x\n" * count, headers)
    reply = timed(f"{count:,} faulty lines", lee.connection.getresponse)
    assert reply.status == 400 and reply.read().count(b"<li>Line ") == count

    timed("one long line", lambda: closet.send("." * (FORM_BYTES - 25_000), 400))
