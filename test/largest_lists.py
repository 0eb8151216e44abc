#!/usr/bin/env python3
"""Runs the built server on the largest lists of moves, on real sockets and files.

It fills a page of the queue with requests of 500 moves each, approves them, moves 500 cables that
each cut off two ports, and kills the server. Then it sends the largest faulty forms, and empties a
panel and corrects its size from the largest to the smallest and back.
"""

from driver import Browser, join_form, running, sign_in, timed

PORTS = 100 * 100
MOVES = 500
FORM_BYTES = 2 << 20
CLOSET = "🚪" * 80
PANELS = [letter + "🔌" * 79 for letter in "ABCDEFGHIJ"]


with running(is_new=True, then_kill=True):
    cookie = sign_in("lee")
    lee = Browser(cookie)
    closet = lee.create("/closets", name=CLOSET)
    grids = [lee.create(f"{closet}/panels", name=name, rows=100, columns=100) for name in PANELS]

    def send(moves, status=303):
        return lee.post(f"{closet}/moves", status, moves=moves, ticket="🎫" * 80, reason="🧵" * 2000)

    for near, far in zip(PANELS[::2], PANELS[1::2]):
        for low in range(1, PORTS, MOVES):
            send(f"join, {near}, {low}-{low + MOVES - 1}, {far}, {low}-{low + MOVES - 1}")

    assert lee.get("/queue").count("<td>500 moves</td>") == 100
    assert lee.get(grids[0]).count("Claimed by request") == PORTS
    for number in range(1, 101):
        lee.post(f"/requests/{number}/approve")

    longest = "\r\n".join(f'join, "{PANELS[0]}", {n}, "{PANELS[2]}", {n}, "{CLOSET}"' for n in range(PORTS, PORTS - MOVES, -1))
    for _ in range(2):
        assert timed("the longest list", lambda: send(longest)).headers["location"] == "/requests/101"
    page = lee.get("/requests/101")
    assert page.split("Left with no cable")[1].count("<li>") == 2 * MOVES
    timed("approving it", lambda: lee.press(page, "Approve"))

with running():
    lee = Browser(cookie)
    cables = lee.sheet(closet, "Request")
    assert len(cables) == 5 * PORTS - MOVES
    assert cables.count(["101"]) == MOVES

    assert timed("500 conflicts", lambda: send(longest, 409)).text.count("are already joined") == MOVES

    # Each of these is a line and its size once it's encoded. The ticket and the reason take 25 KB.
    for line, size in [("x\n", 4), ("join,A,1,B,1\n", 23), (f"join,{PANELS[1]},1-500,{PANELS[3]},1-500\n", 1927)]:
        count = (FORM_BYTES - 25_000) // size
        reply = timed(f"{count:,} faulty lines", lambda: send(line * count, 400))
        assert reply.text.count("<li>Line ") >= count - 1 and f"<li>Line {count}: " in reply.text

    # A browser would encode these line breaks, so only another client can send this many.
    count = FORM_BYTES // 2 - 20
    headers = {**lee.headers, "content-type": "application/x-www-form-urlencoded"}
    lee.connection.request("POST", f"{closet}/moves", "ticket=a&reason=a&moves=" + "x\n" * count, headers)
    reply = timed(f"{count:,} faulty lines", lee.connection.getresponse)
    assert reply.status == 400 and reply.read().count(b"<li>Line ") == count

    timed("one long line", lambda: send("." * (FORM_BYTES - 25_000), 400))

    form = join_form(grids[9], 2, "T", "r" * 65_000)
    assert form["reason"] in timed("a port's largest form", lambda: lee.post(f"{grids[8]}/ports/1", 400, **form)).text

    for low in range(1, PORTS, MOVES):
        assert "port 10000" in lee.post(f"{grids[8]}/size", 409, rows=1, columns=1).text
        ports = f"{low}-{low + MOVES - 1}"
        last = send(f"pull, {PANELS[8]}, {ports}, {PANELS[9]}, {ports}").headers["location"]
        lee.post(f"{last}/approve")

    timed("removing 9,999 ports", lambda: lee.post(f"{grids[8]}/size", rows=1, columns=1))
    assert f"{grids[8]}/ports/" not in lee.get(last)
    timed("adding them back", lambda: lee.post(f"{grids[8]}/size", rows=100, columns=100))
    assert lee.get(grids[8]).count("<a class='free'") == PORTS
