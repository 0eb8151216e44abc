#!/usr/bin/env python3
"""Empties a full panel of the largest size, and corrects it to the smallest size and back."""
from driver import Browser, running, timed
from large_closet import MOVES, PANELS, PORTS, LargeCloset

with running(is_new=True, then_kill=True):
    closet = LargeCloset()
    lee = Browser(closet.cookie)
    for request in closet.ask_to_join_all():
        lee.post(f"{request}/approve")

with running():
    lee, grid = Browser(closet.cookie), closet.grids[8]
    for low in range(1, PORTS, MOVES):
        assert "port 10000" in lee.post(f"{grid}/size", 409, rows=1, columns=1).text
        ports = f"{low}-{low + MOVES - 1}"
        last = closet.send(f"pull, {PANELS[8]}, {ports}, {PANELS[9]}, {ports}").headers["location"]
        lee.post(f"{last}/approve")

    timed("removing 9,999 ports", lambda: lee.post(f"{grid}/size", rows=1, columns=1))
    assert f"{grid}/ports/" not in lee.get(last)
    timed("adding them back", lambda: lee.post(f"{grid}/size", rows=100, columns=100))
    assert lee.get(grid).count("<a class='free'") == PORTS
