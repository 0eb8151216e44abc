"""A closet of the largest panels with the longest names, for the scripts that send the largest lists."""
from driver import Browser, sign_in

PORTS = 100 * 100
MOVES = 500
CLOSET = "🚪" * 80
PANELS = [letter + "🔌" * 79 for letter in "ABCDEFGHIJ"]


class LargeCloset:
    """Has lee add the closet and its panels to a running desk. `grids` has the panels' addresses."""

    def __init__(self):
        self.cookie = sign_in("lee")
        lee = Browser(self.cookie)
        self.address = lee.create("/closets", name=CLOSET)
        self.grids = [lee.create(f"{self.address}/panels", name=name, rows=100, columns=100) for name in PANELS]

    def send(self, moves, status=303):
        form = {"moves": moves, "ticket": "🎫" * 80, "reason": "🧵" * 2000}
        return Browser(self.cookie).post(f"{self.address}/moves", status, **form)

    def ask_to_join_all(self):
        """Files 100 requests that join the panels in pairs, port to port, and returns their addresses."""
        ranges = [f"{low}-{low + MOVES - 1}" for low in range(1, PORTS, MOVES)]
        return [
            self.send(f"join, {near}, {ports}, {far}, {ports}").headers["location"]
            for near, far in zip(PANELS[::2], PANELS[1::2])
            for ports in ranges
        ]
