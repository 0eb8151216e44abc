#!/usr/bin/env python3
"""Presses the buttons of pages that were left open while the desk was restored."""
from driver import running
from steps import Desk, begin, follow

for ports in ((2, 9), (1, 1)):
    begin(f"After a restore, old pages don't act on a new request that joins {ports}.")
    desk = Desk()
    assert follow("To back up")
    with running():
        desk.file(1, 1)
        lees, tams = (desk.browser(name).get("/requests/1") for name in ("lee", "tam"))
    assert follow("To restore")
    with running():
        lee, tam = desk.browser("lee"), desk.browser("tam")
        lee.press(lees, "Approve", 404)
        assert desk.file(*ports) == "/requests/1"
        for browser, page, button in ((lee, lees, "Approve"), (lee, lees, "Reject"), (tam, tams, "Withdraw")):
            assert "page is out of date" in browser.press(page, button, 409).text
        page = lee.get("/requests/1")
        assert "<dd>Pending</dd>" in page and desk.cables() == []
        for _ in range(2):
            lee.press(page, "Approve")
        assert desk.cables() == [ports[0]]
        lee.press(lees, "Approve", 409)

begin("A page still works after a restore that keeps its request, and so does a call with no fields.")
desk = Desk()
with running():
    for port in (1, 2, 3):
        desk.file(port, port)
    page = desk.browser("lee").get("/requests/1")
assert follow("To back up") and desk.cables_once_started() == [] and follow("To restore")
with running():
    lee = desk.browser("lee")
    lee.press(page, "Approve")
    assert desk.cables() == [1]
    lee.post("/requests/2/approve")
    assert desk.cables() == [1, 2]
    lee.connection.request("POST", "/requests/3/approve", headers=lee.headers)  # with no content type
    assert lee.connection.getresponse().status == 303 and desk.cables() == [1, 2, 3]
