#!/usr/bin/env python3
"""Checks that README.md's steps to restore keep out a lead who was shut out after the backup."""
import os
import re
from contextlib import ExitStack
from pathlib import Path

from driver import Browser, running, serving, sign_in
from steps import Desk, begin, follow, section


def shut_out_max(address):
    lee = Browser(sign_in("lee", address), address)
    lee.post(re.search(r'<td>max</td>.*?action="([^"]+)', lee.get("/people"), re.S)[1], access="shut")


def status_for(cookie, address):
    """Returns none if nothing is listening there."""
    browser = Browser(cookie, address)
    try:
        browser.connection.request("GET", "/people", headers=browser.headers)
    except ConnectionRefusedError:
        return None
    return browser.connection.getresponse().status


def start_as_in(step, servers):
    """Runs the step's command, with a free port for the one it names, and returns where it listens."""
    command = re.search(r"`([^`]*) tmp/main`", step)[1]
    command = re.sub(r"PORT=\d+", f"PORT={int(os.environ['PORT']) + 1}", command)
    Path("server.log").unlink()
    port = servers.enter_context(serving(["sh", "-c", f'exec env {command} "$PROGRAM"']))
    host = re.search(r"listening on (?:http://)?([\d.]+)", Path("server.log").read_text())[1]
    return f"{host}:{port}"


def restore_without_max(settings):
    Desk()
    os.environ.update(settings)
    usual = f"{settings.get('HOST', '127.0.0.1')}:{os.environ['PORT']}"
    with running():
        cookie = sign_in("max", usual)
        assert status_for(cookie, usual) == 200
    assert follow("To back up")
    with running():
        shut_out_max(usual)

    assert follow("To restore")
    is_shut_out = False
    with ExitStack() as servers:
        for step in re.split(r"^\d\. ", section("To restore"), flags=re.M)[3:]:
            if "Stop the desk" in step:
                servers.close()
            if " tmp/main`" in step:
                address = start_as_in(step, servers)
                assert is_shut_out or address == f"127.0.0.1:{int(os.environ['PORT']) + 1}", step
            assert status_for(cookie, usual) in (None, 401), step
            if "Shut out" in step:
                # The lead's browser is on plain HTTP there, so it can't rely on a secure cookie.
                assert not sign_in("lee", address).startswith("__Host-")
                shut_out_max(address)
                is_shut_out = True

        assert status_for(cookie, usual) == 401
        assert status_for(sign_in("lee", usual), usual) == 200
        assert status_for(sign_in("tam", usual), usual) == 403


# Until max is shut out, the desk may listen only on this machine, at a port that no proxy knows of.
for settings in (
    {},
    {"HOST": "127.0.0.2"},
    {"HOST": "127.0.0.1", "STET_BEHIND_PROXY": "https", "HOSTS": "desk.example.com"},
):
    begin(f"With {settings}, a lead who was shut out after the backup can't reach the restored desk.")
    restore_without_max(settings)
    for setting in settings:
        del os.environ[setting]
