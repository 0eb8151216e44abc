"""Runs the built server and sends it requests, for the scripts in this folder."""
import csv
import http.client
import io
import os
import re
import subprocess
import time
from contextlib import contextmanager
from pathlib import Path
from urllib.parse import urlencode

PASSWORD = "a long password"


@contextmanager
def serving(command, settings=None, then_kill=False):
    """Runs a command that starts the server, for as long as the block does, and yields its port.

    The server then has to stop cleanly, unless it's to be killed as in a crash.
    """
    with open("server.log", "ab") as log:
        server = subprocess.Popen(command, env={**os.environ, **(settings or {})}, stdout=subprocess.PIPE, stderr=log)
    try:
        ready = server.stdout.readline().decode()
        assert ready.startswith("ready"), Path("server.log").read_text()[-2000:]
        yield int(ready.split()[1])
        if not then_kill:
            server.terminate()
            assert server.wait(15) == 0
    finally:
        server.kill()
        server.wait()


def running(is_new=False, then_kill=False, **settings):
    """Serves a desk whose lead is lee. Its data has to be there already, unless it's new."""
    usual = {"LEAD_NAME": "lee", "LEAD_PASSWORD": PASSWORD, "DATA_THERE": "0" if is_new else "1"}
    return serving([os.environ["PROGRAM"]], {**usual, **settings}, then_kill)


def timed(what, send):
    began = time.monotonic()
    reply = send()
    print(f"{what}: {time.monotonic() - began:.2f} s")
    return reply


class Browser:
    def __init__(self, cookie="", address=None):
        self.connection = http.client.HTTPConnection(address or f"127.0.0.1:{os.environ['PORT']}", timeout=60)
        self.headers = {"cookie": cookie} if cookie else {}

    def open(self, path):
        self.connection.request("GET", path, headers=self.headers)
        reply = self.connection.getresponse()
        assert reply.status == 200, (path, reply.status)
        return reply

    def get(self, path):
        return timed(f"GET {path}", lambda: self.open(path).read()).decode("utf-8-sig")

    def post(self, path, status=303, **form):
        headers = {**self.headers, "content-type": "application/x-www-form-urlencoded"}
        self.connection.request("POST", path, urlencode(form), headers)
        reply = self.connection.getresponse()
        reply.text = reply.read().decode()
        assert reply.status == status, (path, reply.status)
        return reply

    def create(self, path, **form):
        """Posts a form, and returns the address that it leads to."""
        return self.post(path, **form).headers["location"]

    def press(self, page, button, status=303):
        """Posts what a button on this page would, with its form's hidden fields."""
        [form] = [form for form in re.findall(r"<form.*?</form>", page, re.S) if f">{button}</button>" in form]
        action = re.search(f'formaction="([^"]+)">{button}<', form) or re.search(r"action=.([^'\"]+)", form)
        fields = re.findall(r"<input type=.hidden. name=.(\w+). value=.([^'\"]*)", form)
        return self.post(action[1], status, **dict(fields))

    def sheet(self, closet, *headings):
        """Returns the cells under these headings, for each cable on a closet's sheet."""
        cables = csv.DictReader(io.StringIO(self.get(f"{closet}/cabling.csv")))
        return [[cable[heading] for heading in headings] for cable in cables]


def join_form(far_panel, far_port, ticket="4711", reason="new desk"):
    """Returns the fields of a port's form, given the address of the panel to join it to."""
    to = {"to_panel": far_panel.split("/")[-1], "to_port": far_port}
    return {"action": "join", "ticket": ticket, "reason": reason, **to}


def sign_in(name, address=None):
    """Returns the session's cookie."""
    reply = Browser(address=address).post("/login", name=name, password=PASSWORD)
    return reply.headers["set-cookie"].split(";")[0]
