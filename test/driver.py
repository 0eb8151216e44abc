"""Starts the built server and sends it requests, for the scripts in this folder."""
import http.client
import os
import subprocess
import time
from urllib.parse import urlencode

PASSWORD = "a long password"


def start(**extra):
    settings = {**os.environ, "LEAD_NAME": "lee", "LEAD_PASSWORD": PASSWORD, **extra}
    with open("server.log", "ab") as log:
        server = subprocess.Popen(
            [os.environ["PROGRAM"]], env=settings, stdout=subprocess.PIPE, stderr=log
        )
    assert server.stdout.readline().startswith(b"ready"), open("server.log").read()[-2000:]
    return server


class Browser:
    def __init__(self, cookie="", address=None):
        self.connection = http.client.HTTPConnection(address or f"127.0.0.1:{os.environ['PORT']}", timeout=60)
        self.headers = {"cookie": cookie} if cookie else {}

    def open(self, path):
        self.connection.request("GET", path, headers=self.headers)
        reply = self.connection.getresponse()
        assert reply.status == 200, (path, reply.status)
        return reply

    def get(self, path):
        began = time.monotonic()
        body = self.open(path).read()
        print(f"GET {path}: {len(body):,} bytes in {time.monotonic() - began:.2f} s")
        return body.decode("utf-8-sig")

    def post(self, path, status=303, **form):
        headers = {**self.headers, "content-type": "application/x-www-form-urlencoded"}
        self.connection.request("POST", path, urlencode(form), headers)
        reply = self.connection.getresponse()
        reply.text = reply.read().decode()
        assert reply.status == status, (path, reply.status)
        return reply


def sign_in(name):
    """Returns the session's cookie."""
    return Browser().post("/login", name=name, password=PASSWORD).headers["set-cookie"].split(";")[0]
