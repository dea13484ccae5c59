"""Starts and calls the built server, which is PROGRAM. PORT and URL say where it listens."""
import json
import os
import subprocess
import time
import urllib.error
import urllib.request

PASSWORD = "a long password"


class Server:
    """Runs for the length of a `with` block, and is killed however that ends."""

    def __enter__(self):
        self._start("root")
        return self

    def __exit__(self, *_):
        self._kill()

    def restart(self, admin="root"):
        """Kills the server, and starts it on the same data with this ADMIN_NAME."""
        self._kill()
        self._start(admin)

    def stop_cleanly(self):
        self._process.terminate()
        assert self._process.wait(60) == 0, "the server didn't stop cleanly"

    def _start(self, admin):
        settings = dict(os.environ, ADMIN_NAME=admin, ADMIN_PASSWORD=PASSWORD)
        self._process = subprocess.Popen([os.environ["PROGRAM"]], env=settings,
                                         stdout=subprocess.PIPE)
        assert self._process.stdout.readline(), "the server didn't start"

    def _kill(self):
        self._process.kill()
        self._process.wait()


def call(token, method, path, body=None, status=200):
    headers = {"content-type": "application/json"}
    if token:
        headers["authorization"] = f"Bearer {token}"
    data = None if body is None else json.dumps(body).encode()
    request = urllib.request.Request(os.environ["URL"] + path, data, headers, method=method)
    began = time.monotonic()
    try:
        response = urllib.request.urlopen(request, timeout=120)
    except urllib.error.HTTPError as refusal:
        response = refusal
    reply = response.read()
    print(f"{time.monotonic() - began:6.2f} s {method} {path}")
    assert response.status == status, (response.status, reply[:500])
    return json.loads(reply)


def log_in(name):
    return call(None, "POST", "/login", {"name": name, "password": PASSWORD})["token"]
