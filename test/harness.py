"""Starts and calls the built server, which is PROGRAM. PORT and URL say where it listens."""
import json
import os
import subprocess
import time
import urllib.error
import urllib.request

PASSWORD = "a long password"


def start(admin="root"):
    settings = dict(os.environ, ADMIN_NAME=admin, ADMIN_PASSWORD=PASSWORD)
    server = subprocess.Popen([os.environ["PROGRAM"]], env=settings, stdout=subprocess.PIPE)
    assert server.stdout.readline(), "the server didn't start"
    return server


def call(token, method, path, body=None, status=200):
    headers = {"content-type": "application/json"}
    if token:
        headers["authorization"] = f"Bearer {token}"
    data = None if body is None else json.dumps(body).encode()
    request = urllib.request.Request(os.environ["URL"] + path, data, headers, method=method)
    began = time.monotonic()
    try:
        response = urllib.request.urlopen(request, timeout=120)
    except urllib.error.HTTPError as refusal:
        response = refusal
    reply = response.read()
    print(f"{time.monotonic() - began:6.2f} s {method} {path}")
    assert response.status == status, (response.status, reply[:500])
    return json.loads(reply)


def log_in(name):
    return call(None, "POST", "/login", {"name": name, "password": PASSWORD})["token"]
