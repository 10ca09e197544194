"""Runs the built server, and calls it."""
import json
import os
import subprocess
import time
import urllib.error
import urllib.request
from contextlib import contextmanager

ADMIN_TOKEN = "the-admin-token-for-this-script"
MAX_BYTES = 10_000_000
MAX_PACKETS = MAX_BYTES // 42

http = urllib.request.build_opener(urllib.request.ProxyHandler({}))


def call(token, method, path, body=None, content_type="application/json", key=None):
    headers = {"authorization": f"Bearer {token}", "content-type": content_type}
    if key:
        headers["idempotency-key"] = key
    request = urllib.request.Request(os.environ["URL"] + path, body, headers, method=method)
    try:
        with http.open(request, timeout=120) as reply:
            return reply.status, reply.read()
    except urllib.error.HTTPError as refusal:
        return refusal.code, refusal.read()


def body_of(reply, status=200):
    assert reply[0] == status, reply
    return reply[1]


def get_json(token, path):
    return json.loads(body_of(call(token, "GET", path)))


def wait_until(is_done):
    deadline = time.monotonic() + 240
    while not is_done():
        assert time.monotonic() < deadline, "it took too long"
        time.sleep(0.2)


def is_up():
    try:
        return call("", "GET", "/healthz")[0] == 200
    except OSError:
        return False


@contextmanager
def running(under=(), **settings):
    environment = {**os.environ, "ADMIN_TOKEN": ADMIN_TOKEN, **settings}
    server = subprocess.Popen([*under, os.environ["PROGRAM"]], env=environment)
    try:
        wait_until(is_up)
        yield
    finally:
        server.terminate()
        server.wait()


def add_archivist(name):
    new = json.dumps({"name": name, "role": "archivist"}).encode()
    account = json.loads(body_of(call(ADMIN_TOKEN, "POST", "/accounts", new), 201))
    issued = call(ADMIN_TOKEN, "POST", f"/accounts/{account['id']}/token", b"")
    return json.loads(body_of(issued, 201))["token"]


def upload(token, content, key=None):
    head = b'--the-boundary\r\nContent-Disposition: form-data; name="capture"; filename="a.cap"'
    form = head + b"\r\n\r\n" + content + b"\r\n--the-boundary--\r\n"
    return call(token, "POST", "/captures", form, "multipart/form-data; boundary=the-boundary", key)
