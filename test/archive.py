"""Builds up an archive on the built server, and reads it back within README.md's time limits."""
import csv
import io
import json
import os
import subprocess
import time
import uuid
from contextlib import contextmanager

from plain_model import IS_SOUND
from service import body_of, call, get_json, running, upload, wait_until

DOWNLOAD_SECONDS = 10
BROWSE_SECONDS = 1

WITH_PARITY = bytes(byte if IS_SOUND[byte] else byte ^ 128 for byte in range(256))


def psql(statements):
    subprocess.run(["psql", "-q", "-v", "ON_ERROR_STOP=1", os.environ["DATABASE_URL"]], input=statements, text=True, check=True)


@contextmanager
def new_archive():
    """Runs the server on new tables, and gives a function that runs SQL on them. It has few
    connections, so that repeated requests soon leave a cached plan on each."""
    schema = f"archive_{uuid.uuid4().hex}"
    psql(f"create schema {schema}")
    with running(DATABASE_URL=f"{os.environ['DATABASE_URL']}&schema={schema}", SQL_POOL="4"):
        yield lambda statement: psql(f"set search_path = {schema}; {statement}")
    psql(f"set client_min_messages = warning; drop schema {schema} cascade")


def row_text(page, row):
    return f"page {page} row {row}".ljust(40)


def capture_of(pages, rows=24):
    packets = (bytes([1 + n % 8, r]) + row_text(n, r).encode() for n in range(pages) for r in range(rows))
    return b"".join(packets).translate(WITH_PARITY)


def send(token, content):
    """Returns the new capture's path."""
    return f"/captures/{json.loads(body_of(upload(token, content), 202))['id']}"


def is_decoded(token, capture):
    return get_json(token, capture)["status"] == "decoded"


def keep(token, content):
    """Returns the new capture's path, as soon as it says that it's decoded."""
    capture = send(token, content)
    wait_until(lambda: is_decoded(token, capture))
    return capture


def get_within(seconds, token, path):
    began = time.monotonic()
    status, body = call(token, "GET", path)
    took = time.monotonic() - began
    assert status == 200 and took < seconds, f"{path} got {status} after {took:.1f} s"
    return body


def browse(token, path):
    return json.loads(get_within(BROWSE_SECONDS, token, path))


def download(token, path):
    """Returns the sheet's lines, with its heading."""
    return list(csv.reader(io.StringIO(get_within(DOWNLOAD_SECONDS, token, path).decode("utf-8-sig"))))
