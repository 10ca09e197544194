#!/usr/bin/env python3
"""Sends the largest captures through each route of the built server, and compares the pages with
those of a plain decoder that's written from README.md."""
import csv
import io
import json
import os
import random
import subprocess
import time
import urllib.error
import urllib.request
from concurrent.futures import ThreadPoolExecutor

ADMIN_TOKEN = "the-admin-token-for-this-script"
MAX_BYTES = 10_000_000
MAX_PACKETS = MAX_BYTES // 42

IS_SOUND = [bin(byte).count("1") % 2 == 1 for byte in range(256)]
WITH_PARITY = bytes(byte if IS_SOUND[byte] else byte ^ 128 for byte in range(256))
SHOWN = bytes(byte % 128 if IS_SOUND[byte] and 32 <= byte % 128 < 127 else 32 for byte in range(256))
http = urllib.request.build_opener(urllib.request.ProxyHandler({}))


def call(token, method, path, body=None, content_type="application/json"):
    headers = {"authorization": f"Bearer {token}", "content-type": content_type}
    request = urllib.request.Request(os.environ["URL"] + path, body, headers, method=method)
    try:
        with http.open(request, timeout=120) as reply:
            return reply.status, reply.read()
    except urllib.error.HTTPError as refusal:
        return refusal.code, refusal.read()


def body_of(reply, status=200):
    assert reply[0] == status, reply
    return reply[1]


def wait_until(is_done):
    deadline = time.monotonic() + 240
    while not is_done():
        assert time.monotonic() < deadline, "it took too long"
        time.sleep(0.2)


def is_up():
    try:
        return call("", "GET", "/healthz")[0] == 200
    except OSError:
        return False


def add_archivist(name):
    new = json.dumps({"name": name, "role": "archivist"}).encode()
    account = json.loads(body_of(call(ADMIN_TOKEN, "POST", "/accounts", new), 201))
    issued = call(ADMIN_TOKEN, "POST", f"/accounts/{account['id']}/token", b"")
    return json.loads(body_of(issued, 201))["token"]


def upload(token, content):
    head = b'--the-boundary\r\nContent-Disposition: form-data; name="capture"; filename="a.cap"'
    form = head + b"\r\n\r\n" + content + b"\r\n--the-boundary--\r\n"
    return call(token, "POST", "/captures", form, "multipart/form-data; boundary=the-boundary")


def decode(content):
    """Returns the capture's counts, and the lines of its spreadsheet."""
    pages, open_pages, discarded, unreadable = [], {}, 0, 0
    for start in range(0, len(content) - 41, 42):
        magazine, row = content[start : start + 2]
        if not (IS_SOUND[magazine] and IS_SOUND[row]):
            unreadable += 1
            continue
        magazine, row = magazine % 128, row % 128
        if row == 0:
            open_pages[magazine] = {}
            pages.append((magazine, open_pages[magazine]))
        if magazine in open_pages:
            open_pages[magazine][row] = content[start + 2 : start + 42].translate(SHOWN).decode()
        else:
            discarded += 1

    counts = {
        "pages": len(pages),
        "discarded_rows": discarded,
        "unreadable_packets": unreadable,
        "trailing_bytes": len(content) % 42,
    }
    lines = [
        [str(number), str(magazine), str(row), rows[row]]
        for number, (magazine, rows) in enumerate(pages, 1)
        for row in sorted(rows)
    ]
    return counts, lines


def filled(packet_at):
    content = b"".join(packet_at(at) for at in range(MAX_PACKETS))
    return content.translate(WITH_PARITY).ljust(MAX_BYTES)


def check(name, content):
    token, began = add_archivist(name), time.monotonic()

    def get(path):
        return body_of(call(token, "GET", path))

    capture = f"/captures/{json.loads(body_of(upload(token, content), 202))['id']}"
    wait_until(lambda: json.loads(get(capture))["status"] == "decoded")
    print(f"{name}: decoded after {time.monotonic() - began:.1f} s", flush=True)

    counts, lines = decode(content)
    [summary] = json.loads(get("/captures"))["items"]
    assert {count: summary[count] for count in counts} == counts, (summary, counts)
    assert len(json.loads(get(f"{capture}/pages?limit=100"))["items"]) == 100

    last = json.loads(get(f"{capture}/pages/{counts['pages']}"))
    shown = [[str(last["number"]), str(last["magazine"]), str(r["number"]), r["text"]] for r in last["rows"]]
    assert shown == [line for line in lines if line[0] == str(counts["pages"])]

    exact = list(csv.reader(io.StringIO(get(f"{capture}/pages.csv?exact=true").decode())))
    assert exact[1:] == lines
    usual = list(csv.reader(io.StringIO(get(f"{capture}/pages.csv").decode("utf-8-sig"))))
    assert len(usual) == len(exact) and not any(line[3].startswith("=") for line in usual)

    body_of(call(token, "DELETE", capture), 204)
    print(f"{name}: done after {time.monotonic() - began:.1f} s", flush=True)


def check_while_uploading(content):
    """Small uploads mustn't hold up a large capture, and a deletion may come while it's saved."""
    token = add_archivist("busy")

    def add(content):
        return f"/captures/{json.loads(body_of(upload(token, content), 202))['id']}"

    def is_decoded_after_upload():
        body_of(call(token, "DELETE", add(content[:84])), 204)
        return json.loads(body_of(call(token, "GET", large)))["status"] == "decoded"

    large = add(content)
    wait_until(is_decoded_after_upload)

    unwanted = add(content)
    time.sleep(1)
    body_of(call(token, "DELETE", unwanted), 204)
    body_of(call(token, "GET", f"{unwanted}/pages"), 404)


def main():
    captures = {
        "only headers": filled(lambda at: bytes([at % 128, 0]) + b"%40d" % at),
        "full pages": filled(lambda at: bytes([at % 8, at // 8 % 128]) + b'=",' * 11 + b"%7d" % at),
        "noise": random.Random(1).randbytes(MAX_BYTES),
    }
    server = subprocess.Popen([os.environ["PROGRAM"]], env={**os.environ, "ADMIN_TOKEN": ADMIN_TOKEN})
    try:
        wait_until(is_up)
        assert upload(ADMIN_TOKEN, bytes(MAX_BYTES + 1))[0] == 413
        with ThreadPoolExecutor() as pool:
            list(pool.map(check, captures.keys(), captures.values()))
        check_while_uploading(captures["only headers"])
    finally:
        server.terminate()
        server.wait()


main()
