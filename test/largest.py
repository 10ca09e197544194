#!/usr/bin/env python3
"""Sends the largest captures through each route of the built server, and compares the pages with
those of a plain decoder that's written from README.md."""
import json
import random
import time
from concurrent.futures import ThreadPoolExecutor

from archive import WITH_PARITY, download, is_decoded, keep, send
from plain_model import decode
from service import ADMIN_TOKEN, MAX_BYTES, MAX_PACKETS
from service import add_archivist, body_of, call, get_json, running, upload, wait_until


def filled(packet_at):
    content = b"".join(packet_at(at) for at in range(MAX_PACKETS))
    return content.translate(WITH_PARITY).ljust(MAX_BYTES)


def check(name, content):
    token, began = add_archivist(name), time.monotonic()
    capture = keep(token, content)
    print(f"{name}: decoded after {time.monotonic() - began:.1f} s", flush=True)

    counts, lines = decode(content)
    [summary] = get_json(token, "/captures")["items"]
    assert {count: summary[count] for count in counts} == counts, (summary, counts)
    assert len(get_json(token, f"{capture}/pages?limit=100")["items"]) == 100

    last = get_json(token, f"{capture}/pages/{counts['pages']}")
    shown = [[str(last["number"]), str(last["magazine"]), str(r["number"]), r["text"]] for r in last["rows"]]
    assert shown == [line for line in lines if line[0] == str(counts["pages"])]

    exact = download(token, f"{capture}/pages.csv?exact=true")
    assert exact[1:] == lines
    usual = download(token, f"{capture}/pages.csv")
    assert len(usual) == len(exact) and not any(line[3].startswith("=") for line in usual)

    body_of(call(token, "DELETE", capture), 204)
    print(f"{name}: done after {time.monotonic() - began:.1f} s", flush=True)


def check_while_uploading(content):
    """Small uploads mustn't hold up a large capture, and a deletion may come while it's saved."""
    token = add_archivist("busy")

    def is_decoded_after_upload():
        body_of(call(token, "DELETE", send(token, content[:84])), 204)
        return is_decoded(token, large)

    large = send(token, content)
    wait_until(is_decoded_after_upload)

    unwanted = send(token, content)
    time.sleep(1)
    body_of(call(token, "DELETE", unwanted), 204)
    body_of(call(token, "GET", f"{unwanted}/pages"), 404)


def check_key(content):
    """Two files that differ in their last byte are each sent twice, at once and under one key."""
    token, files = add_archivist("keyed"), [content, content[:-1] + b"?"] * 2
    with ThreadPoolExecutor(len(files)) as pool:
        replies = list(pool.map(lambda file: upload(token, file, key="big"), files))

    codes = [json.loads(body).get("code", status) for status, body in replies]
    by_file = [set(codes[0::2]), set(codes[1::2])]
    assert sorted(by_file, key=len) == [{"key_reused"}, {202, "already_done"}], codes
    assert len(get_json(token, "/captures")["items"]) == 1


def main():
    captures = {
        "only headers": filled(lambda at: bytes([at % 128, 0]) + b"%40d" % at),
        "full pages": filled(lambda at: bytes([at % 8, at // 8 % 128]) + b'=",' * 11 + b"%7d" % at),
        "noise": random.Random(1).randbytes(MAX_BYTES),
    }
    with running():
        assert upload(ADMIN_TOKEN, bytes(MAX_BYTES + 1))[0] == 413
        with ThreadPoolExecutor() as pool:
            list(pool.map(check, captures.keys(), captures.values()))
        check_while_uploading(captures["only headers"])
        check_key(bytes(MAX_BYTES))


main()
