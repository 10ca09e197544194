#!/usr/bin/env python3
"""/healthz gets 200 throughout, while five archivists each upload the largest capture, have it decoded
and its edition made, and run six of its downloads at once."""
import time
from concurrent.futures import ThreadPoolExecutor

from archive import capture_of, keep
from editions import ask, wait_for_edition
from service import add_archivist, body_of, call, running


def count_lines(download):
    """A download has low priority, so on a crowded machine it may be turned away before it starts."""
    token, path = download
    for _ in range(20):
        status, body = call(token, "GET", path)
        if not (status == 503 and b"timed out before it started" in body):
            break
    return body_of((status, body)).count(b"\n")


def keep_busy():
    content, tokens = capture_of(9_920), [add_archivist(f"archivist {n}") for n in range(5)]

    def add(token):
        capture = keep(token, content)
        ask(token, capture, 1, 12)
        wait_for_edition(token, capture)
        return [(token, f"{capture}/{sheet}") for sheet in ["pages.csv", "edition/pages.csv"] * 3]

    with ThreadPoolExecutor(30) as pool:
        downloads = [download for own in pool.map(add, tokens) for download in own]
        assert list(pool.map(count_lines, downloads)) == [238_081] * 30


def main():
    with running(), ThreadPoolExecutor() as pool:
        work, statuses = pool.submit(keep_busy), []
        while not work.done():
            statuses.append(call("", "GET", "/healthz")[0])
            time.sleep(0.05)
        work.result()
        assert set(statuses) == {200}, statuses


main()
