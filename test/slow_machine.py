#!/usr/bin/env python3
"""The largest capture still downloads, is known when it's sent again, and has its edition made and
read, on a machine that's several times slower than this one.

valgrind stands in for that machine. With no tool, all that it does is slow the server down."""
import os
import shutil
from pathlib import Path

from archive import capture_of, download, keep
from editions import ask, make_edition, wait_for_edition
from plain_model import decode, plain_edition, sheet_of
from service import MAX_PACKETS, add_archivist, body_of, get_json, running, upload


def main():
    if not shutil.which("valgrind"):
        Path(os.environ["SKIP_FILE"]).write_text("this needs valgrind")
        return

    content = capture_of(9_920)
    with running():
        ann = add_archivist("ann")
        capture = keep(ann, content)
        body_of(upload(ann, bytes(len(content)), key="big"), 202)
        one_page = keep(ann, capture_of(1, rows=1) * MAX_PACKETS)
        make_edition(ann, one_page, 1, 4)
    with running(under=["valgrind", "-q", "--tool=none"]):
        assert download(ann, f"{capture}/pages.csv")[1:] == decode(content)[1]
        assert b"already_done" in body_of(upload(ann, bytes(len(content)), key="big"), 409)

        ask(ann, capture, 1, 12)
        wait_for_edition(ann, capture)
        assert download(ann, f"{capture}/edition/pages.csv")[1:] == sheet_of(plain_edition(content, 1, 12)[1])
        page = get_json(ann, f"{one_page}/edition/pages/1")
        assert page["sources"] == list(range(1, MAX_PACKETS + 1))


main()
