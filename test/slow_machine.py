#!/usr/bin/env python3
"""The largest capture still downloads, and is known when it's sent again, on a machine that's several
times slower than this one.

valgrind stands in for that machine. With no tool, all that it does is slow the server down."""
import os
import shutil
from pathlib import Path

from archive import capture_of, download, keep
from service import add_archivist, body_of, decode, running, upload


def main():
    if not shutil.which("valgrind"):
        Path(os.environ["SKIP_FILE"]).write_text("this needs valgrind")
        return

    content = capture_of(9_920)
    with running():
        ann = add_archivist("ann")
        capture = keep(ann, content)
        body_of(upload(ann, bytes(len(content)), key="big"), 202)
    with running(under=["valgrind", "-q", "--tool=none"]):
        assert download(ann, f"{capture}/pages.csv")[1:] == decode(content)[1]
        assert b"already_done" in body_of(upload(ann, bytes(len(content)), key="big"), 409)


main()
