#!/usr/bin/env python3
"""A new capture is downloaded at once, in an archive that has earlier ones and has been idle.

While the service is idle, Postgres takes statistics of its tables. A script's database never does
that by itself, so `analyze` stands in for the wait. To really wait, on a database that does, pass
--wait."""
import sys
import time

from archive import browse, capture_of, download, keep, new_archive, row_text
from service import MAX_PACKETS, add_archivist, call


def idle(sql, seconds):
    if "--wait" in sys.argv:
        time.sleep(seconds)
    else:
        sql("analyze page, page_row")


def keep_five_and_idle(sql, token):
    small = [keep(token, capture_of(20)) for _ in range(5)]
    idle(sql, 70)
    return small


def after_small_captures(sql, ann):
    keep_five_and_idle(sql, ann)
    lines = download(ann, f"{keep(ann, capture_of(1_000))}/pages.csv")
    assert len(lines) == 24_001 and lines[-1] == ["1000", "8", "23", row_text(999, 23)]


def largest_after_small_captures(sql, ann):
    keep_five_and_idle(sql, ann)
    lines = download(ann, f"{keep(ann, capture_of(9_920))}/pages.csv?exact=true")
    assert len(lines) == 238_081 and lines[-1] == ["9920", "8", "23", row_text(9_919, 23)]


def same_file_again(sql, ann):
    content = capture_of(9_920)
    first = keep(ann, content)
    idle(sql, 75)
    lines = download(ann, f"{keep(ann, content)}/pages.csv")
    assert len(lines) == 238_081 and lines == download(ann, f"{first}/pages.csv")


def only_headers(sql, ann):
    keep_five_and_idle(sql, ann)
    capture = keep(ann, capture_of(MAX_PACKETS, rows=1))
    assert browse(ann, f"{capture}/pages?magazine=9")["items"] == []
    last = browse(ann, f"{capture}/pages/238095")
    assert last["magazine"] == 7 and last["rows"] == [{"number": 0, "text": row_text(238_094, 0)}]
    assert len(download(ann, f"{capture}/pages.csv")) == 238_096


def after_someone_elses_captures(sql, ann):
    bo = add_archivist("bo")
    small = keep_five_and_idle(sql, bo)
    capture = keep(ann, capture_of(1_000))
    lines = download(ann, f"{capture}/pages.csv")
    assert len(lines) == 24_001 and lines[-1] == ["1000", "8", "23", row_text(999, 23)]
    assert call(bo, "GET", f"{capture}/pages.csv")[0] == 404
    assert [len(download(bo, f"{own}/pages.csv")) for own in small] == [481] * 5


def main():
    for case in [
        after_small_captures,
        largest_after_small_captures,
        same_file_again,
        only_headers,
        after_someone_elses_captures,
    ]:
        print(case.__name__, flush=True)
        with new_archive() as sql:
            case(sql, add_archivist("ann"))


main()
