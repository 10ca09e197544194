#!/usr/bin/env python3
"""A history that's too long for histories.py to draw. The plans date from when there were few
captures, and now there are many. It's slow if whose a capture is gets looked up for each of its rows."""
from archive import capture_of, new_archive, send
from histories import TABLES, add, check, read_often
from service import MAX_PACKETS, add_archivist


def main():
    with new_archive() as sql:
        ann, bo = add_archivist("ann"), add_archivist("bo")
        for _ in range(60):
            send(ann, capture_of(1, 1))
        small = add(ann, 1, 1)
        sql(f"analyze {', '.join(TABLES)}")
        read_often(small, bo)
        for _ in range(900):
            send(bo, b"")
        check(add(ann, MAX_PACKETS, 1), bo)


main()
