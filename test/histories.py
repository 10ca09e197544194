#!/usr/bin/env python3
"""Whatever has happened to the archive, a decoded capture and its edition are browsed and downloaded
whole and in time, and only by their archivist.

Postgres plans a statement by statistics that may be stale, and keeps the plan of one that's often
sent. So a history has analyzing, vacuuming and repeated reading among its uploads and deletions.
Pass some numbers to draw other histories than the usual ones."""
import random
import sys
from dataclasses import dataclass

from archive import browse, capture_of, download, keep, new_archive
from editions import check_edition, make_edition
from plain_model import decode, plain_edition
from service import add_archivist, body_of, call

# Each is pages, and rows on a page. The large ones are enough to make quadratic work miss its limit.
SMALL = [(0, 0), (1, 1), (20, 24)]
LARGE = [(1_000, 24), (24_000, 1), (200, 128)]
TABLES = ["capture, edition", "page, edition_page", "page_row, edition_row"]

# A round takes each of these steps with this chance, in any order, and then adds a large capture.
STEPS = {"upload": 0.7, "delete": 0.4, "analyze": 0.7, "vacuum": 0.3, "read": 0.2}
ROUNDS = 5


@dataclass
class Kept:
    token: str
    path: str
    lines: list  # as the plain decoder has them
    edition: tuple


def add(token, pages, rows):
    content = capture_of(pages, rows)
    path = keep(token, content)
    make_edition(token, path, 1, 12)
    return Kept(token, path, decode(content)[1], plain_edition(content, 1, 12))


def check_listing(kept, magazine):
    expected = [
        {"number": int(page), "magazine": int(its_magazine), "header": text}
        for page, its_magazine, row, text in kept.lines
        if row == "0" and magazine in ("", its_magazine)
    ]
    path = f"{kept.path}/pages?magazine={magazine}"
    first = browse(kept.token, path)
    assert first["items"] == expected[:100]
    if len(expected) > 100:
        assert browse(kept.token, f"{path}&after={first['next']}")["items"] == expected[100:200]


def check_page(kept, number):
    page = browse(kept.token, f"{kept.path}/pages/{number}")
    shown = [[str(page["number"]), str(page["magazine"]), str(row["number"]), row["text"]] for row in page["rows"]]
    assert shown == [line for line in kept.lines if line[0] == number]


def check(kept, stranger):
    for magazine in ["", "8", "9"]:
        check_listing(kept, magazine)
    if kept.lines:
        check_page(kept, kept.lines[-1][0])
    for route in ["pages.csv", "pages.csv?exact=true"]:
        assert download(kept.token, f"{kept.path}/{route}")[1:] == kept.lines
    check_edition(kept.token, kept.path, *kept.edition)
    for route in ["pages", "pages/1", "pages.csv", "edition", "edition/pages", "edition/pages/1", "edition/pages.csv"]:
        assert call(stranger, "GET", f"{kept.path}/{route}")[0] == 404


def read_often(kept, stranger):
    for _ in range(30):
        check(kept, stranger)


def drawn_history(sql, rng):
    ann, bo, stranger = map(add_archivist, ["ann", "bo", "cy"])
    archive = []

    def upload_one_of(sizes):
        archive.append(add(rng.choice([ann, bo]), *rng.choice(sizes)))
        check(archive[-1], stranger)

    for _ in range(ROUNDS):
        steps = [step for step, chance in STEPS.items() if rng.random() < chance]
        rng.shuffle(steps)
        print(f"steps: {steps}", flush=True)
        for step in steps:
            if step == "upload":
                upload_one_of(SMALL)
            elif step == "delete":
                for kept in rng.sample(archive, rng.randint(0, len(archive))):
                    body_of(call(kept.token, "DELETE", kept.path), 204)
                    archive.remove(kept)
            elif step == "read":
                upload_one_of([(1, 1)])
                read_often(archive[-1], stranger)
            else:
                sql(f"{step} {', '.join(rng.sample(TABLES, rng.choice([1, 2, 3, 3])))}")

        upload_one_of(LARGE)
        check(rng.choice(archive), stranger)


def main():
    for seed in map(int, sys.argv[1:] or [1, 2, 3]):
        print(f"history {seed}", flush=True)
        with new_archive() as sql:
            drawn_history(sql, random.Random(seed))


if __name__ == "__main__":
    main()
