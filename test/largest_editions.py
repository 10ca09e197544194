#!/usr/bin/env python3
"""Makes editions of the largest captures on the built server, and reads them back in time."""
import random

from archive import WITH_PARITY, browse, keep, new_archive
from editions import check_edition, make_edition
from plain_model import plain_edition
from service import MAX_PACKETS, add_archivist, body_of, call


def packet(magazine, row, text):
    """A ~ is a byte that fails its parity check."""
    return (bytes([magazine, row]) + text.ljust(40).encode()).translate(WITH_PARITY).replace(b"\xfe", b"\xff")


def check(token, capture, content, first, last, **more):
    took = make_edition(token, capture, first, last, **more)
    summary, pages = plain_edition(content, first, last, **more)
    print(f"{summary} after {took:.1f} s", flush=True)
    check_edition(token, capture, summary, pages)
    return pages


def one_page(ann):
    content = (packet(1, 0, "P100") + packet(1, 1, "R~in") + packet(1, 0, "P100") + packet(1, 1, "~ain")) * 59_523
    [page] = check(ann, keep(ann, content), content, 1, 4)
    assert len(page["sources"]) == 119_046
    assert page["rows"][1] == {"number": 1, "text": "Rain".ljust(40), "copies": 119_046, "used": 119_046, "lost": 0}


def one_showing(ann):
    content = packet(1, 0, "P100") + (packet(1, 1, "R~in") + packet(1, 1, "~ain")) * 119_047
    [page] = check(ann, keep(ann, content), content, 1, 4)
    assert page["rows"][1] == {"number": 1, "text": "Rain".ljust(40), "copies": 238_094, "used": 238_094, "lost": 0}


def only_headers(ann):
    content = b"".join(packet(1, 0, f"{n:06}") for n in range(MAX_PACKETS, 0, -1))
    capture = keep(ann, content)
    pages = check(ann, capture, content, 1, 6)
    assert len(pages) == 238_095 and pages[0]["label"] == "000001" and pages[0]["sources"] == [238_095]

    pages = check(ann, capture, content, 1, 5, min_showings=10)
    assert len(pages) == 23_808 and browse(ann, f"{capture}/edition")["unlabeled"] == 15
    assert pages[0]["label"] == "00001" and pages[0]["sources"] == list(range(238_077, 238_087))
    assert pages[-1]["label"] == "23808"
    assert check(ann, capture, content, 1, 6, min_showings=1_000_000) == []

    # The most pages give way to the most sources.
    [page] = check(ann, capture, content, 40, 40)
    assert page["showings"] == 238_095
    body_of(call(ann, "DELETE", capture), 204)


def noisy_evening(ann):
    """200 real pages are repeated with 1% bad bytes, and every row is mended perfectly."""

    def text(page, row):
        return f"P{page:03} row {row} ".ljust(40, "abcdefg"[page % 7])

    rng = random.Random(1)
    content = bytearray(b"".join(packet(1 + n % 8, row, text(n % 200, row)) for n in range(9_920) for row in range(24)))
    for at in rng.sample(range(len(content)), len(content) // 100):
        content[at] ^= 1 << rng.randrange(8)

    pages = check(ann, keep(ann, bytes(content)), bytes(content), 1, 4)
    assert len(pages) == 200
    for page in pages:
        assert [row["text"] for row in page["rows"]] == [text(int(page["label"][1:]), row) for row in range(24)]


def ghost_pages(ann):
    """With 0.5% bad bits, some labels are misread, and min_showings leaves just the 200 real pages."""
    rng = random.Random(1)
    content = bytearray(b"".join(packet(1 + n % 8, row, f"P{n % 200:03}") for n in range(9_920) for row in range(24)))
    for bit in rng.sample(range(len(content) * 8), len(content) * 8 // 200):
        content[bit // 8] ^= 1 << bit % 8

    capture, real = keep(ann, bytes(content)), {(1 + n % 8, f"P{n:03}") for n in range(200)}
    whole = check(ann, capture, bytes(content), 1, 4)
    kept = check(ann, capture, bytes(content), 1, 4, min_showings=2)
    assert len(whole) > 200 and {(page["magazine"], page["label"]) for page in kept} == real


def main():
    with new_archive():
        for case in [one_page, one_showing, only_headers, noisy_evening, ghost_pages]:
            case(add_archivist(case.__name__))


main()
