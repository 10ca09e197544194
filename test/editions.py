"""What the scripts share about editions, with a plain maker of them that's written from README.md."""
import json
import time
from collections import Counter

from archive import browse, download
from service import IS_SOUND, SHOWN, body_of, call, wait_until

MAKE_SECONDS = 60

# Each byte's character, or 0 if it's unreadable.
READ = bytes(SHOWN[byte] if IS_SOUND[byte] else 0 for byte in range(256))


def showings_in(content):
    showings, open_showings = [], {}
    for start in range(0, len(content) - 41, 42):
        magazine, row = content[start : start + 2]
        if not (IS_SOUND[magazine] and IS_SOUND[row]):
            continue
        if row % 128 == 0:
            open_showings[magazine] = {}
            showings.append((magazine % 128, open_showings[magazine]))
        if magazine in open_showings:
            open_showings[magazine].setdefault(row % 128, []).append(content[start + 2 : start + 42].translate(READ))
    return showings


def mended(copies):
    remaining = copies
    for place in range(40 if len(copies) > 1 else 0):
        seen = [copy[place] for copy in remaining if copy[place]]
        if seen:
            winner = max(reversed(seen), key=Counter(seen).get)
            remaining = [copy for copy in remaining if copy[place] in (0, winner)]
    text = bytes(map(max, zip(*remaining)))
    return {"text": text.replace(b"\0", b" ").decode(), "copies": len(copies), "used": len(remaining), "lost": text.count(0)}


def plain_edition(content, first, last, min_showings=1):
    """Returns the edition's summary and its pages, as the routes should give them."""
    showings, groups, pages = showings_in(content), {}, []
    for source, (magazine, rows) in enumerate(showings, 1):
        [header] = rows[0]
        if 0 not in header[first - 1 : last]:
            groups.setdefault((magazine, header[first - 1 : last].decode()), []).append(source)

    for (magazine, label), sources in sorted(groups.items()):
        if len(sources) < min_showings:
            continue
        own, rows = [showings[source - 1][1] for source in sources], []
        for number in sorted(set().union(*own)):
            having = [showing for showing in own if number in showing]
            if len(having) >= len(own) / 2:
                rows.append({"number": number, **mended([copy for showing in having for copy in showing[number]])})
        pages.append({"number": len(pages) + 1, "magazine": magazine, "label": label, "showings": len(own), "rows": rows, "sources": sources})

    unlabeled = len(showings) - sum(page["showings"] for page in pages)
    return {"from": first, "to": last, "min_showings": min_showings, "status": "ready", "pages": len(pages), "unlabeled": unlabeled}, pages


def ask(token, capture, first, last, **more):
    body_of(call(token, "POST", f"{capture}/edition", json.dumps({"from": first, "to": last, **more}).encode()), 202)


def wait_for_edition(token, capture):
    """The capture's own pages have to stay prompt meanwhile."""

    def is_ready():
        browse(token, f"{capture}/pages")
        return browse(token, f"{capture}/edition")["status"] == "ready"

    wait_until(is_ready)


def make_edition(token, capture, first, last, **more):
    """Returns how many seconds it took."""
    began = time.monotonic()
    ask(token, capture, first, last, **more)
    wait_for_edition(token, capture)
    took = time.monotonic() - began
    assert took < MAKE_SECONDS, f"the edition took {took:.1f} s"
    return took


def sheet_of(pages):
    return [
        [str(cell) for cell in (page["number"], page["magazine"], page["label"], *row.values())]
        for page in pages
        for row in page["rows"]
    ]


def check_edition(token, capture, summary, pages):
    assert browse(token, f"{capture}/edition") == summary
    for magazine in ["", "1", "8", "9"]:
        wanted = [page for page in pages if magazine in ("", str(page["magazine"]))][:200]
        headings = [{field: page[field] for field in ["number", "magazine", "label", "showings"]} for page in wanted]
        path = f"{capture}/edition/pages?magazine={magazine}"
        first = browse(token, path)
        assert first["items"] == headings[:100]
        if len(headings) > 100:
            assert browse(token, f"{path}&after={first['next']}")["items"] == headings[100:]

    for page in pages[:1] + pages[-1:]:
        assert browse(token, f"{capture}/edition/pages/{page['number']}") == page
    lines = sheet_of(pages)
    assert download(token, f"{capture}/edition/pages.csv?exact=true")[1:] == lines
    assert len(download(token, f"{capture}/edition/pages.csv")) == 1 + len(lines)
