"""A plain decoder and a plain maker of editions, which the scripts check the server against. They're
written from README.md, and use nothing of the server's or of its client's."""
from collections import Counter

IS_SOUND = [bin(byte).count("1") % 2 == 1 for byte in range(256)]
SHOWN = bytes(byte % 128 if IS_SOUND[byte] and 32 <= byte % 128 < 127 else 32 for byte in range(256))

# Each byte's character, or 0 if it's unreadable.
READ = bytes(SHOWN[byte] if IS_SOUND[byte] else 0 for byte in range(256))


def decode(content):
    """Returns the capture's counts, and the lines of its spreadsheet."""
    pages, open_pages, discarded, unreadable = [], {}, 0, 0
    for start in range(0, len(content) - 41, 42):
        magazine, row = content[start : start + 2]
        if not (IS_SOUND[magazine] and IS_SOUND[row]):
            unreadable += 1
            continue
        magazine, row = magazine % 128, row % 128
        if row == 0:
            open_pages[magazine] = {}
            pages.append((magazine, open_pages[magazine]))
        if magazine in open_pages:
            open_pages[magazine][row] = content[start + 2 : start + 42].translate(SHOWN).decode()
        else:
            discarded += 1

    counts = {
        "pages": len(pages),
        "discarded_rows": discarded,
        "unreadable_packets": unreadable,
        "trailing_bytes": len(content) % 42,
    }
    lines = [
        [str(number), str(magazine), str(row), rows[row]]
        for number, (magazine, rows) in enumerate(pages, 1)
        for row in sorted(rows)
    ]
    return counts, lines


def showings_in(content):
    showings, open_showings = [], {}
    for start in range(0, len(content) - 41, 42):
        magazine, row = content[start : start + 2]
        if not (IS_SOUND[magazine] and IS_SOUND[row]):
            continue
        if row % 128 == 0:
            open_showings[magazine] = {}
            showings.append((magazine % 128, open_showings[magazine]))
        if magazine in open_showings:
            open_showings[magazine].setdefault(row % 128, []).append(content[start + 2 : start + 42].translate(READ))
    return showings


def mended(copies):
    remaining = copies
    for place in range(40 if len(copies) > 1 else 0):
        seen = [copy[place] for copy in remaining if copy[place]]
        if seen:
            winner = max(reversed(seen), key=Counter(seen).get)
            remaining = [copy for copy in remaining if copy[place] in (0, winner)]
    text = bytes(map(max, zip(*remaining)))
    return {"text": text.replace(b"\0", b" ").decode(), "copies": len(copies), "used": len(remaining), "lost": text.count(0)}


def plain_edition(content, first, last, min_showings=1):
    """Returns the edition's summary and its pages, as the routes should give them."""
    showings, groups, pages = showings_in(content), {}, []
    for source, (magazine, rows) in enumerate(showings, 1):
        [header] = rows[0]
        if 0 not in header[first - 1 : last]:
            groups.setdefault((magazine, header[first - 1 : last].decode()), []).append(source)

    for (magazine, label), sources in sorted(groups.items()):
        if len(sources) < min_showings:
            continue
        own, rows = [showings[source - 1][1] for source in sources], []
        for number in sorted(set().union(*own)):
            having = [showing for showing in own if number in showing]
            if len(having) >= len(own) / 2:
                rows.append({"number": number, **mended([copy for showing in having for copy in showing[number]])})
        pages.append({"number": len(pages) + 1, "magazine": magazine, "label": label, "showings": len(own), "rows": rows, "sources": sources})

    unlabeled = len(showings) - sum(page["showings"] for page in pages)
    return {"from": first, "to": last, "min_showings": min_showings, "status": "ready", "pages": len(pages), "unlabeled": unlabeled}, pages


def sheet_of(pages):
    return [
        [str(cell) for cell in (page["number"], page["magazine"], page["label"], *row.values())]
        for page in pages
        for row in page["rows"]
    ]
