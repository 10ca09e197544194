"""Has the built server make editions, and compares what it shows with the plain model's."""
import json
import time

from archive import browse, download
from plain_model import sheet_of
from service import body_of, call, get_json, wait_until

MAKE_SECONDS = 60


def ask(token, capture, first, last, **more):
    body_of(call(token, "POST", f"{capture}/edition", json.dumps({"from": first, "to": last, **more}).encode()), 202)


def wait_for_edition(token, capture, get=get_json):
    wait_until(lambda: get(token, f"{capture}/edition")["status"] == "ready")


def make_edition(token, capture, first, last, **more):
    """Returns how many seconds it took. The capture's own pages have to stay prompt meanwhile."""

    def get_promptly(token, path):
        browse(token, f"{capture}/pages")
        return browse(token, path)

    began = time.monotonic()
    ask(token, capture, first, last, **more)
    wait_for_edition(token, capture, get_promptly)
    took = time.monotonic() - began
    assert took < MAKE_SECONDS, f"the edition took {took:.1f} s"
    return took


def check_edition(token, capture, summary, pages):
    assert browse(token, f"{capture}/edition") == summary
    for magazine in ["", "1", "8", "9"]:
        wanted = [page for page in pages if magazine in ("", str(page["magazine"]))][:200]
        headings = [{field: page[field] for field in ["number", "magazine", "label", "showings"]} for page in wanted]
        path = f"{capture}/edition/pages?magazine={magazine}"
        first = browse(token, path)
        assert first["items"] == headings[:100]
        if len(headings) > 100:
            assert browse(token, f"{path}&after={first['next']}")["items"] == headings[100:]

    for page in pages[:1] + pages[-1:]:
        assert browse(token, f"{capture}/edition/pages/{page['number']}") == page
    lines = sheet_of(pages)
    assert download(token, f"{capture}/edition/pages.csv?exact=true")[1:] == lines
    assert len(download(token, f"{capture}/edition/pages.csv")) == 1 + len(lines)
