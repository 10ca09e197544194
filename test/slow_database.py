#!/usr/bin/env python3
"""A capture is decoded even if the database is slow to save it, and so is the one after it.

The largest capture takes about 7 seconds to save on a quick database. A trigger stands in for one
that's five times slower."""
from archive import capture_of, download, keep, new_archive, send
from plain_model import decode
from service import add_archivist

SLOW_FIRST_CAPTURE = """
    create function dawdle() returns trigger language plpgsql
    as $$ begin perform pg_sleep(35); return new; end $$;
    create trigger slow before insert on page_row for each row
      when (new.capture_id = 1 and new.page_number = 1 and new.number = 0) execute function dawdle()
"""


def main():
    with new_archive() as sql:
        sql(SLOW_FIRST_CAPTURE)
        ann, content = add_archivist("ann"), capture_of(20)
        slow = send(ann, content)
        after_it = keep(ann, content)
        for capture in [slow, after_it]:
            assert download(ann, f"{capture}/pages.csv")[1:] == decode(content)[1]


main()
