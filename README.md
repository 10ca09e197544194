# Teletext Page Assembler

An HTTP service on Postgres, which rebuilds text pages from captures of an invented broadcast. An
archivist uploads a capture, it's decoded in the background, and they can then browse its pages and
download them as a spreadsheet.

## Running it
Postgres 14 or later has to be installed. This serves on 127.0.0.1:8080 (`HOST`, `PORT`) with a
development database. A build by `stet release` uses the one that `DATABASE_URL` names.

    export ADMIN_TOKEN=$(openssl rand -hex 16)
    stet run

With the same `ADMIN_TOKEN` in another shell, add an archivist, and make a small capture:

    api() { curl -s -H "Authorization: Bearer $TOKEN" "127.0.0.1:8080$@"; }
    TOKEN=$ADMIN_TOKEN
    api /accounts --json '{"name": "ann", "role": "archivist"}'
    TOKEN=$(api /accounts/2/token -X POST | cut -d '"' -f 4)

    python3 - > /tmp/evening.cap <<'END'
    import sys
    for magazine, row, text in [(1, 0, "NEWS"), (2, 0, "SPORT"), (1, 1, "Rain"), (2, 1, "A draw")]:
        packet = bytes([magazine, row]) + text.ljust(40).encode()
        sys.stdout.buffer.write(bytes(b if bin(b).count("1") % 2 else b + 128 for b in packet))
    END

    api /captures -F capture=@/tmp/evening.cap
    sleep 2
    api /captures/1/pages/1
    api /captures/1/pages.csv

## The capture format
A capture is a run of 42-byte packets. In every byte, the low seven bits are the value, and the top
bit makes the number of ones odd.

| Bytes | Hold |
|-|-|
| 0 | The magazine, from 0 to 127 |
| 1 | The row number, from 0 to 127. Row 0 is a header |
| 2 to 41 | Forty ASCII characters. A control code, or a byte that fails its parity check, is a space |

A decoded capture counts what's on no page: `discarded_rows` came before any header in their
magazine, `unreadable_packets` failed the parity check in byte 0 or 1, and `trailing_bytes` are what
there was of a last packet that was cut short.

**If `unreadable_packets` isn't 0, a page may show another's rows.** If a packet that was left out
was a header, nothing closes the page before it in that magazine. The next page's rows then join
that page, and can replace its rows.

## Routes
| Route | What it does |
|-|-|
| `POST /captures` | Takes a multipart form with a file in `capture`, of up to 10,000,000 bytes, and answers 202 |
| `GET /captures`, `GET /captures/:id` | Your captures. A `status` is `waiting`, and then `decoded`, with the counts |
| `GET /captures/:id/pages` | Each page's number, magazine and header. `?magazine=1` keeps to one magazine |
| `GET /captures/:id/pages/:number` | A page with its rows |
| `GET /captures/:id/pages.csv` | Every row, as `page,magazine,row,text`. It adds `'` marks, so for the exact forty characters add `?exact=true` |
| `DELETE /captures/:id` | Deletes a capture and its pages |
| `POST /accounts`, `POST /accounts/:id/token` | Staff add an `archivist` or `staff` account, and replace its token |
| `GET /healthz` | Whether the server is up. Only this needs no token |

A list takes `limit`, up to 100, and `after`, which is the last reply's `next`.

**Give each file its own `idempotency-key`,** if you send that header. Files aren't compared, so a
different one under a used key gets 409 `already_done`, and isn't saved.

**Your captures are private from other archivists, but staff have to be trusted.** A staff token
can't reach them, but staff can issue a token for any account, the admin's too, and then read or
delete its captures. That ends the account's last token, but it doesn't end `ADMIN_TOKEN`.

**The usual download changes some rows.** Text that a spreadsheet would run or change gets a `'` in
front, as in `'=====` and `'007`. One can also go inside a row, after a comma or a semicolon, in case
the spreadsheet splits cells there: `a;=b` becomes `a;'=b`, and `Oslo -3,-5 snow` becomes
`Oslo -3,'-5 snow`. Such a row is longer than forty characters.

## What's proved, and what's tested
Proved of the decoder, for every capture that it returns from:
- The packets are the capture's whole ones whose addresses pass parity, in order, and the rest is
  counted.
- Each row is forty characters. Each is its own byte's character, or a space if that byte fails its
  parity check or is a control code.
- Each header opens one page in its magazine. That page has the last copy of each row sent in that
  magazine until its next header or the end of the capture, and no other rows.
- The count of discarded rows is the number that came before any header in their magazine.

Checked at run time: the database refuses a row that isn't forty characters.

Only tested:
- That the decoder's pages and counts are the ones saved, shown and downloaded. test/largest.py
  compares them with a second decoder's, on captures of the largest size.
- That a decoded capture downloads within 10 seconds, and is browsed within one, whatever came
  before it. test/earlier_captures.py and test/histories.py try that after uploads, deletions and
  stale statistics in Postgres. They need `psql`.
- That a capture that's deleted while it's being read is answered whole or not at all.
- That an accepted capture is decoded once and whole, through simulated crashes and lost replies.
- That archivists can't reach each other's captures, and the limits on uploads.
