# Teletext Page Assembler

An HTTP service on Postgres, which rebuilds text pages from captures of an invented broadcast. An
archivist uploads a capture, it's decoded in the background, and they can then browse its pages and
download them as a spreadsheet.

## Running it
Postgres 14 or later has to be installed. This serves on 127.0.0.1:8080 (`HOST`, `PORT`) with a
development database. A build by `stet release` uses the one that `DATABASE_URL` names.

    export ADMIN_TOKEN=$(openssl rand -hex 16)
    stet run

With the same `ADMIN_TOKEN` in another shell, add an archivist, and make a small capture:

    api() { curl -s -H "Authorization: Bearer $TOKEN" "127.0.0.1:8080$@"; }
    TOKEN=$ADMIN_TOKEN
    api /accounts --json '{"name": "ann", "role": "archivist"}'
    TOKEN=$(api /accounts/2/token -X POST | cut -d '"' -f 4)

    python3 - > /tmp/evening.cap <<'END'
    import sys
    for magazine, row, text in [(1, 0, "NEWS"), (2, 0, "SPORT"), (1, 1, "Rain"), (2, 1, "A draw")]:
        packet = bytes([magazine, row]) + text.ljust(40).encode()
        sys.stdout.buffer.write(bytes(b if bin(b).count("1") % 2 else b + 128 for b in packet))
    END

    api /captures -F capture=@/tmp/evening.cap
    sleep 2
    api /captures/1/pages/1
    api /captures/1/pages.csv

**Stop the old build before you start one that migrates.** A build changes the database's tables as
it starts, and the old one's requests can make that fail.

**One archivist can store about 57 GB, or at worst 60, and about 70 more in editions.** The quota counts
captures, and not bytes. They may keep 1,000, and the largest takes about 57 MB with its pages, or 60 if
its text doesn't compress. Its edition takes about 70 MB if no page repeats. An edition that's replaced
keeps its room until Postgres vacuums.

## The capture format
A capture is a run of 42-byte packets. In every byte, the low seven bits are the value, and the top
bit makes the number of ones odd.

| Bytes | Hold |
|-|-|
| 0 | The magazine, from 0 to 127 |
| 1 | The row number, from 0 to 127. Row 0 is a header |
| 2 to 41 | Forty ASCII characters. A control code, or a byte that fails its parity check, is a space |

A decoded capture counts what's on no page: `discarded_rows` came before any header in their
magazine, `unreadable_packets` failed the parity check in byte 0 or 1, and `trailing_bytes` are what
is left after the last whole packet, as when a recording was cut short.

**A byte that's lost or added, or a start in mid-packet, spoils all that follows,** and can put stray rows
on the pages that are open. Packets have no mark to find them by, so they're always taken every 42 bytes
from the file's start. A `trailing_bytes` other than 0 may be the only sign, even with `unreadable_packets`
at 0. And if the file's size still comes to a multiple of 42, there may be no sign at all.

**If `unreadable_packets` isn't 0, a page may show another's rows.** If a packet that was left out
was a header, nothing closes the page before it in that magazine. The next page's rows then join
that page, and can replace its rows.

## Editions
The broadcast repeats its pages, and each of a capture's pages is one *showing*. An *edition* has each
real page once, mended from its showings. You say which places in a header tell pages apart, with
1 ≤ `from` ≤ `to` ≤ 40, and a showing's *label* is those characters, untrimmed.

A byte is *readable* if it passes parity, and a readable control code counts as a space that was sent.
A showing with an unreadable byte in its label is left out, and counted in `unlabeled`. Those with the
same magazine and label make one page, and pages are numbered from 1, by magazine and then by label in
ASCII order. A page has each row that at least half of its showings have, however often each one sent it.

Two flipped bits in one byte pass parity, so a label is sometimes misread, as `P103` for `P100`, and
makes a ghost page. To leave those out, ask for a `min_showings` of 2 or more. It's a whole number up to
1,000,000, and is 1 if you leave it out. Showings with the same magazine and label make a page only if
there are at least that many. Otherwise they're counted in `unlabeled` too, and join no other page. The
pages that are kept have the same sources, rows and order, and are numbered with no gaps.

**A real page that was shown too seldom is left out too,** but it's still among the capture's own pages.

A row's *copies* are every packet of that row that joined one of the page's showings, in the capture's
order, even one that was replaced on the capture's own page. Each row, the header too, is mended so:
1. At each of the forty places, from the left, the commonest readable character among the remaining
   copies wins. A tie goes to the latest remaining copy. Copies with another readable character drop out.
2. The text is made only from the copies that remain, which `used` counts. Where none of them is
   readable it has a space, and `lost` counts those places.

**Rows are mended separately, so a page that changed may mix rows from different times.** Each copy has
a vote, so one showing that repeats a row can outvote the other showings, or its own later correction.

## Routes
| Route | What it does |
|-|-|
| `POST /captures` | Takes a multipart form with a file in `capture`, of up to 10,000,000 bytes, and answers 202 |
| `GET /captures`, `GET /captures/:id` | Your captures. A `status` is `waiting`, and then `decoded`, with the counts |
| `GET /captures/:id/pages` | Each page's number, magazine and header. `?magazine=1` keeps to one magazine |
| `GET /captures/:id/pages/:number` | A page with its rows |
| `GET /captures/:id/pages.csv` | Every row, as `page,magazine,row,text`. It adds `'` marks, so for the exact forty characters add `?exact=true` |
| `POST /captures/:id/edition` | Takes `{"from": 1, "to": 4}`, with an optional `min_showings`, and answers 202. It replaces the capture's edition, even under a used `idempotency-key` |
| `GET /captures/:id/edition` | Its `from`, `to`, `min_showings` and `status`, which is `waiting`, and then `ready`, with the counts `pages` and `unlabeled` |
| `GET /captures/:id/edition/pages` | Each edition page's `number`, `magazine`, `label` and count of `showings`. It takes `?magazine=1` too |
| `GET /captures/:id/edition/pages/:number` | The same, with its `rows`, and its showings' page numbers as `sources` |
| `GET /captures/:id/edition/pages.csv` | Every mended row, as `page,magazine,label,row,text,copies,used,lost`. Labels and text get `'` marks, unless you add `?exact=true` |
| `DELETE /captures/:id` | Deletes a capture, its pages and its edition |
| `POST /accounts`, `POST /accounts/:id/token` | Staff add an `archivist` or `staff` account, and replace its token |
| `GET /accounts` | Staff list every account's `id`, `name`, `role` and `has_token`, which says whether a token that was issued for it still works |
| `DELETE /accounts/:id/token` | Staff end an account's token. It keeps its captures, and a new token opens it again |
| `GET /healthz` | 200 `ok` if the server can reach its database, even when it's busy, and otherwise 503, with no detail. It follows a change within 10 seconds. Only this needs no token |

A list takes `limit`, up to 100, and `after`, which is the last reply's `next`. An edition's pages and
download get 404 if none was asked for, and 409 `not_ready` while it's waiting.

**A name in the query that the route doesn't take gets 400,** with or without a value, on every route but
`/healthz`. Nothing is done, and no `idempotency-key` is used up. The reply is the same whoever's capture
it is, or if there's none, but a request with no working token gets 401.

**Your requests to each `/captures` route run three at a time,** on each copy of the server, and the
rest wait. Those that read pages, ask for an edition or delete a capture also run ten at a time in
all. After 20 seconds of waiting, an upload goes ahead anyway, and any other gets 503 `busy`.

**An upload with an `idempotency-key` header is safe to retry.** For a day after it's accepted, the key
stands for that file, and nothing more is saved under it. The same bytes with the same file name get
409 `already_done`, even if you've since deleted the capture. Any other file gets 409 `key_reused`,
so send that again under a key of its own.

**Your captures are private from other archivists, but staff have to be trusted.** A staff token
can't reach them, but staff can issue a token for any account, the admin's too, and then read or
delete its captures. That ends the account's last token. For the admin's account, the routes and
`has_token` are only about an issued token. `ADMIN_TOKEN` always works, and changing it doesn't end
an issued one.

**When a staff member leaves,** they may hold the token of any account, and the list doesn't say who
has which.
1. If they could know `ADMIN_TOKEN`, change it, and restart every copy of the server.
2. With `ADMIN_TOKEN`, read every page of `GET /accounts`. Call `DELETE /accounts/:id/token` for each
   `staff` account with `has_token`, including account 1.
3. Read the list again, since they could have added more meanwhile. Repeat until no staff account has
   a token.
4. End each archivist's token that they could have issued or seen.
5. Issue new tokens to those who are staying.

**The usual download changes some rows.** Text that a spreadsheet would run or change gets a `'` in
front, as in `'=====` and `'007`. One can also go inside a row, after a comma or a semicolon, in case
the spreadsheet splits cells there: `a;=b` becomes `a;'=b`, and `Oslo -3,-5 snow` becomes
`Oslo -3,'-5 snow`. Such a row is longer than forty characters. A row with spaces before its `=`,
as in `  =1+1`, gets no `'`, so don't have a spreadsheet trim spaces as it imports.

## What's proved, and what's tested
### Proved
These hold for every call that returns.

**The proofs stop at SQL, and at the libraries.** They cover what's handed to the database, and what's
done with its answers. What it saves, deletes and returns is only tested, and so is the CSV or JSON
that's sent.

**They go by the capture's bytes, which may not be what was broadcast.** A byte with two flipped bits
passes parity and is believed, even in a magazine number, a row number or a label. So a page can have
another's rows even when `unreadable_packets` is 0.

Of decoding:
- Every whole packet whose magazine and row number pass parity is read, in order. The rest of the
  capture is counted, and takes no part in the rules below.
- Each row is forty characters. Each is its own byte's character, or a space if that byte fails its
  parity check or is a control code. A byte counts as readable just if it passes parity.
- Each header opens one page in its magazine. That page has the last copy of each row that came in that
  magazine before its next header or the end of the capture, and no other rows.
- The count of discarded rows is the number that came before any header in their magazine.
- The job hands the database exactly those pages, rows and counts, unless the database says that the
  capture is gone or already decoded. The pages are numbered from 1, each has a header, and no row is
  there twice. The job is done only once that transaction has succeeded.

That an upload saves its file's bytes and adds a job for them is only tested.

Of making an edition:
- Each row is mended by the two steps under Editions, with the right `copies`, `used` and `lost`. Its
  text comes from at least one of its copies, and those that are used never contradict each other
  where they're readable.
- A page has just the rows that at least half of its showings have, in order, and each is mended from
  every packet of that row that joined one of those showings, in the capture's order, and from no other.
- There's a page for each magazine and readable label with at least `min_showings` showings, and no
  other. Each of those showings is in just that page, and `unlabeled` counts the rest. Pages and their
  sources are in order, and pages are numbered from 1.
- A page that's kept has the same sources and rows as it would have with `min_showings` 1.
- The job makes that from its capture's bytes, with the places and `min_showings` that it was given. It
  writes only if the database says that the edition is still wanted, and marks it as ready only after
  handing over all of its pages and rows.

That you get the edition that you last asked for is only tested. That includes giving the job your
places and `min_showings`, removing the last edition's pages, and keeping two saves apart.

Of reading:
- No route reads pages or rows until it has looked up their capture as the caller's and found it
  decoded, or their edition and found it ready. The check and the reading see the database at the
  same moment.
- Both downloads hand each row that they read to the CSV writer once, in order, with each value in its
  own column. The writer is told to guard against formulas unless `exact` is set.
- If the database returns the pages as they were saved, each downloaded row has its own page's
  magazine, and in an edition its label.
- The list of a capture's own pages keeps the pages and the headers in the order that the database
  gave them, and leaves no page out.

That this list finds the right pages and headers is only tested. So is what's in an edition's list, and
in a single page of either kind.

Of an upload with an `idempotency-key`:
- Its file is saved only if the key was found to be free. It's accepted only once the key has been
  marked as used, with that file's hash.
- The check of its key says `already_done` only if the hash that it read is this file's.

That the key is the one that was sent, that a hash covers a file's name and bytes, and that it's
written and read under the right key are only tested.

### Checked by the compiler
- Every statement on captures, pages, rows, editions or keys' files is limited to one archivist's,
  by a condition that the library adds. Staff reach past that only for accounts.
- Only the decoding job can write pages or rows, though deleting a capture deletes them with it.
  Likewise, only the edition's job can write an edition's.

### Checked by the database, at run time
- A row is forty characters, and so is a mended one.
- A page, a row or an edition belongs to its capture's archivist.
- A capture is marked as decoded only if its pages are numbered from 1 to its count with no gaps,
  each has a header, and each row has a page. That isn't checked again if someone later edits the
  pages or rows by hand.

### Only tested
- That the statements save and return the right rows and counts, in order, and so that what's shown
  and downloaded is what was decoded. Tests compare those with a second decoder's, on generated
  broadcasts and, in test/largest.py, on captures of the largest size.
- That no reply depends on what's in another archivist's captures. Nor does one depend on whether they
  have any, **except for the ids,** which count everyone's uploads. How long a reply takes isn't
  compared.
- That the list of accounts shows just the issued tokens that work, and that one that was ended stays
  ended. Nor can a request that was under way with it change any account afterward.
- That each route takes just its own names in a query, and that any other changes nothing.
- That a token signs in its own account, and that archivists can't delete each other's captures.
- That a decoded capture downloads within 10 seconds, and is browsed within one, whatever came
  before it. test/earlier_captures.py, test/histories.py and test/crowded_history.py try that after
  uploads, deletions and stale statistics in Postgres. They need `psql`. test/slow_machine.py slows
  the server down with `valgrind`, and is skipped without it.
- That one archivist's slow requests don't hold up another's. Several archivists together can still
  fill the database's connections, and so can one whose uploads take over 20 seconds to get a turn.
- That a capture that's deleted while it's being read is answered whole or not at all.
- That an accepted capture is decoded once and whole, through simulated crashes, lost replies and a
  month of failed saves, and when the database takes up to 25 minutes to save it.
- That what's shown and downloaded of an edition is what was made. Tests compare it with a plain
  model's, on drawn broadcasts and, in test/largest_editions.py, at the largest size. That script
  gives it a minute to be made, and times its reading, as the two scripts of histories do.
- That an edition is made once and whole, and that a reply shows only the latest, through simulated
  crashes, failed and slow saves, requests that overlap, and deletions.
- That an edition from before there was a `min_showings` has 1, whether it was ready or still waiting.
- That an edition which an older build made from each showing's last copies stays until you ask again,
  and that one which it left waiting is made from every copy.
- That `/healthz` follows the database through simulated outages, and stays at 200 while it's only busy.
  test/busy_health.py tries that with five archivists' largest uploads, jobs and downloads.
- That a key stands for one file for a day, through races, crashes and deletions. A test compares long
  runs of uploads and deletions with a model.
- Where the usual download puts a `'`, and the limits on uploads.
