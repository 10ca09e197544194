# Teletext Page Assembler

This is an HTTP service for the archivists of an invented broadcast text service. In a *capture* of
the broadcast, the rows of different pages arrive interleaved, and some bytes are damaged. An archivist
uploads a capture, and the service rebuilds its pages, to browse or to download as a spreadsheet.

The broadcast repeats its pages, so each of a capture's pages is just one *showing* of a real page. The
service can also make an *edition* of a capture, which has each real page once, mended from its showings.

## From an upload to a mended edition
You need Stet, Postgres 14 or later, `curl` and Python. This starts the server on 127.0.0.1:8080, with
a development database:

    export ADMIN_TOKEN=$(openssl rand -hex 16)
    echo $ADMIN_TOKEN
    stet run

In another shell, set `ADMIN_TOKEN` to the value that was printed. Then add an archivist, and get her a
token. On a new database, her account's id is 2, and her first capture's is 1.

    api() { curl -s -w '\n' -H "Authorization: Bearer $TOKEN" "127.0.0.1:8080$@"; }
    TOKEN=$ADMIN_TOKEN
    api /accounts --json '{"name": "ann", "role": "archivist"}'
    TOKEN=$(api /accounts/2/token -X POST | cut -d '"' -f 4)

Make a small capture. Each packet has a magazine, a row number and some text, and row 0 is a header,
which opens a page. `P100` is shown twice, each time with a damaged byte, which is written here as `~`.

    python3 - > evening.cap <<'EOF'
    import sys
    for magazine, row, text in [(1, 0, "P100"), (2, 0, "P200"), (1, 1, "R~in"), (2, 1, "A draw"),
                                (1, 0, "P100"), (1, 1, "~ain")]:
        packet = bytes([magazine, row]) + text.ljust(40).encode()
        sound = bytes(b if bin(b).count("1") % 2 else b + 128 for b in packet)
        sys.stdout.buffer.write(sound.replace(b"\xfe", b"\xff"))
    EOF

Upload it, and wait while it's decoded in the background:

    api /captures -F capture=@evening.cap
    until api /captures/1 | grep -q '"status":"decoded"'; do sleep 1; done

The upload answers at once, with its own time in `uploaded_at`:

    {"id":1,"file_name":"evening.cap","size":252,"uploaded_at":"2027-01-07T23:18:05.809865Z","status":"waiting"}

Now ask for an edition, saying that places 1 to 4 of a header tell pages apart. Those characters are a
showing's *label*. Wait for the edition, and download it:

    api /captures/1/edition --json '{"from": 1, "to": 4}'
    until api /captures/1/edition | grep -q '"status":"ready"'; do sleep 1; done
    api '/captures/1/edition/pages.csv?exact=true'

`P100` is now there once, and its row 1 says `Rain`. That row had two `copies`, both were `used`, and
none of its places was `lost`.

    {"from":1,"to":4,"min_showings":1,"status":"waiting"}
    page,magazine,label,row,text,copies,used,lost
    1,1,P100,0,P100                                    ,2,2,0
    1,1,P100,1,Rain                                    ,2,2,0
    2,2,P200,0,P200                                    ,1,1,0
    2,2,P200,1,A draw                                  ,1,1,0

## What's proved, and what's only tested
`stet prove` checks the proofs, and `stet test --scripts` runs the tests. Some scripts need `psql`, and
one is skipped without `valgrind`.

### Proved
The proofs hold for every call that returns. They go by the capture's bytes, which may not be what was
broadcast. They stop at SQL and at the libraries, so they cover what's handed to the database, and
what's done with its answers.

**Decoding**
- Every whole packet whose magazine and row number pass parity is read, in order, and the rest of the
  capture is counted. Each row's forty characters, and which are readable, follow
  [the format](#captures).
- Each header opens one page in its magazine. That page has the last copy of each row that came in that
  magazine before its next header or the end of the capture, and no other rows. The rows that came before
  any header in their magazine are counted.
- The job hands the database exactly those pages, rows and counts, unless the database says that the
  capture is gone or already decoded. The pages are numbered from 1, each has a header, and no row is
  there twice. A job that finds its capture is done only once that transaction has succeeded.

**Making an edition**
- It has just the pages, sources and rows that the rules under [Editions](#editions) give, in order,
  with the right `copies`, `used` and `lost`. Each showing is in just one page, or is counted in
  `unlabeled`.
- A mended row's text comes from at least one of its copies, and those that are used never contradict
  each other where they're readable.
- The job makes that from its capture's bytes, with the places and `min_showings` that it was given. It
  writes only if the database says that the edition is still wanted, and marks it as ready only after
  handing over all of its pages and rows.

**Reading**
- No route reads pages or rows until it has looked up their capture as the caller's and found it
  decoded, or their edition and found it ready. The check and the reading see the database at the
  same moment.
- Both downloads hand each row that they read to the CSV writer once, in order, with each value in its
  own column. The writer is told to guard against formulas unless `exact` is set. If the database
  returns the pages as they were saved, each row has its own page's magazine, and in an edition its label.
- The list of a capture's own pages keeps the pages and the headers in the order that the database
  gave them, and leaves no page out.

**Uploading with an `idempotency-key`**
- The file is saved only if the key was found to be free, and is accepted only once the key has been
  marked as used, with that file's hash.
- The check of the key says `already_done` only if the hash that it read is this file's.

### Checked by the compiler or the database
The compiler checks that every statement on captures, pages, rows, editions or keys' files is limited
to one archivist's, and that staff reach past that only for accounts. Only the decoding job can write a
capture's pages and rows, and only the edition's job an edition's, though deleting a capture deletes both.

At run time, the database checks that every row is forty characters, and that a page, a row or an
edition belongs to its capture's archivist. It marks a capture as decoded only if its pages are numbered
from 1 to its count with no gaps, each has a header, and each row has a page. That isn't checked again
if someone later edits them by hand.

### Only tested
- The statements save, delete and return the right rows and counts, in order. So the lists, the pages
  and the downloads' CSV show what was decoded or mended. Tests compare them with plain models, on drawn
  broadcasts and on captures of the largest size.
- An upload saves its file's bytes and adds a job for them. The capture is decoded once and whole,
  through simulated crashes, lost replies, a month of failed saves and a save that takes 25 minutes.
- You get the edition that you last asked for, made once and whole, through simulated crashes, failed
  and slow saves, requests that overlap, and deletions. That includes giving the job your places and
  `min_showings`, removing the last edition's pages, and keeping two saves apart.
- A capture that's deleted while it's being read is answered whole or not at all.
- A key stands for one file for a day, through races, crashes and deletions. That includes using the key
  that was sent, and hashing the file's name and bytes.
- Archivists can't delete each other's captures. No reply depends on what's in another's, or on whether
  they have any, except for the ids. How long a reply takes isn't compared.
- A token signs in its own account, the list of accounts shows just the issued tokens that work, and one
  that was ended stays ended. A request that was under way with it changes no account afterward.
- Each route takes just its own names in a query, and any other changes nothing.
- At the largest size, an edition is made within a minute, a download takes under 10 seconds, and
  browsing takes under one. That's tried after uploads, deletions and stale statistics in Postgres.
- One archivist's slow requests don't hold up another's.
- `/healthz` follows the database through simulated outages, and stays at 200 while it's only busy.
- What earlier builds saved still opens, and their waiting jobs still run.
- The usual download has its `'` marks in the right places, and uploads keep to their limits.

## Reference
### Captures
A capture is a run of 42-byte packets. In every byte, the low seven bits are the value, and the top
bit makes the number of ones odd. A byte is *readable* if it passes that parity check.

| Bytes | Hold |
|-|-|
| 0 | The magazine, from 0 to 127 |
| 1 | The row number, from 0 to 127. Row 0 is a header |
| 2 to 41 | Forty ASCII characters. A control code or an unreadable byte is a space |

Every header opens a new page, and closes only the one before it in its own magazine. A decoded capture
counts what's on no page. Its `discarded_rows` came before any header in their magazine, its
`unreadable_packets` failed the parity check in byte 0 or 1, and its `trailing_bytes` are what is left
after the last whole packet, as when a recording was cut short.

Three kinds of damage can put the wrong rows on a page:
- If an unreadable packet was a header, nothing closes the page before it. The next page's rows then
  join that page, and can replace its rows.
- A byte with two flipped bits passes parity and is believed, even in a magazine number, a row number or
  a label. So a page can have another's rows even when `unreadable_packets` is 0.
- A byte that's lost or added, or a start in mid-packet, spoils all that follows, and can put stray rows
  on the pages that are open. Packets have no mark to find them by, so they're always taken every 42
  bytes from the file's start. A `trailing_bytes` other than 0 may be the only sign, and if the file's
  size still comes to a multiple of 42, there may be none.

### Editions
A label is the header's characters at the places `from` to `to`, untrimmed, with 1 ≤ `from` ≤ `to` ≤ 40.
Showings with the same magazine and label make one page, if there are at least `min_showings` of them.
The others, and any with an unreadable byte in the label, join no page, and are counted in `unlabeled`.
Pages are numbered from 1 with no gaps, by magazine and then by label in ASCII order.

A misread label, such as `P103` for `P100`, makes a ghost page. To leave those out, ask for a
`min_showings` of 2 or more. It's a whole number up to 1,000,000, and is 1 if you leave it out. The pages
that are kept have the same sources and rows as they would with 1.

A page has each row that at least half of its showings have, however often each one sent it. The row's
*copies* are every packet of it that joined one of those showings, in the capture's order, even one that
was replaced on the capture's own page. Each row, the header too, is mended in two steps, in which a
readable control code counts as a space that was sent:
1. At each of the forty places, from the left, the commonest readable character among the remaining
   copies wins. A tie goes to the latest remaining copy. Copies with another readable character drop out.
2. The text is made only from the copies that remain, which `used` counts. Where none of them is
   readable it has a space, and `lost` counts those places.

These rules have some results that you may not expect:
- `min_showings` also leaves out a real page that was shown too seldom, though it's still among the
  capture's own pages.
- `min_showings` doesn't catch a label that's misread as another real page's. If `P103` is shown once,
  and a later `P100` is misread as `P103`, that page has two showings, and may get `P100`'s text. The only
  hint is that `used` is less than `copies`.
- The vote goes a place at a time, so a row's commonest version needn't win. The copies `AX`, `AX`, `AX`,
  `BA`, `BB`, `BC` and `BD` give `BD`, with `used` 1.
- Rows are mended separately, so a page that changed may mix rows from different times.
- Each copy has a vote, so one showing that repeats a row can outvote the other showings, or its own
  later correction.

### Routes
| Route | What it does |
|-|-|
| `POST /captures` | Takes a multipart form with a file in `capture`, of up to 10,000,000 bytes, and answers 202. You may keep 1,000 captures |
| `GET /captures`, `GET /captures/:id` | Shows your captures. A `status` is `waiting`, and then `decoded`, with the counts |
| `GET /captures/:id/pages` | Lists each page's number, magazine and header. `?magazine=1` keeps to one magazine |
| `GET /captures/:id/pages/:number` | Shows a page with its rows |
| `GET /captures/:id/pages.csv` | Downloads every row, as `page,magazine,row,text`. It takes `?exact=true` |
| `POST /captures/:id/edition` | Takes `from`, `to` and an optional `min_showings`, and answers 202. It replaces the capture's edition, even under a used `idempotency-key` |
| `GET /captures/:id/edition` | Shows those three and a `status`, which is `waiting`, and then `ready`, with the counts `pages` and `unlabeled` |
| `GET /captures/:id/edition/pages` | Lists each page's `number`, `magazine`, `label` and count of `showings`. It takes `?magazine=1` too |
| `GET /captures/:id/edition/pages/:number` | Shows the same of one page, with its `rows`, and its showings' page numbers in order as `sources` |
| `GET /captures/:id/edition/pages.csv` | Downloads every mended row. It takes `?exact=true` |
| `DELETE /captures/:id` | Deletes a capture, its pages and its edition |
| `POST /accounts`, `POST /accounts/:id/token` | Staff add an `archivist` or `staff` account, and issue it a token, which ends its last one |
| `GET /accounts` | Staff list every account's `id`, `name`, `role` and `has_token`, which says whether an issued token still works |
| `DELETE /accounts/:id/token` | Staff end an account's token. It keeps its captures, and a new token opens it again |
| `GET /healthz` | Answers 200 `ok` if the server can reach its database, even when it's busy, and otherwise 503, with no detail. It follows a change within 10 seconds. Only this needs no token |

A list takes `limit`, up to 100, and `after`, which is the last reply's `next`. An edition's pages and
download get 404 if none was asked for, and 409 `not_ready` while it's waiting.

A name in the query that the route doesn't take gets 400, with or without a value, on every route but
`/healthz`. Nothing is done, and no `idempotency-key` is used up. The reply is the same whoever's capture
it is, or if there's none, but a request with no working token gets 401.

### Downloads
Without `?exact=true`, a download changes some rows and labels. Text that a spreadsheet would run or
change gets a `'` in front, as in `'=====` and `'007`. One can also go after a comma or a semicolon, in
case the spreadsheet splits cells there, so `a;=b` becomes `a;'=b`, and `Oslo -3,-5 snow` becomes
`Oslo -3,'-5 snow`. Such a row is longer than forty characters. A row with spaces before its `=`, as in
`  =1+1`, gets no `'`, so don't have a spreadsheet trim spaces as it imports.

### Retrying an upload
An upload with an `idempotency-key` header is safe to retry. For a day after it's accepted, the key
stands for that file, and nothing more is saved under it. The same bytes with the same file name get
409 `already_done`, even if you've since deleted the capture. Any other file gets 409 `key_reused`,
so send that again under a key of its own.

### Taking turns
Your requests to each `/captures` route run three at a time, on each copy of the server, and the rest
wait. Those that read pages, ask for an edition or delete a capture also run ten at a time in all. After
20 seconds of waiting, an upload goes ahead anyway, and any other gets 503 `busy`. Several archivists
together can still fill the database's connections, and so can one whose uploads wait that long.

## For the operator
`HOST` and `PORT` say where the server listens. A build by `stet release` uses the database that
`DATABASE_URL` names. Stop the old build before you start one that migrates, because a build changes the
tables as it starts, and the old one's requests can make that fail.

### Disk space
The quota counts captures, and not bytes, so one archivist can store about 57 GB, or at worst 60, and
about 70 more in editions. The largest capture takes about 57 MB with its pages, or 60 if its text
doesn't compress. Its edition takes about 70 MB if no page repeats. An edition that's replaced keeps its
room until Postgres vacuums.

### Privacy and staff
Captures are private from other archivists, though their ids count everyone's uploads. Staff have to be
trusted. A staff token can't reach someone's captures, but staff can issue a token for any account, the
admin's too, and then read or delete its captures. For the admin's account, the routes and `has_token`
are only about an issued token. `ADMIN_TOKEN` always works, and changing it doesn't end an issued one.

A staff member who leaves may hold the token of any account, and the list doesn't say who has which. So
take these steps:
1. If they could know `ADMIN_TOKEN`, change it, and restart every copy of the server.
2. With `ADMIN_TOKEN`, read every page of `GET /accounts`. Call `DELETE /accounts/:id/token` for each
   `staff` account with `has_token`, including account 1.
3. Read the list again, since they could have added more meanwhile. Repeat until no staff account has
   a token.
4. End each archivist's token that they could have issued or seen.
5. Issue new tokens to those who are staying.
