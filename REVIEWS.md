# Reviews

## 2027-01-07, at 4453733
**No bug found.**

### Tried, on the built server
- 300 drawn captures with ties, control codes, quotes, damaged addresses and a last packet cut short,
  each with three values of `min_showings`. All matched the plain decoder and edition in test/.
- About 40 odd bodies for an edition, and odd page numbers, `after` values, file names and account
  names. Another archivist, the admin and a stranger on each route of a capture.
- Seven shapes of the largest capture, including all quotes, all formulas and random bytes. Each edition
  took at most 4 s, and the largest download, of 46 MB, took 0.5 s.
- 70 requests for a largest capture's edition, spread over two copies of the server, many while the
  last was being made. Each download was the latest edition, whole, or got 409.
- `kill -9` and deletions while the largest captures were being decoded or their editions made. Twelve
  large editions in a row, after Postgres had taken statistics of the emptied tables.
- Eight uploads at once under one key, and 1,010 against the quota.
- 60 stalled bodies from one archivist while another read, and ending a token while a body trickled in.

### Gaps for the owner to decide
These follow the written rules, but could hurt a user. Each was seen. Packets are written as in the
tickets, and the places are 1 to 4.

1. **A page can show another's rows even when `unreadable_packets` is 0.** Send (1,0,`P100`), (1,1,`News`)
   twice, and then (1,0,`P101`), (1,1,`Sport`), with the low two bits of that last header's row number
   flipped. It passes parity as row 3. The capture's page 2 and the edition's `P100` then have `Sport` in
   row 1 and `P101` in row 3, and every count of what was left out is 0. With one bit flipped, row 1 is
   `Sport` too, and `unreadable_packets` is 1, but nothing says which page suffered.
2. **`min_showings` doesn't catch a label that's misread as another real page's.** Send (1,0,`P103`),
   (1,1,`Rain`), and then (1,0,`P100`), (1,1,`News`) three times, the last misread as `P103`. With
   `min_showings` 2, `P103` is kept, and says `News`. The only hint is that 1 of 2 copies was `used`.
3. **A real page that's left out can't be told from a ghost.** With `min_showings` 2, the headers `P100`
   and `P1~0` make no page, though it was shown twice. `unlabeled` counts them along with any ghosts, and no
   route lists what was left out.
4. **An edition's page may never have been broadcast.** Three showings with `1-0` / `10 min`,
   `1-0` / `50 min` and `1-1` / `Full time` in rows 1 and 2 give `1-0` / `Full time`. The owner has
   accepted mixed rows. This shows that a row that changes often takes its last version, while one that
   changes seldom takes its commonest.
5. **Several archivists together can hold up another.** While five of them each ran six of the largest
   downloads, a sixth's list of two pages took up to 1.7 s, against the second in NOTES.md's rule 7. With
   two of them it took 0.2 s. Every request was answered.

The owner has already settled that staff are trusted, that ids count everyone's uploads, that the quota
counts captures, and that `  =1+1` gets no `'`.

### Noticed
- If a token is ended while the body of a request for an edition is arriving, nothing is done, which is
  right. But the reply is 503 "the request timed out before it started", where an upload gets 401.
- `min_showings` written as `1e6` gets 400. `?min_showings=2` in the address is ignored, and the reply
  says 1. A download ignores `?magazine=2`.
- The label `MAR1` gets no `'`, though a spreadsheet may take it for a date.
- One `GET /captures/:id/edition` took 1.0 s just after a start, among 20 new archivists. In six more such
  bursts, none took over 0.04 s.

## 2027-01-07, again, at 597b3cc
**No bug found.** This looked where the review above didn't.

### Tried, on the built server
- About 25 odd forms, checking the saved bytes of each that was accepted: files that end in CR LF or hold
  another form, encoded parts, and forms cut short. A chunked upload, one that was dropped and retried
  under its key, and odd keys.
- Wrong or damaged files: a byte lost or added, a start in mid-packet, no parity bits, a gzipped capture,
  the same broadcast twice, and the service's own download. About 30 texts that a spreadsheet might misread.
- Real upgrades from the builds at d82aa39 and 3d6a546, each killed with jobs running, and going back,
  which is refused. A restore from `pg_dump`.
- Cutting off the database for up to 70 s, and freezing the server for up to 30 s, with the largest jobs
  under way. Each was then done within 25 s, and matched the plain model. A shutdown with 32 jobs waiting.
- An archive of 80 of the largest captures and their editions, with Postgres vacuuming by itself. No list
  took over 0.07 s, and no download over 0.4 s. Thirty editions in a row while a snapshot was held open,
  as by a backup. Adding 3,000 captures just after Postgres had taken statistics of 30.
- Following `next` through all 238,095 pages of both lists, with and without `magazine`.
- Slow links: six of the largest uploads at once, taking up to 90 s, and a download taking 100 s. One
  archivist's 700 stalled uploads, 300 slow downloads or 1,000 unread ones, while another was served at once.
- Decoding, editions and 18 of the largest downloads at once on one core. A small capture behind three
  other archivists' 36 large ones, which was decoded in 2 s.
- Deletions, uploads and requests for an edition that were held open for up to 50 s after their token was
  ended. None was carried out.

### Gaps for the owner to decide
Each was seen, and follows the written rules. The numbers go on from the list above.

6. **One lost byte spoils the rest of a capture, and can put stray rows on a good page.** Send
   (1,0,`P100`), (1,1,`News`), (1,0,`P101`), (1,1,`Sport`), (1,0,`P102`), (1,1,`Rain`), leaving out one of
   the spaces after `News`. The capture and its edition have only `P100`, which gains a row 83, `port`.
   `unreadable_packets` is 0, `discarded_rows` is 2 and `trailing_bytes` is 41, which by README.md reads as
   a recording that began late and was cut short. A capture of 60 pages that lost one byte gave 3.
7. **An edition doesn't mend a row from an earlier copy in the same showing.** Send (1,0,`P100`),
   (1,1,`News`), (1,1,`~~~~`). The edition's row 1 is blank, with `copies` 1 and `lost` 4, though the file
   has it undamaged. No route gives that copy, or the file, back.
8. **Mending can choose a version that was seen once over one that was seen three times.** Seven showings
   with `AX`, `AX`, `AX`, `BA`, `BB`, `BC` and `BD` in row 1 give `BD`, with `used` 1, since the vote goes a
   place at a time. So a row that changes seldom doesn't always take its commonest version, as gap 4 has it.

### Noticed
- `DELETE /captures/:id?page=1` ignores its query, and deletes the whole capture.
- `/healthz` answers 200 while the database can't be reached, and reads and uploads get 503.
- A download gives up its turn before it has been sent. So one archivist's 240 unread downloads took the
  server to 6.6 GB, near the library's limit of a quarter of memory, where it stopped growing.
- The first start after d82aa39 took 46 s to migrate 20 of the largest captures. After 3d6a546, with three
  of them, it took 0.2 s.
