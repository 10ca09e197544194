# Reviews

## 2027-01-07, at 4453733
**No bug found.**

### Tried, on the built server
- 300 drawn captures with ties, control codes, quotes, damaged addresses and a last packet cut short,
  each with three values of `min_showings`. All matched the plain decoder and edition in test/.
- About 40 odd bodies for an edition, and odd page numbers, `after` values, file names and account
  names. Another archivist, the admin and a stranger on each route of a capture.
- Seven shapes of the largest capture, including all quotes, all formulas and random bytes. Each edition
  took at most 4 s, and the largest download, of 46 MB, took 0.5 s.
- 70 requests for a largest capture's edition, spread over two copies of the server, many while the
  last was being made. Each download was the latest edition, whole, or got 409.
- `kill -9` and deletions while the largest captures were being decoded or their editions made. Twelve
  large editions in a row, after Postgres had taken statistics of the emptied tables.
- Eight uploads at once under one key, and 1,010 against the quota.
- 60 stalled bodies from one archivist while another read, and ending a token while a body trickled in.

### Gaps for the owner to decide
These follow the written rules, but could hurt a user. Each was seen. Packets are written as in the
tickets, and the places are 1 to 4.

1. **A page can show another's rows even when `unreadable_packets` is 0.** Send (1,0,`P100`), (1,1,`News`)
   twice, and then (1,0,`P101`), (1,1,`Sport`), with the low two bits of that last header's row number
   flipped. It passes parity as row 3. The capture's page 2 and the edition's `P100` then have `Sport` in
   row 1 and `P101` in row 3, and every count of what was left out is 0. With one bit flipped, row 1 is
   `Sport` too, and `unreadable_packets` is 1, but nothing says which page suffered.
2. **`min_showings` doesn't catch a label that's misread as another real page's.** Send (1,0,`P103`),
   (1,1,`Rain`), and then (1,0,`P100`), (1,1,`News`) three times, the last misread as `P103`. With
   `min_showings` 2, `P103` is kept, and says `News`. The only hint is that 1 of 2 copies was `used`.
3. **A real page that's left out can't be told from a ghost.** With `min_showings` 2, the headers `P100`
   and `P1~0` make no page, though it was shown twice. `unlabeled` counts them along with any ghosts, and no
   route lists what was left out.
4. **An edition's page may never have been broadcast.** Three showings with `1-0` / `10 min`,
   `1-0` / `50 min` and `1-1` / `Full time` in rows 1 and 2 give `1-0` / `Full time`. The owner has
   accepted mixed rows. This shows that a row that changes often takes its last version, while one that
   changes seldom takes its commonest.
5. **Several archivists together can hold up another.** While five of them each ran six of the largest
   downloads, a sixth's list of two pages took up to 1.7 s, against the second in NOTES.md's rule 7. With
   two of them it took 0.2 s. Every request was answered.

The owner has already settled that staff are trusted, that ids count everyone's uploads, that the quota
counts captures, and that `  =1+1` gets no `'`.

### Noticed
- If a token is ended while the body of a request for an edition is arriving, nothing is done, which is
  right. But the reply is 503 "the request timed out before it started", where an upload gets 401.
- `min_showings` written as `1e6` gets 400. `?min_showings=2` in the address is ignored, and the reply
  says 1. A download ignores `?magazine=2`.
- The label `MAR1` gets no `'`, though a spreadsheet may take it for a date.
- One `GET /captures/:id/edition` took 1.0 s just after a start, among 20 new archivists. In six more such
  bursts, none took over 0.04 s.
