# Notes

## Open questions
None.

## Rules that must always hold
1. A page closes only at the next header in its own magazine, or at the end of the capture.
2. Each row joins the open page of its own magazine, and no other. A row that comes before any
   header in its magazine is discarded and counted.
3. Each decoded row is exactly forty characters, and a byte that fails its parity check is a space.
4. A later copy of a row number replaces the earlier one on the same page of the capture.
5. A capture that was accepted is decoded once, even if the server crashes. I see all of its pages
   or none of them. They're numbered from 1 with no gaps, each has a header, and each row has a page.
6. Nobody else sees, downloads or deletes my captures or their editions. Whoever has my account's
   token counts as me.
7. A decoded capture or a ready edition can be browsed and downloaded, whole and promptly, whatever
   else the archive holds or has held. A download has exactly its rows, by page and then by row number.
   At the largest size, it takes under 10 seconds, and listing pages or showing one takes under a second.
8. Another archivist's slow requests don't hold up mine.
9. An upload gets `already_done` only if that very file was saved for me under that key.
10. Every issued token that works shows in the list of accounts, and one that was ended never works
    again.
11. An edition has every page with at least `min_showings` showings, and no other. Each has the same
    sources and rows as it would have with `min_showings` 1. Every showing is in just one of those
    pages, or is counted as unlabeled.
12. Every copy of a row that joined one of a page's showings takes part in mending it, and no other
    does. The mended row is forty characters, and is made only from copies that don't contradict each
    other wherever they're readable.
13. An edition that was accepted is made once and whole, unless I replace it or delete its capture. Each
    reply shows one whole edition, and only the latest that I asked for. Both hold whatever crashes or
    overlaps. At the largest size, an idle server makes it within a minute.
14. Making an edition never changes its capture's own pages, which stay readable meanwhile.
15. A request with a query name that its route doesn't take changes nothing.
16. `/healthz` gets 503 within 10 seconds of the database refusing or dropping its connections, and 200
    within 10 seconds of its return. A server that's only busy gets 200.

## Other rules
### Captures
- A capture's pages are numbered in the order of their headers. No number is read from a header's text.
- A page has only the rows that were sent for it, in order of their numbers. Gaps aren't filled.
- Each capture is decoded by itself, so no page carries on into the next. An empty one has no pages.
- Until a capture is decoded, its pages, its download and a request for its edition get 409
  `not_decoded`. It has no edition, so the four routes that read one get 404.
- An upload past the quota gets 409 `quota`. A file that's too large gets 413, and one whose name is
  over 255 characters gets 400.
- A try at decoding a capture or making an edition has 30 minutes, and is then begun again. Deleting
  the capture waits for either's save, and times out after 30 seconds. Asking for another edition
  doesn't wait.

### Editions
- A request for an edition that gets 400 or 409 leaves the last one as it was. Its body is judged
  before its capture is looked up, so a bad one gets 400 for any id.
- Asking for an edition again makes it again, even with the same places and `min_showings`. The last
  one can't be read from then on.
- A request that leaves out `min_showings` doesn't take the last request's. A null gets 400.
- A ready edition may have been mended by an older build's rules, and no reply says so. One that's still
  waiting is made by today's. If it was asked for before there was a `min_showings`, it has 1.
- A list's `after` goes by page number, so if the edition is replaced between two replies, the second
  goes on from that number in the new one.

### Downloads
- The usual download begins with a UTF-8 byte order mark, and the exact one doesn't. Lines end in CR LF.
- A download gives way to other requests, and gets 503 if the server is too busy to start it for 5 seconds.

### Idempotency keys
- Uploading a file again makes another capture, unless it's under a key that's in use. Each archivist
  has their own keys, and an upload that's refused doesn't use one up. Of uploads that are sent at
  once under one key, only one is saved.
- A key that's shared between an upload and a deletion gets the later one 409 `key_reused`. So does
  any upload under a key that an older build accepted without recording its file.
- A form that can't be read, or hasn't just one file in `capture`, gets 400 whatever its key. The
  limits on a file's name and size, and the quota, come after the key.
- A file's name is saved with U+FFFD for invalid UTF-8, and under a key it's compared that way too.
- The hash of a file that was saved under a key outlasts its capture. Once it's two days old, that
  archivist's next accepted upload with a key removes it.

### Accounts and tokens
- Someone else's capture gets 404, even for staff.
- An account's name has 1 to 100 characters, and needn't be unique.
- Staff may end any account's token, their own too. That takes effect every time, even under a used
  `idempotency-key`, and gets 204 even if there was none. The account's waiting captures are decoded
  all the same.
- A request that had arrived when its token was replaced or ended may still be carried out, in the 30
  seconds that it has. But one that adds an account, or issues or ends a token, is either done first
  or refused.

### Queries and the health check
- A query's names are judged after the route is found and the token is checked, and before the caller's
  role, the ids in the path, the body and the key.
- A query's names are percent-decoded, and their case matters. An empty name, as in `?=1`, gets 400, and
  so does a repeated `magazine` or `exact`, but a spare `&` doesn't. `HEAD` takes the same names as `GET`.
- `/healthz` also gets 503 if the database is silent for 4 seconds. It only tries a read, so a database
  that refuses writes still gets 200. It uses the requests' pool, so `SQL_POOL` has to be at least 2 for
  it to get past a long save or download.
